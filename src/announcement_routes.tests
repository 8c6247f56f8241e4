import server/scenarios
import ./scenes { announce, announcement_path, load_railway, with_server }

with scenarios

test "only a station's local editor writes and withdraws its announcements" {
  with_server(() => {
    crew = load_railway()
    expect announce(crew.ute, "100", "UT", "Spoor 15") == 200
    for other in [crew.lotte, crew.cor, crew.root] {
      expect announce(other, "100", "UT", "Spoor 1") == 403
      expect other.delete(announcement_path("100", "UT")).status() == 403
    }

    expect crew.lotte.get("/trains/2027-03-01/100").text_at("stops.2.announcement.text")
      == "Spoor 15"
    expect crew.ute.delete(announcement_path("100", "UT")).status() == 204
    expect not crew.lotte.get("/trains/2027-03-01/100").contains("Spoor")
  })
}

test "there's an announcement only where a train stops" {
  with_server(() => {
    lotte = load_railway().lotte
    expect announce(lotte, "100", "AMR", "Instappen") == 200
    expect announce(lotte, "100", "AMR", " ") == 400
    expect announce(lotte, "100", "BKL", "Instappen") == 404
    expect announce(lotte, "100", "GN", "Instappen") == 404
    expect announce(lotte, "999", "AMR", "Instappen") == 404
  })
}

test "at an affected station, the incident's editor has just the affected trains" {
  with_server(() => {
    crew = load_railway()
    id = crew.open("ina", ["ASD-BKL"])
    reply = crew.ute.get("/stations/UT/trains/2027-03-01")
    expect reply.int_at("stops.size") == 4 and reply.text_at("stops.2.incident") == id
    for at, (number, editor) in [("400", "ute"), ("101", "ute"), ("100", "ina"), ("200", "ute")] {
      expect reply.text_at("stops.{at}.number") == number
      expect reply.text_at("stops.{at}.editor") == editor
      expect announce(crew.ina, number, "UT", "Vertraagd")
        == if editor == "ina" { 200 } else { 403 }
      expect announce(crew.ute, number, "UT", "Op tijd") == if editor == "ute" { 200 } else { 403 }
    }
  })
}

test "an unknown train or station is refused, however long its name" {
  with_server(() => {
    lotte = load_railway().lotte
    expect lotte.get("/trains/2027-03-01/" + "X".repeat(20_000)).status() == 414
    for name in ["XX", "X".repeat(4_000)] {
      expect lotte.get("/trains/2027-03-01/{name}").status() == 404
      expect lotte.get("/stations/{name}/trains/2027-03-01").status() == 404
      expect announce(lotte, name, "AMR", "Instappen") == 404
      expect lotte.delete(announcement_path("100", name)).status() == 404
      expect lotte.get("/lapses?station={name}").int_at("lapses.size") == 0
    }
  })
}
