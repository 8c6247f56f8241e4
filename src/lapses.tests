import server/scenarios { Reply }
import ./samples
import ./scenes { announce, load_railway, network_json, timetable_json, with_server }

with scenarios

// Each lapse in a reply, as in "100 UT taken_over".
fn listed(reply: Reply, path: Str = "lapsed.lapses") -> List<Text> {
  List.filled_by(reply.int_at("{path}.size"), at => {
    ["number", "station", "reason"].map(field => reply.text_at("{path}.{at}.{field}")).join(" ")
  })
}

test "announcements lapse when an incident takes over and when it hands back, and stay down" {
  with_server(() => {
    crew = load_railway()
    expect announce(crew.ute, "100", "UT", "Op tijd") == 200
    expect announce(crew.ute, "200", "UT", "Spoor 8") == 200
    opened = crew.try_to_open("ina", ["ASD-BKL"])
    expect listed(opened) == ["100 UT taken_over"]

    expect announce(crew.ina, "100", "UT", "Rijdt niet") == 200
    cleared = crew.cor.delete("/incidents/" + opened.text_at("incident.id"))
    expect listed(cleared) == ["100 UT handed_back"]
    for (field, value) in [("text", "Rijdt niet"), ("author", "ina"), ("passed_to", "ute")] {
      expect cleared.text_at("lapsed.lapses.0.{field}") == value
    }

    station = crew.ute.get("/stations/UT/trains/2027-03-01")
    expect station.contains("Spoor 8")
    expect not station.contains("Op tijd") and not station.contains("Rijdt niet")
    expect listed(crew.ute.get("/lapses"), "lapses") == ["100 UT taken_over", "100 UT handed_back"]
  })
}

test "clearing one incident passes what another still affects to that one's editor" {
  with_server(() => {
    crew = load_railway()
    first = crew.open("ina", ["ASD-BKL"])
    _ = crew.open("ivo", ["HT-UT"])
    expect announce(crew.ivo, "100", "HT", "Rijdt niet") == 403
    for station in ["UT", "HT"] {
      expect announce(crew.ina, "100", station, "Rijdt niet") == 200
    }

    expect listed(crew.cor.delete("/incidents/{first}"))
      == ["100 HT editor_changed", "100 UT handed_back"]
    expect announce(crew.lotte, "100", "HT", "Op tijd") == 403
    expect announce(crew.ina, "100", "HT", "Op tijd") == 403
    expect announce(crew.ivo, "100", "HT", "Neem de bus") == 200
  })
}

test "a local announcement lapses even if its author is the incident's editor" {
  with_server(() => {
    crew = load_railway()
    expect announce(crew.ute, "100", "UT", "Op tijd") == 200
    _ = crew.open("ute", ["ASD-BKL"])
    expect listed(crew.ute.get("/lapses"), "lapses") == ["100 UT taken_over"]
  })
}

test "a reload takes down only the announcements whose stop or editor has gone" {
  with_server(() => {
    crew = load_railway()
    for number in ["100", "200"] { expect announce(crew.ute, number, "UT", "Op tijd") == 200 }
    expect listed(crew.cor.put("/network", network_json())).is_empty()
    expect listed(crew.cor.put("/timetable/2027-03-01", timetable_json(samples.trains()[1..])))
      == ["100 UT stop_removed"]
    expect listed(crew.cor.put("/stations/UT/editor", `{"editor":"ivo"}`))
      == ["200 UT editor_changed"]
    expect announce(crew.ivo, "101", "UT", "Op tijd") == 200
    expect listed(crew.cor.put("/network", network_json())) == ["101 UT editor_changed"]
  })
}

test "lapses are listed in pages, in either order, and by station" {
  with_server(() => {
    crew = load_railway()
    for (number, station) in [("100", "AMR"), ("100", "HT"), ("101", "HT")] {
      expect announce(crew.lotte, number, station, "Op tijd") == 200
    }

    emptied = crew.cor.put("/timetable/2027-03-01", timetable_json([]))
    (all, second) = (listed(emptied), emptied.text_at("lapsed.lapses.1.id"))
    expect listed(crew.lotte.get("/lapses?limit=2"), "lapses") == all[..2]
    expect listed(crew.lotte.get("/lapses?after={second}"), "lapses") == all[2..]
    expect listed(crew.lotte.get("/lapses?after={second}&order=newest"), "lapses") == all[..1]
    expect listed(crew.lotte.get("/lapses?station=HT&order=newest"), "lapses")
      == all[1..].reversed()
    expect listed(crew.lotte.get("/lapses?station=HT&limit=1"), "lapses") == all[1..2]
    expect listed(crew.lotte.get("/lapses?station=HT&after={second}"), "lapses") == all[2..]
    expect listed(crew.lotte.get("/lapses?station=HT&after={second}&order=newest"), "lapses")
      .is_empty()
    for query in ["order=newest", "order=newest&station=HT"] {
      expect listed(crew.lotte.get("/lapses?{query}&limit=1"), "lapses") == all[2..]
    }
  })
}

test "a reply has the first 100 lapses, and the list goes on from there" {
  with_server(() => {
    crew = scenes.load_network()
    trains = List.filled_by(101, at => ("{1_000 + at}", samples.train(10, "GN ZL")))
    expect crew.cor.put("/timetable/2027-03-01", timetable_json(trains)).status() == 200
    for (number, _) in trains { expect announce(crew.lotte, number, "ZL", "Op tijd") == 200 }

    opened = crew.try_to_open("ina", ["GN-ZL"])
    all = trains.map(((number, _)) => "{number} ZL taken_over")
    expect opened.int_at("lapsed.count") == 101 and listed(opened) == all[..100]
    rest = crew.lotte.get("/lapses?after=" + opened.text_at("lapsed.lapses.99.id"))
    expect listed(rest, "lapses") == all[100..]
  })
}
