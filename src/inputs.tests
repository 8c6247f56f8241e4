// Scenes about how names, texts and queries have to be written.
import json
import server/scenarios
import ./arnhem_line { count_announced, day_json }
import ./samples { at_hour }
import ./scenes { announce, announcement_path, monday_path, refuses, with_server }

with scenarios

test "case matters in codes and train numbers, but not in the names of staff" {
  with_server(() => {
    crew = arnhem_line.load()
    day = day_json([("ic1", at_hour(9)), ("IC1", at_hour(9))])
    expect crew.cor.put(monday_path, day).status() == 200
    expect announce(crew.lotte, "ic1", "UT", "Op tijd") == 200
    expect count_announced(crew.lotte, "ic1") == 1 and count_announced(crew.lotte, "IC1") == 0
    expect announce(crew.lotte, "ic1", "ut", "Op tijd") == 404

    expect refuses(crew.try_to_open("ina", ["bkl-ut"], since: at_hour(8)), "sections[0]")
    opened = crew.try_to_open("INA", ["BKL-UT"], since: at_hour(8))
    expect opened.status() == 201 and opened.text_at("incident.editor") == "ina"
  })
}

test "an announcement, a title and a train number are each limited in bytes" {
  with_server(() => {
    crew = arnhem_line.load()
    expect announce(crew.lotte, "1", "UT", "é".repeat(500)) == 200
    too_long = json.object().put("text", "é".repeat(501)).finish()
    expect refuses(crew.lotte.put(announcement_path("1", "UT"), too_long), "text")

    storm = scenes.incident_json("ina", ["BKL-UT"], since: at_hour(8))
    expect crew.cor.post("/incidents", storm.replace("Storm", "a".repeat(200))).status() == 201
    for title in ["a".repeat(201), " "] {
      expect refuses(crew.cor.post("/incidents", storm.replace("Storm", title)), "title")
    }

    expect crew.cor.put(monday_path, day_json([("1".repeat(32), at_hour(9))])).status() == 200
    expect refuses(
      crew.cor.put(monday_path, day_json([("1".repeat(33), at_hour(9))])),
      "trains[0].number",
    )
  })
}

test "a page of lapses needs a limit from 1 to 1,000, and a known order" {
  with_server(() => {
    lotte = arnhem_line.load().lotte
    for limit in [0, 1_001] { expect refuses(lotte.get("/lapses?limit={limit}"), "limit") }
    expect refuses(lotte.get("/lapses?order=sideways"), "order")
  })
}
