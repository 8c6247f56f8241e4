// Scenes in which blockages have an end.
import json
import time
import server/scenarios { Reply }
import ./scenes { Crew, announce, timetable_json, with_server }
import ./timetable { Leg, Train }

with scenarios

const monday = "2027-03-01"
const tuesday = "2027-03-02"

// Reads a time such as "09:00" or "10:20:01".
fn at(clock: Str, day: Str = monday) -> Moment {
  seconds = if clock.size == 5 { ":00" } else { "" }
  time.parse("{day}T{clock}{seconds}Z") else panic("it's a time")
}

fn from_amsterdam(departs: Moment) -> Train {
  legs: List<Leg> = [
    Leg { section: "ASD-BKL", to: "BKL", arrives: departs + 20m, stops: false },
    Leg { section: "BKL-UT", to: "UT", arrives: departs + 30m },
  ]

  Train { origin: "ASD", departs, legs }
}

fn from_gouda(departs: Moment) -> Train {
  Train {
    origin: "GD",
    departs,
    legs: [Leg { section: "GD-UT", to: "UT", arrives: departs + 20m }],
  }
}

// Every train ends at UT, whose local editor is Ute.
fn load_seven_trains() -> Crew {
  crew = scenes.load_network()
  mondays = timetable_json([
    ("1", from_amsterdam(at("09:00"))),
    ("2", from_amsterdam(at("10:00"))),
    ("3", from_amsterdam(at("11:00"))),
    ("5", from_gouda(at("09:40"))),
    ("6", from_gouda(at("10:10"))),
    ("7", from_gouda(at("10:40"))),
  ])

  tuesdays = timetable_json([("4", from_amsterdam(at("09:00", tuesday)))])
  expect crew.cor.put("/timetable/{monday}", mondays).status() == 200
  expect crew.cor.put("/timetable/{tuesday}", tuesdays).status() == 200
  crew
}

data Body is json.Json {
  title: Text? = none,
  editor: Text? = none,
  sections: List<Text>? = none,
  since: Moment? = none,
  until: Moment? = none,
}

fn Crew.try_to_open(self, editor: Text, section: Text, since: Moment?, until: Moment?) -> Reply {
  body = Body { title: "Works", editor, sections: [section], since, until }
  @cor.post("/incidents", json.encode(body))
}

// Returns the new incident's path.
fn Crew.open(self, editor: Text, section: Text, since: Moment, until: Moment?) -> Text {
  "/incidents/" + @try_to_open(editor, section, since, until).text_at("incident.id")
}

fn Crew.mark(self, path: Str, sections: List<Text>, since: Moment?, until: Moment?) -> Reply {
  @cor.post("{path}/sections", json.encode(Body { sections, since, until }))
}

fn Crew.set_period(self, path: Str, section: Str, since: Moment?, until: Moment?) -> Reply {
  @cor.put("{path}/sections/{section}", json.encode(Body { since, until }))
}

// Joins one field of each item in a list.
fn column(reply: Reply, list: Str, field: Str) -> Text {
  List.filled_by(reply.int_at("{list}.size"), n => reply.text_at("{list}.{n}.{field}")).join(" ")
}

fn Crew.trains(self, path: Str) -> Text { column(@cor.get(path), "trains", "number") }

// Each incident's lead editor, oldest first.
fn Crew.leads(self) -> Text { column(@cor.get("/incidents"), "incidents", "lead_editor") }

// The incident's periods in the order of their sections, as in "09:00-11:30 11:00-".
fn Crew.periods(self, path: Str) -> Text {
  blocks = json.try_decode<List<Body>>(@cor.get(path).json_at("incident.blocks"))
    else panic("the reply has another shape")
  blocks.map(block => "{clock_of(block.since)}-{clock_of(block.until)}").join(" ")
}

fn clock_of(moment: Moment?) -> Text { time.format(moment else return "")[11..16] }

// The train, the reason and the successor of a change's only lapse.
fn lapse(reply: Reply) -> Text {
  expect reply.int_at("lapsed.count") == 1
  ["number", "reason", "passed_to"].map(field => reply.text_at("lapsed.lapses.0.{field}")).join(" ")
}

fn refuses(reply: Reply, field: Str) -> Bool {
  reply.status() == 400 and reply.text_at("field") == field
}

test "marking a section again keeps the earlier start and the later end" {
  with_server(() => {
    crew = load_seven_trains()
    path = crew.open("ina", "ASD-BKL", at("09:00"), at("09:05"))
    expect crew.cor.get(path).json_at("trains")
      == `[{"date":"2027-03-01","number":"1","stations":["UT"]}]`

    expect crew.mark(path, ["ASD-BKL", "BKL-UT"], at("11:00"), at("11:30")).status() == 200
    expect crew.periods(path) == "09:00-11:30 11:00-11:30" and crew.trains(path) == "1 2 3"

    before = crew.cor.get(path).body
    expect crew.mark(path, ["ASD-BKL"], at("09:10"), at("09:15")).status() == 200
    expect crew.cor.get(path).body == before

    // Once it has no end, a request that has one doesn't give it one.
    for until in [none, some(at("09:15"))] {
      expect crew.mark(path, ["ASD-BKL"], at("09:10"), until).status() == 200
      expect crew.periods(path) == "09:00- 11:00-11:30" and crew.trains(path) == "1 2 3 4"
    }
  })
}

test "incidents combine and split as their times at a station meet and part" {
  with_server(() => {
    crew = load_seven_trains()
    _ = crew.open("ina", "BKL-UT", at("09:00"), at("10:25"))
    path = crew.open("ivo", "GD-UT", at("10:35"), at("11:00"))
    expect crew.trains(path) == "7" and crew.leads() == "ina ivo"

    _ = crew.set_period(path, "GD-UT", at("09:45"), at("09:50"))
    expect crew.trains(path) == "5" and crew.leads() == "ina ina"

    _ = crew.set_period(path, "GD-UT", at("10:05"), at("11:00"))
    expect crew.trains(path) == "6 7" and crew.leads() == "ina ina"

    expect announce(crew.ina, "7", "UT", "Rijdt niet") == 200
    expect lapse(crew.set_period(path, "GD-UT", at("10:35"), at("11:00"))) == "7 editor_changed ivo"
    expect crew.leads() == "ina ivo"
  })
}

test "an end has to be later than the request's start, and may be in the past" {
  with_server(() => {
    crew = load_seven_trains()
    path = crew.open("ina", "ASD-BKL", at("06:00"), at("07:00"))
    expect refuses(crew.mark(path, ["ASD-BKL"], at("10:00"), at("10:00")), "until")
    expect refuses(crew.mark(path, ["ASD-BKL", "BKL-UT"], none, at("08:00")), "until")
    expect refuses(crew.set_period(path, "ASD-BKL", at("10:00"), at("10:00")), "until")
    expect refuses(crew.set_period(path, "ASD-BKL", none, at("10:00")), "since")
    expect crew.set_period(path, "BKL-UT", at("10:00"), at("10:00")).status() == 404
    expect crew.periods(path) == "06:00-07:00"
  })
}
