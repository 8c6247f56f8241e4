// Helpers for the tests that run the real server on a simulated network, disk and clock.
import json
import time
import server/scenarios { Reply, TestClient, anonymous, as_user }
import ./main
import ./samples
import ./timetable { Legs, Train }

pub const monday_path = "/timetable/2027-03-01"
pub const tuesday_path = "/timetable/2027-03-02"

pub fn with_server(scene: fn()) {
  scenarios.run(main.main, settings: ["ADMIN_NAME=root", "ADMIN_PASSWORD=root password"], scene)
}

pub fn log_in(name: Str) -> TestClient {
  as_user(name)
    .with_login(anonymous().post("/login", "name={name}&password={name}+password", :form))
}

pub fn hire(admin: TestClient, name: Str, role: Str = "editor") -> TestClient {
  body =
    json.object().put("name", name).put("password", "{name} password").put("role", role).finish()
  expect admin.post("/staff", body).status() == 201
  log_in(name)
}

//   AMR - ASD - BKL - UT - HT - EHV      GN - ZL
//                     |
//               RTD - GD
//
// Utrecht (UT) has Ute as its local editor, and every other station has Lotte.
pub fn local_editors() -> Map<Text, Text> {
  var editors = Map<Text, Text>()
  for code in "AMR ASD BKL EHV GD GN HT RTD UT ZL".words() {
    editors[code] = if code == "UT" { "ute" } else { "lotte" }
  }

  editors
}

pub fn section_ends() -> Map<Text, (Text, Text)> {
  var sections = Map<Text, (Text, Text)>()
  for code in "AMR-ASD ASD-BKL BKL-UT EHV-HT GD-RTD GD-UT GN-ZL HT-UT".words() {
    ends = code.split('-').list()
    sections[code] = (ends[0], ends[1])
  }

  sections
}

pub fn network_json() -> Text { network_json_of(local_editors(), section_ends()) }

pub fn network_json_of(editors: Map<Text, Text>, ends: Map<Text, (Text, Text)>) -> Text {
  stations = editors.keys().sorted().map(code => {
    json.object()
      .put("code", code)
      .put("name", "Station {code}")
      .put("editor", editors[code])
      .finish()
  })

  sections = ends.keys().sorted().map(code => {
    json.object().put("code", code).put("from", ends[code].0).put("to", ends[code].1).finish()
  })

  `{"stations":[` + stations.join(",") + `],"sections":[` + sections.join(",") + `]}`
}

// Root is the admin, Cor is a controller, and Ina and Ivo are editors with no station.
pub data Crew {
  root: TestClient,
  cor: TestClient,
  lotte: TestClient,
  ute: TestClient,
  ina: TestClient,
  ivo: TestClient,
}

pub fn load_network() -> Crew {
  root = log_in("root")
  (cor, lotte, ute) = (hire(root, "cor", "controller"), hire(root, "lotte"), hire(root, "ute"))
  expect cor.put("/network", network_json()).status() == 200
  Crew { root, cor, lotte, ute, ina: hire(root, "ina"), ivo: hire(root, "ivo") }
}

data TrainEntry { number: Text, origin: Text, departs: Moment, legs: Legs }
data Day is json.Json { trains: List<TrainEntry> }

pub fn timetable_json(trains: [(Text, Train)]) -> Text {
  entries = trains.map(((number, Train { origin, departs, legs })) => TrainEntry {
    number,
    origin,
    departs,
    legs,
  })

  json.encode(Day { trains: entries })
}

pub fn Crew.load_monday(self, trains: [(Text, Train)]) {
  expect @cor.put(monday_path, timetable_json(trains)).status() == 200
}

// Loads the network, and the sample trains for the day on which the scene begins.
pub fn load_railway() -> Crew {
  crew = load_network()
  crew.load_monday(samples.trains())
  crew
}

// A request about an incident leaves out the fields that are none.
data IncidentRequest is json.Json {
  title: Text? = none,
  editor: Text? = none,
  sections: List<Text>? = none,
  since: Moment? = none,
  until: Moment? = none,
}

// The body that opens an incident, whose title is "Storm".
pub fn incident_json(
  editor: Text,
  sections: List<Text>,
  since: Moment? = none,
  until: Moment? = none,
) -> Text {
  json.encode(IncidentRequest { title: "Storm", editor, sections, since, until })
}

pub fn Crew.try_to_open(
  self,
  editor: Text,
  sections: List<Text>,
  since: Moment? = none,
  until: Moment? = none,
) -> Reply {
  @cor.post("/incidents", incident_json(editor, sections, since, until))
}

// Returns the new incident's id.
pub fn Crew.open(
  self,
  editor: Text,
  sections: List<Text>,
  since: Moment? = none,
  until: Moment? = none,
) -> Text {
  @try_to_open(editor, sections, since, until).text_at("incident.id")
}

pub fn Crew.mark(self, id: Str, sections: List<Text>, since: Moment?, until: Moment?) -> Reply {
  @cor.post("/incidents/{id}/sections", json.encode(IncidentRequest { sections, since, until }))
}

pub fn Crew.set_period(self, id: Str, section: Str, since: Moment?, until: Moment?) -> Reply {
  @cor.put("/incidents/{id}/sections/{section}", json.encode(IncidentRequest { since, until }))
}

pub fn Crew.set_end(self, id: Str, until: Moment?) -> Reply {
  @cor.put("/incidents/{id}/until", json.encode(IncidentRequest { until }))
}

pub fn Crew.incident(self, id: Str) -> Reply { @cor.get("/incidents/{id}") }

// The numbers of the trains that the incident affects.
pub fn Crew.trains(self, id: Str) -> Text { column(@incident(id), "trains", "number") }

// Each incident's lead editor, oldest first.
pub fn Crew.leads(self) -> Text { column(@cor.get("/incidents"), "incidents", "lead_editor") }

// The incident's periods in the order of their sections, as in "09:00-11:30 11:00-".
pub fn Crew.periods(self, id: Str) -> Text {
  blocks = json.try_decode<List<IncidentRequest>>(@incident(id).json_at("incident.blocks"))
    else panic("the reply has another shape")
  blocks.map(block => "{clock_of(block.since)}-{clock_of(block.until)}").join(" ")
}

fn clock_of(moment: Moment?) -> Text { time.format(moment else return "")[11..16] }

pub fn announcement_path(number: Str, station: Str) -> Text {
  "/trains/2027-03-01/{number}/announcements/{station}"
}

// Returns the reply's status.
pub fn announce(client: TestClient, number: Str, station: Str, text: Str) -> Int {
  client.put(announcement_path(number, station), json.object().put("text", text).finish()).status()
}

pub fn onward(client: TestClient, number: Str, station: Str, text: Str) -> Reply {
  client.put(
    announcement_path(number, station) + "/onward",
    json.object().put("text", text).finish(),
  )
}

// Joins one field of each item in a list.
pub fn column(reply: Reply, list: Str, field: Str) -> Text {
  List.filled_by(reply.int_at("{list}.size"), n => reply.text_at("{list}.{n}.{field}")).join(" ")
}

pub fn refuses(reply: Reply, field: Str) -> Bool {
  reply.status() == 400 and reply.text_at("field") == field
}
