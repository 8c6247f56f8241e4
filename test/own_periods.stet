// Runs the built server at its limits when every leg's section has 200 blockages, each with its own
// period, so that no one of them can stand for the others.
import json
import tasks
import time
import web
import ./driver { check, kill_and_restart, log_in, start, status_of, stop, timed }
import ./railway { code }

const incident_count = 200
const section_count = 500
const trains_per_day = 1_500
const legs_per_train = 100

const today = "2127-03-01"
const tomorrow = "2127-03-02"

fn noon(day: Str) -> Moment { time.parse("{day}T12:00:00Z") else panic("it's a date") }

fn midnight() -> Moment { noon(today) + 12h }

fn network() -> Text {
  railway.network(section_count + 1, section_count, _ => "root")
}

fn timetable(day: Str, departs: Moment) -> Text {
  railway.timetable(trains_per_day, legs_per_train, "{departs}", arrives: "{noon(day)}")
}

// The incidents take turns, for a minute each from midnight between the two days.
fn open_incident(api: web.Client, turn: Int) -> Text {
  since = midnight() + 1m * turn
  body = json.object()
    .put("title", "Works")
    .put("editor", "root")
    .put("sections", List.filled_by(section_count, n => code(n)))
    .put("since", since)
    .put("until", since + 1m)
  reply = api.post("/incidents", :bytes("application/json", body.finish()))
  json.parse(reply.body).at("incident").at("id").text()
}

// Writes 10,000 announcements at the trains' last stops, which are the slowest to look up.
fn announce(api: web.Client, day: Str) {
  _ = tasks.map_index(10_000, max_tasks: 50, n => {
    path: Url = "/trains/{day}/{code(n % 1_000)}/announcements/{code(legs_per_train - n / 1_000)}"
    check(status_of(api, "PUT", path, `{"text":"Op tijd"}`) == 200, "one was refused")
  })
}

fn end(until: Moment) -> Text { json.object().put("until", until).finish() }

fn combined_count(reply: json.Doc) -> Int {
  reply.at("incident").at("combined_with").items().count()
}

fn lapsed_count(reply: json.Doc) -> Int { reply.at("lapsed").at("count").int() }

fn main() {
  var server = start()
  api = log_in()
  _ = timed(api, "load the network", "PUT", "/network", network())
  ids = List.filled_by(incident_count, turn => open_incident(api, turn))
  last_end: Url = "/incidents/{ids[incident_count - 1]}/until"

  // Today's trains are through before the first blockage, and tomorrow's leave after the last.
  for day in [today, tomorrow] {
    _ = timed(
      api,
      "load trains that miss all",
      "PUT",
      "/timetable/{day}",
      timetable(day, noon(day)),
    )
  }

  announce(api, tomorrow)
  apart = timed(api, "end one that's apart", "PUT", last_end, end(noon(tomorrow)))
  check(combined_count(apart) == 0 and lapsed_count(apart) == 0, "a train was caught")
  _ = timed(api, "show a station", "GET", "/stations/{code(legs_per_train)}/trains/{tomorrow}")

  extended = timed(api, "extend it", "PUT", last_end, end(noon(tomorrow) + 1s))
  check(combined_count(extended) == 0 and lapsed_count(extended) == 10_000, "some didn't lapse")

  early = timetable(tomorrow, midnight())
  _ = timed(api, "load trains that run into all", "PUT", "/timetable/{tomorrow}", early)
  server = kill_and_restart(server)
  combined = timed(api, "end one that's combined", "PUT", last_end, end(noon(tomorrow)))
  check(combined_count(combined) == incident_count - 1, "they aren't all combined")
  _ = timed(api, "list the incidents", "GET", "/incidents")
  stop(server)
}
