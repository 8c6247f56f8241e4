// Runs the built server at every limit at once, and checks that a controller can still make the
// changes that do the most work.
import exec
import json
import tasks
import web
import ./driver { array, check, log_in, start, timed }

const station_count = 2_000
const section_count = 5_000
const trains_per_day = 1_500
const legs_per_train = 100
const incident_count = 200
const sections_per_incident = 500
const announcement_quota = 10_000

// The server has the real clock, and these trains' announcements mustn't expire.
const today = "2127-03-01"

// Codes are as long as they can be. Section n joins station n to the next, around a ring.
fn code(n: Int) -> Text { n.zero_pad(32) }
fn station(n: Int) -> Text { code(n % station_count) }

fn network() -> Text {
  stations = array(station_count, n => {
    json.object().put("code", code(n)).put("name", "n".repeat(200)).put("editor", "root").finish()
  })

  sections = array(section_count, n => {
    json.object().put("code", code(n)).put("from", station(n)).put("to", station(n + 1)).finish()
  })

  `{"stations":` + stations + `,"sections":` + sections + "}"
}

// Every train runs along the ring from station 0.
fn timetable(day: Str, train_count: Size, leg_count: Size) -> Text {
  legs = array(leg_count, n => {
    json.object()
      .put("section", code(n))
      .put("to", station(n + 1))
      .put("arrives", "{day}T10:00:00Z")
      .finish()
  })

  rest = `","origin":"` + station(0) + `","departs":"` + day + `T09:00:00Z","legs":` + legs + "}"
  `{"trains":` + array(train_count, n => `{"number":"` + code(n) + rest) + "}"
}

// It catches every train ten stops from its end, since a late blockage is the slowest to find.
fn incident() -> Text {
  sections = List.filled_by(sections_per_incident, n => code(legs_per_train - 10 + n))
  json.object()
    .put("title", "Storm")
    .put("editor", "root")
    .put("sections", sections)
    .put("since", "{today}T00:00:00Z")
    .finish()
}

fn is_over_limit(api: web.Client, method: Literal, path: Url, body: Str) -> Bool {
  api.send(path, web.Request { method, body: :bytes("application/json", body) }) is :response(reply)
    and reply.status == 409
}

// Writes as many announcements as the quota allows, at the stations from `first` on.
fn fill_quota(api: web.Client, first: Int) {
  body = json.object().put("text", "a".repeat(1_000)).finish()
  _ = tasks.map_index(50, worker => {
    for n in worker..announcement_quota by 50 {
      path: Url = "/trains/{today}/{code(n % 1_000)}/announcements/{station(first + n / 1_000)}"
      _ = api.request(path, web.Request { method: "PUT", body: :bytes("application/json", body) })
    }
  })

  check(
    is_over_limit(api, "PUT", "/trains/{today}/{code(1_000)}/announcements/{station(first)}", body),
    "announcements have no limit",
  )
}

fn main() {
  var server = start()
  api = log_in()

  _ = timed(api, "load the network", "PUT", "/network", network())
  for _ in 1..incident_count {
    _ = api.post("/incidents", :bytes("application/json", incident()))
  }

  _ = timed(api, "load the most trains", "PUT", "/timetable/{today}", timetable(today, 15_000, 16))
  _ = timed(api, "show them", "GET", "/timetable/{today}")
  _ = timed(api, "show a station", "GET", "/stations/{station(16)}/trains/{today}")
  for day in [today, "2127-03-02"] {
    _ = timed(
      api,
      "load the longest trains",
      "PUT",
      "/timetable/{day}",
      timetable(day, trains_per_day, legs_per_train),
    )
  }

  check(
    is_over_limit(api, "PUT", "/timetable/2127-03-03", timetable("2127-03-03", 1, 1)),
    "legs have no limit",
  )

  opened = timed(api, "open the last incident", "POST", "/incidents", incident())
  id = opened.at("incident").at("id").text()
  check(is_over_limit(api, "POST", "/incidents", incident()), "incidents have no limit")
  check(
    is_over_limit(api, "POST", "/incidents/{id}/sections", `{"sections":["` + code(0) + `"]}`),
    "sections have no limit",
  )
  _ = timed(api, "list the incidents", "GET", "/incidents")
  _ = timed(api, "show one", "GET", "/incidents/{id}")

  fill_quota(api, first: 81)
  fill_quota(api, first: 91)
  _ = timed(api, "reload the network", "PUT", "/network", network())
  _ = timed(api, "list the days", "GET", "/timetable")
  start_path: Url = "/incidents/{id}/sections/{code(legs_per_train - 10)}"
  _ = timed(api, "move a start", "PUT", start_path, `{"since":"` + today + `T12:00:00Z"}`)
  _ = timed(api, "set an end", "PUT", "/incidents/{id}/until", `{"until":"2127-03-03T00:00:00Z"}`)
  cleared = timed(api, "clear an incident", "DELETE", "/incidents/{id}")
  check(cleared.at("lapsed").at("count").int() == 0, "the other incidents' stops were released")

  reloaded =
    timed(api, "lapse every announcement", "PUT", "/timetable/{today}", timetable(today, 1_875, 80))
  check(reloaded.at("lapsed").at("count").int() == 2 * announcement_quota, "some didn't lapse")

  _ = exec.stop(server, :kill, 0s)
  server = start()
  page = timed(api, "list the lapses", "GET", "/lapses?order=newest&limit=1000")
  check(page.at("lapses").item(0).at("station").text() == station(100), "lapses were lost")
  check(exec.stop(server, :term, 30s) is :exited(0), "the server didn't stop cleanly")
}
