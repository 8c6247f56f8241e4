// Runs the built server with the most track, trains and incidents at once, and checks that a
// controller can still make the changes that do the most work.
import json
import tasks
import web
import ./driver { check, kill_and_restart, log_in, start, status_of, stop, timed }
import ./railway { code }

const station_count = 2_000
const section_count = 5_000
const trains_per_day = 1_500
const legs_per_train = 100
const incident_count = 200
const sections_per_incident = 500

// An editor who writes alone has room for this many announcements of a kind. Several can write
// more, and test/fullest.stet takes down the most that they can.
const room_for_one_editor = 10_000

// The server has the real clock, and these trains' announcements mustn't expire.
const today = "2127-03-01"

fn network() -> Text { railway.network(station_count, section_count, _ => "root") }

fn timetable(day: Str, train_count: Size, leg_count: Size) -> Text {
  railway.timetable(train_count, leg_count, "{day}T09:00:00Z", "{day}T10:00:00Z")
}

// It catches every train ten stops from its end, since a late blockage is the slowest to find.
fn incident() -> Text {
  sections = List.filled_by(sections_per_incident, n => code(legs_per_train - 10 + n))
  json.object()
    .put("title", "Storm")
    .put("editor", "root")
    .put("sections", sections)
    .put("since", "{today}T00:00:00Z")
    .finish()
}

// Writes as many announcements as one editor can, at the stations from `first` on.
fn fill_room(api: web.Client, first: Int) {
  body = json.object().put("text", "a".repeat(1_000)).finish()
  _ = tasks.map_index(50, worker => {
    for n in worker..room_for_one_editor by 50 {
      path: Url = "/trains/{today}/{code(n % 1_000)}/announcements/{code(first + n / 1_000)}"
      _ = api.request(path, web.Request { method: "PUT", body: :bytes("application/json", body) })
    }
  })

  check(
    status_of(api, "PUT", "/trains/{today}/{code(1_000)}/announcements/{code(first)}", body) == 409,
    "announcements have no limit",
  )
}

fn main() {
  var server = start()
  api = log_in()

  _ = timed(api, "load the network", "PUT", "/network", network())
  for _ in 1..incident_count {
    _ = api.post("/incidents", :bytes("application/json", incident()))
  }

  _ = timed(api, "load the most trains", "PUT", "/timetable/{today}", timetable(today, 15_000, 16))
  _ = timed(api, "show them", "GET", "/timetable/{today}")
  _ = timed(api, "show a station", "GET", "/stations/{code(16)}/trains/{today}")
  for day in [today, "2127-03-02"] {
    _ = timed(
      api,
      "load the longest trains",
      "PUT",
      "/timetable/{day}",
      timetable(day, trains_per_day, legs_per_train),
    )
  }

  check(
    status_of(api, "PUT", "/timetable/2127-03-03", timetable("2127-03-03", 1, 1)) == 409,
    "legs have no limit",
  )

  opened = timed(api, "open the last incident", "POST", "/incidents", incident())
  id = opened.at("incident").at("id").text()
  check(status_of(api, "POST", "/incidents", incident()) == 409, "incidents have no limit")
  check(
    status_of(api, "POST", "/incidents/{id}/sections", `{"sections":["` + code(0) + `"]}`) == 409,
    "sections have no limit",
  )
  _ = timed(api, "list the incidents", "GET", "/incidents")
  _ = timed(api, "show one", "GET", "/incidents/{id}")

  fill_room(api, first: 81)
  fill_room(api, first: 91)
  _ = timed(api, "reload the network", "PUT", "/network", network())
  _ = timed(api, "list the days", "GET", "/timetable")
  start_path: Url = "/incidents/{id}/sections/{code(legs_per_train - 10)}"
  _ = timed(api, "move a start", "PUT", start_path, `{"since":"` + today + `T12:00:00Z"}`)
  _ = timed(api, "set an end", "PUT", "/incidents/{id}/until", `{"until":"2127-03-03T00:00:00Z"}`)
  cleared = timed(api, "clear an incident", "DELETE", "/incidents/{id}")
  check(cleared.at("lapsed").at("count").int() == 0, "the other incidents' stops were released")

  reloaded =
    timed(api, "lapse every announcement", "PUT", "/timetable/{today}", timetable(today, 1_875, 80))
  check(reloaded.at("lapsed").at("count").int() == 2 * room_for_one_editor, "some didn't lapse")

  server = kill_and_restart(server)
  page = timed(api, "list the lapses", "GET", "/lapses?order=newest&limit=1000")
  check(page.at("lapses").item(0).at("station").text() == code(100), "lapses were lost")
  stop(server)
}
