// Checks that one request can announce the longest train at all its stops, among the most legs and
// incidents, when it has to expire a full room of each kind first.
import exec
import json
import web
import ./driver { array, check, log_in, start, status_of, timed }

const legs_per_train = 100
const trains_per_day = 1_500

// The server has the real clock, so these trains are long gone.
const day = "2020-03-01"

// Codes are as long as they can be. Section n joins station n to the next.
fn code(n: Int) -> Text { n.zero_pad(32) }

fn network() -> Text {
  stations = array(legs_per_train + 1, n => {
    json.object().put("code", code(n)).put("name", code(n)).put("editor", "root").finish()
  })

  sections = array(legs_per_train, n => {
    json.object().put("code", code(n)).put("from", code(n)).put("to", code(n + 1)).finish()
  })

  `{"stations":` + stations + `,"sections":` + sections + "}"
}

fn timetable(date: Str) -> Text {
  at = "{date}T10:00:00Z"
  legs = array(legs_per_train, n => {
    json.object().put("section", code(n)).put("to", code(n + 1)).put("arrives", at).finish()
  })

  rest = `","origin":"` + code(0) + `","departs":"` + at + `","legs":` + legs + "}"
  `{"trains":` + array(trains_per_day, n => `{"number":"` + code(n) + rest) + "}"
}

// It takes each train's last 50 stops. The admin edits both those and the others.
fn incident() -> Text {
  json.object()
    .put("title", "Storm")
    .put("editor", "root")
    .put("sections", List.filled_by(50, n => code(50 + n)))
    .put("since", "{day}T00:00:00Z")
    .finish()
}

fn onward(train: Int, station: Int) -> Url {
  "/trains/{day}/{code(train)}/announcements/{code(station)}/onward"
}

fn count_announced(api: web.Client, station: Int) -> Int {
  api.get("/stations/{code(station)}/trains/{day}").body.utf8_lossy().count(`"announcement":`)
}

fn main() {
  var server = start()
  api = log_in()
  _ = timed(api, "load the network", "PUT", "/network", network())
  for _ in 0..200 {
    _ = api.post("/incidents", :bytes("application/json", incident()))
  }

  for date in [day, "2020-03-02"] {
    _ = timed(api, "load the trains", "PUT", "/timetable/{date}", timetable(date))
  }

  body = json.object().put("text", "a".repeat(1_000)).finish()
  for train in 0..200 {
    check(status_of(api, "PUT", onward(train, 1), body) == 200, "no room")
  }

  _ = timed(api, "rewrite 100 stops", "PUT", onward(0, 1), body)
  check([1, 100].all(station => count_announced(api, station) == 200), "some expired too soon")

  written = timed(api, "write 101 stops, and expire 20,000", "PUT", onward(200, 0), body)
  check(written.at("stations").items().count() == 101, "it left out a stop")

  _ = exec.stop(server, :kill, 0s)
  server = start()
  for station in 0..=100 {
    check(count_announced(api, station) == 1, "it wasn't saved whole")
  }

  check(exec.stop(server, :term, 30s) is :exited(0), "the server didn't stop cleanly")
}
