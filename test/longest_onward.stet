// Checks that one request can announce the longest train at all its stops, among the most legs and
// incidents, when it has to expire a full room of each kind first.
import json
import web
import ./driver { check, kill_and_restart, log_in, start, status_of, stop, timed }
import ./railway { code }

const legs_per_train = 100
const trains_per_day = 1_500

// The server has the real clock, so these trains are long gone.
const day = "2020-03-01"

fn network() -> Text {
  railway.network(legs_per_train + 1, legs_per_train, _ => "root")
}

fn timetable(date: Str) -> Text {
  railway.timetable(trains_per_day, legs_per_train, "{date}T10:00:00Z", "{date}T10:00:00Z")
}

// It takes each train's last 50 stops. The admin edits both those and the others.
fn incident() -> Text {
  json.object()
    .put("title", "Storm")
    .put("editor", "root")
    .put("sections", List.filled_by(50, n => code(50 + n)))
    .put("since", "{day}T00:00:00Z")
    .finish()
}

fn onward(train: Int, station: Int) -> Url {
  "/trains/{day}/{code(train)}/announcements/{code(station)}/onward"
}

fn count_announced(api: web.Client, station: Int) -> Int {
  api.get("/stations/{code(station)}/trains/{day}").body.utf8_lossy().count(`"announcement":`)
}

fn main() {
  var server = start()
  api = log_in()
  _ = timed(api, "load the network", "PUT", "/network", network())
  for _ in 0..200 {
    _ = api.post("/incidents", :bytes("application/json", incident()))
  }

  for date in [day, "2020-03-02"] {
    _ = timed(api, "load the trains", "PUT", "/timetable/{date}", timetable(date))
  }

  body = json.object().put("text", "a".repeat(1_000)).finish()
  for train in 0..200 {
    check(status_of(api, "PUT", onward(train, 1), body) == 200, "no room")
  }

  _ = timed(api, "rewrite 100 stops", "PUT", onward(0, 1), body)
  check([1, 100].all(station => count_announced(api, station) == 200), "some expired too soon")

  written = timed(api, "write 101 stops, and expire 20,000", "PUT", onward(200, 0), body)
  check(written.at("stations").items().count() == 101, "it left out a stop")

  server = kill_and_restart(server)
  for station in 0..=100 {
    check(count_announced(api, station) == 1, "it wasn't saved whole")
  }

  stop(server)
}
