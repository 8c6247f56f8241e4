// Checks that one change can take down all 24,000 announcements, when their lapses are as large as
// can be, and the same change saves the largest timetable and the most incidents, with ends.
import exec
import json
import tasks
import web
import ./driver { array, check, hire, log_in, start, status_of, timed }

// Each editor has the stations of one line, and leads the incident that blocks it from noon.
const editor_count = 21
const train_count = 12_000
const legs_per_train = 22  // This makes a timetable just under 32 MiB.

// Codes and names are as long as they can be.
fn code(n: Int) -> Text { n.zero_pad(32) }
fn name(editor: Int) -> Text { editor.zero_pad(64) }

// Section n joins station n to the next. The last 500 have no trains, and are for the other
// incidents.
const stations_per_line = legs_per_train + 1
const first_spare = editor_count * stations_per_line

fn on_line(line: Int, n: Int) -> Text { code(line * stations_per_line + n) }

fn network() -> Text {
  stations = array(first_spare + 501, n => {
    editor = name(n / stations_per_line % editor_count)
    json.object().put("code", code(n)).put("name", code(n)).put("editor", editor).finish()
  })

  sections = array(first_spare + 500, n => {
    json.object().put("code", code(n)).put("from", code(n)).put("to", code(n + 1)).finish()
  })

  `{"stations":` + stations + `,"sections":` + sections + "}"
}

fn open_incident(root: web.Client, editor: Int, sections: List<Text>) {
  body = json.object()
    .put("title", "t".repeat(200))
    .put("editor", name(editor))
    .put("sections", sections)
    .put("since", "2127-03-01T12:00:00Z")
    .put("until", "9999-12-31T00:00:00Z")
  _ = root.post("/incidents", :bytes("application/json", body.finish()))
}

// The first editor has 10,000 trains, and the others have 100 each.
fn line_of(train: Int) -> Int {
  if train < 10_000 { 0 } else { 1 + (train - 10_000) / 100 }
}

// Every other train runs before noon, so a `shift` of 1 gives each stop the other kind of control.
fn timetable(day: Str, shift: Int) -> Text {
  trains = array(train_count, train => {
    (line, at) = (line_of(train), "{day}T{11 + (train + shift) % 2}:00:00Z")
    legs = array(legs_per_train, n => {
      (section, to) = (on_line(line, n), on_line(line, n + 1))
      json.object().put("section", section).put("to", to).put("arrives", at).finish()
    })

    "\{\"number\":\"{code(train)}\",\"origin\":\"{on_line(line, 0)}\","
      + "\"departs\":\"{at}\",\"legs\":{legs}}"
  })

  `{"trains":` + trains + "}"
}

// Announces the trains from `first` up to `end`, at two of their stations.
fn announce(editors: [web.Client], day: Str, first: Size, end: Size) {
  body = json.object().put("text", "a".repeat(1_000)).finish()
  _ = tasks.map_index(2 * (end - first), max_tasks: 50, n => {
    train = first + n / 2
    path: Url = "/trains/{day}/{code(train)}/announcements/{on_line(line_of(train), 1 + n % 2)}"
    check(status_of(editors[line_of(train)], "PUT", path, body) == 200, "one was refused")
  })
}

fn main() {
  var server = start()
  root = log_in()
  editors = List.filled_by(editor_count, n => hire(root, name(n)))
  _ = timed(root, "load the network", "PUT", "/network", network())
  for line in 0..editor_count { open_incident(root, line, [on_line(line, 0)]) }
  for _ in editor_count..200 {
    open_incident(root, 0, List.filled_by(500, n => code(first_spare + n)))
  }

  day = "2127-03-01"
  _ = timed(root, "load the trains", "PUT", "/timetable/{day}", timetable(day, shift: 0))
  announce(editors, day, 0, 10_000)
  announce(editors, day, 10_000, train_count)
  swapped = timed(root, "lapse them all", "PUT", "/timetable/{day}", timetable(day, shift: 1))
  check(swapped.at("lapsed").at("count").int() == 24_000, "some didn't lapse")
  check(exec.stop(server, :term, 30s) is :exited(0), "the server didn't stop cleanly")
}
