// Checks that one change can take down the most announcements that can be in force, with the
// longest texts, while it saves the largest timetable and the most incidents, with ends.
//
// A kind has room while it has 11,999, and an onward request for a train that's long gone then adds
// all its stops. That's 101 local ones, but only 100 for an incident, which only gets stations at
// the end of a leg. The next such request would expire those.
import json
import tasks
import web
import ./driver { check, hire, log_in, start, status_of, stop, timed }
import ./railway { array, code }

// Each editor has the stations of one line, and leads the incident that blocks it from noon.
const editor_count = 21
const train_count = 12_000
const legs_per_train = 22  // This makes a timetable just under 32 MiB.
const most_in_force = (11_999 + 101) + (11_999 + 100)

// The last line is longer, for two more trains that are as long as can be, and long gone.
const last_line = editor_count - 1
const max_legs = 100

// The server has the real clock. The other trains only arrive in 2127, so theirs don't expire.
const day = "2020-03-01"

// Editors' names are as long as they can be.
fn name(editor: Int) -> Text { editor.zero_pad(64) }

// The last 500 sections have no trains, and are for the other incidents.
const stations_per_line = legs_per_train + 1
const first_spare = last_line * stations_per_line + max_legs + 1

fn on_line(line: Int, n: Int) -> Text { code(line * stations_per_line + n) }

fn network() -> Text {
  railway.network(
    first_spare + 501,
    first_spare + 500,
    n => name(min(n / stations_per_line, last_line)),
  )
}

fn open_incident(root: web.Client, editor: Int, sections: List<Text>) {
  body = json.object()
    .put("title", "t".repeat(200))
    .put("editor", name(editor))
    .put("sections", sections)
    .put("since", "{day}T12:00:00Z")
    .put("until", "9999-12-31T00:00:00Z")
  _ = root.post("/incidents", :bytes("application/json", body.finish()))
}

// The first editor has 10,000 trains, and the others have 100 each. The last has the long two too.
fn line_of(train: Int) -> Int {
  if train < 10_000 { 0 } else { min(1 + (train - 10_000) / 100, last_line) }
}

// Every other train runs before noon, so a `shift` of 1 gives each stop the other kind of control.
fn timetable(count: Size, shift: Int) -> Text {
  trains = array(count, train => {
    (line, at) = (line_of(train), "{day}T{11 + (train + shift) % 2}:00:00Z")
    is_long_gone = train >= train_count
    legs = array(if is_long_gone { max_legs } else { legs_per_train }, n => {
      (section, to) = (on_line(line, n), on_line(line, n + 1))
      arrives: Str = if n == 0 or is_long_gone { at } else { "2127-03-01T00:00:00Z" }
      json.object().put("section", section).put("to", to).put("arrives", arrives).finish()
    })

    "\{\"number\":\"{code(train)}\",\"origin\":\"{on_line(line, 0)}\","
      + "\"departs\":\"{at}\",\"legs\":{legs}}"
  })

  `{"trains":` + trains + "}"
}

fn path_of(train: Int, stop: Int) -> Url {
  "/trains/{day}/{code(train)}/announcements/{on_line(line_of(train), stop)}"
}

fn write(editor: web.Client, path: Url) -> Int {
  status_of(editor, "PUT", path, json.object().put("text", "a".repeat(1_000)).finish())
}

// Announces the trains from `first` up to `end`, at their last two stations.
fn announce(editors: [web.Client], first: Size, end: Size) {
  _ = tasks.map_index(end - first, max_tasks: 50, n => {
    train = first + n
    path: Url = "{path_of(train, legs_per_train - 1)}/onward"
    check(write(editors[line_of(train)], path) == 200, "one was refused")
  })
}

// Takes a kind that has 12,000 as far past that as it can go. `first` is 0 for local announcements
// and 1 for incident ones, which picks a train of that kind, and its first stop of that kind.
fn overfill(editor: web.Client, first: Int) {
  onward: Url = "{path_of(train_count + first, first)}/onward"
  check(write(editor, onward) == 409, "a full kind took more")
  _ = editor.request(path_of(train_count - 2 + first, legs_per_train), web.Request {
    method: "DELETE",
  })

  check(write(editor, onward) == 200, "the longest train was refused")
}

fn main() {
  server = start()
  root = log_in()
  editors = List.filled_by(editor_count, n => hire(root, name(n)))
  _ = timed(root, "load the network", "PUT", "/network", network())
  for line in 0..editor_count { open_incident(root, line, [on_line(line, 0)]) }
  for _ in editor_count..200 {
    open_incident(root, 0, List.filled_by(500, n => code(first_spare + n)))
  }

  _ = timed(
    root,
    "load the trains",
    "PUT",
    "/timetable/{day}",
    timetable(train_count + 2, shift: 0),
  )
  announce(editors, 0, 10_000)
  announce(editors, 10_000, train_count)
  for first in [0, 1] { overfill(editors[last_line], first) }
  swapped =
    timed(root, "lapse them all", "PUT", "/timetable/{day}", timetable(train_count, shift: 1))
  check(swapped.at("lapsed").at("count").int() == most_in_force, "some didn't lapse")
  stop(server)
}
