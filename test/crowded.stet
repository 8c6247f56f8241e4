// Checks that an editor who has filled the room for announcements doesn't silence the others.
import json
import tasks
import time
import web
import ./driver { check, hire, log_in, start, status_of, stop, timed }
import ./railway { array, code }

// Stations are numbered along a line. Lotte has the first ten, and the rest have an editor each.
const lottes_stations = 10
const station_count = lottes_stations + 21
const train_count = 1_001

fn editor_at(station: Int) -> Text {
  if station < lottes_stations { "lotte" } else { "editor-{station}" }
}

// The server has the real clock, so the trains are timed by when the script began.
data Day { began: Moment }

// This service day takes trains both from seven hours ago and from now.
fn Day.date(self) -> Text { time.format(@began - 6h).first_bytes(10) }

// Every train runs the whole line. The first `gone` of them did so seven hours ago.
fn Day.load(self, controller: web.Client, gone: Int) {
  trains = array(train_count, number => {
    at = if number < gone { @began - 7h } else { @began }
    legs = array(station_count - 1, n => {
      json.object().put("section", code(n)).put("to", code(n + 1)).put("arrives", at).finish()
    })

    "\{\"number\":\"{number}\",\"origin\":\"{code(0)}\",\"departs\":\"{at}\",\"legs\":{legs}}"
  })

  _ = timed(controller, "load the day", "PUT", "/timetable/{@date()}", `{"trains":` + trains + "}")
}

fn Day.announce(self, editor: web.Client, number: Int, station: Int) -> Int {
  path: Url = "/trains/{@date()}/{number}/announcements/{code(station)}"
  status_of(editor, "PUT", path, `{"text":"Tijd"}`)
}

fn Day.announce_trains(self, editor: web.Client, count: Size, station: Int) {
  statuses = tasks.map_index(count, max_tasks: 50, number => @announce(editor, number, station))
  check(statuses.all(status => status == 200), "an editor was refused while there was room")
}

fn main() {
  server = start()
  (root, day) = (log_in(), Day { began: Clock.now() })
  lotte = hire(root, "lotte")
  others = List.filled_by(station_count - lottes_stations, n => {
    (hire(root, editor_at(lottes_stations + n)), lottes_stations + n)
  })

  line = railway.network(station_count, station_count - 1, editor_at)
  _ = timed(root, "load the network", "PUT", "/network", line)
  day.load(root, gone: 0)
  for station in 0..lottes_stations { day.announce_trains(lotte, 1_000, station) }
  check(day.announce(lotte, 1_000, 0) == 409, "Lotte has no limit")

  // Of 110 that race for Uma's share, just 100 get it.
  (uma, umas_station) = others[0]
  statuses = tasks.map_index(110, number => day.announce(uma, number, umas_station))
  check(statuses.count(status => status == 200) == 100, "Uma didn't get just her share")
  check(statuses.count(status => status == 409) == 10, "Uma's others weren't refused")
  check(day.announce(lotte, 0, 0) == 200, "a rewrite was refused")

  for (editor, station) in others[1..20] { day.announce_trains(editor, 100, station) }
  (last, terminus) = others[20]
  check(day.announce(last, 0, terminus) == 409, "over 12,000 local announcements were accepted")

  storm = json.object().put("title", "Storm").put("editor", "root").put("since", day.began)
  _ = timed(
    root,
    "open",
    "POST",
    "/incidents",
    storm.put("sections", [code(terminus - 1)]).finish(),
  )
  check(day.announce(root, 1_000, terminus) == 200, "local announcements crowded out an incident")

  // These trains have 1,100 of Lotte's announcements, and all of the other editors'.
  day.load(root, gone: 110)
  check(day.announce(lotte, 1_000, 0) == 200, "announcements for trains long gone still count")
  check(day.announce(lotte, 1_000, 1) == 200, "there was only room for one")
  lapse = timed(root, "list a lapse", "GET", "/lapses?limit=1").at("lapses").item(0).json()
  check(lapse.ends_with(`"reason":"expired"}`), "what expired isn't listed as that")
  stop(server)
}
