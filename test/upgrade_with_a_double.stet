// Opens data that commit 2696807 saved, before there were tags. Train 9 leaves at 23:30 on Monday,
// and is under both Monday and Tuesday, with an announcement on each.
import io
import web
import ./driver { check, check_replies, kill_and_restart, log_in, start, status_of, stop, timed }

const journal: [u8] = embed "data_with_a_double/journal"
const old_replies: Str = embed "data_with_a_double/replies.txt"

const monday_path: Url = "/timetable/2027-03-01"
const tuesday_path: Url = "/timetable/2027-03-02"

const wednesday = """
  \{"trains": [\{"number": "9", "origin": "ASD", "departs": "2027-03-03T23:30:00Z",
    "legs": [\{"section": "ASD-BKL", "to": "BKL", "arrives": "2027-03-03T23:45:00Z"}]}]}
  """

fn tag_of(api: web.Client, path: Url) -> Text {
  api.get(path).header("etag") else panic("it has no tag")
}

fn empty_tuesday(api: web.Client, tag: Str) -> Int {
  status_of(api, "PUT", tuesday_path, `{"trains":[]}`, headers: [("if-match", tag)])
}

fn main() {
  io.make_folders("data")
  io.save("data/state.0", journal)
  var server = start()
  api = log_in()
  check_replies(api, old_replies)
  (networks, mondays, tuesdays) =
    (tag_of(api, "/network"), tag_of(api, monday_path), tag_of(api, tuesday_path))

  storm = `{"title":"Storm","editor":"root","sections":["ED-AH"],"since":"2027-03-01T08:00:00Z"}`
  id = timed(api, "open an incident", "POST", "/incidents", storm).at("incident").at("id").text()
  _ = timed(api, "clear it", "DELETE", "/incidents/{id}")
  _ = timed(api, "load Wednesday", "PUT", "/timetable/2027-03-03", wednesday)
  for day in [monday_path, tuesday_path] {
    check(
      status_of(api, "PUT", day, api.get(day).body.utf8_lossy()) == 400,
      "a reload kept the double",
    )
  }

  server = kill_and_restart(server)
  check_replies(api, old_replies)
  check(tag_of(api, "/network") == networks, "the network's tag has changed")
  check(empty_tuesday(api, mondays) == 412, "Monday's tag did for Tuesday")
  check(empty_tuesday(api, tuesdays) == 200, "the double can't be removed")
  check(empty_tuesday(api, tuesdays) == 412, "Tuesday's tag hasn't changed")
  stop(server)
}
