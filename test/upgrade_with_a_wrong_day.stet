// Opens data that commit 8a59634 saved. It has Monday's train under Tuesday's date, an open
// incident, two announcements, a lapse, and the admins root and peer, who were added in that order.
import io
import ./driver { check, check_replies, log_in, start, status_of, stop, timed }

const journal: [u8] = embed "data_with_a_wrong_day/journal"

// Each line has a path, and what that commit replied.
const old_replies: Str = embed "data_with_a_wrong_day/replies.txt"

const wednesday = """
  \{"trains": [\{"number": "1", "origin": "ASD", "departs": "2027-03-03T09:24:00Z",
    "legs": [\{"section": "ASD-BKL", "to": "BKL", "arrives": "2027-03-03T09:43:00Z"}]}]}
  """

fn reset_status(by: Str, whom: Str) -> Int {
  status_of(log_in(by), "PUT", "/staff/{whom}/password", `{"password":"other long words"}`)
}

fn main() {
  io.make_folders("data")
  io.save("data/state.0", journal)
  var server = start(admin: "peer")
  api = log_in()
  check_replies(api, old_replies)

  days = timed(api, "list the days", "GET", "/timetable").at("days").json()
  check(days == `[{"date":"2027-03-02","trains":1}]`, "Tuesday isn't listed")

  id = timed(api, "list incidents", "GET", "/incidents").at("incidents").item(0).at("id").text()
  _ = timed(api, "clear the incident", "DELETE", "/incidents/{id}")
  _ = timed(api, "load Wednesday", "PUT", "/timetable/2027-03-03", wednesday)
  _ = timed(
    api,
    "load Tuesday's train under Monday",
    "PUT",
    "/timetable/2027-03-01",
    wednesday.replace("03-03", "03-01"),
  )
  _ = timed(api, "empty Tuesday", "PUT", "/timetable/2027-03-02", `{"trains":[]}`)
  for (by, whom) in [("root", "peer"), ("peer", "root")] {
    check(reset_status(by, whom) == 403, "the saved admins aren't equals")
  }

  stop(server)
  server = start(admin: "rescue")
  for whom in ["root", "peer"] {
    check(reset_status("rescue", whom) == 204, "a new admin can't shut out a saved one")
  }

  stop(server)
}
