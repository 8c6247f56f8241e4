// Checks that staff can read a station's list of trains, however busy a timetable makes it.
import json
import tasks
import web
import ./driver { check, log_in, start, status_of, stop, timed }
import ./railway { array }

const today = "2027-03-01"
const max_trains = 15_000
const max_legs = 300_000

// An editor who writes alone has room for this many announcements of a kind.
const room_for_one_editor = 10_000

const network = """
  \{"stations": [\{"code": "A", "name": "A", "editor": "root"},
                \{"code": "B", "name": "B", "editor": "root"}],
   "sections": [\{"code": "A-B", "from": "A", "to": "B"}]}
  """

// Each train shuttles between A and B, and stops at B `visits` times.
fn timetable(train_count: Size, visits: Size) -> Text {
  legs = array(2 * visits - 1, n => {
    json.object()
      .put("section", "A-B")
      .put("to", if n % 2 == 0 { "B" } else { "A" })
      .put("arrives", "{today}T10:00:00Z")
      .finish()
  })

  rest = `","origin":"A","departs":"` + today + `T09:00:00Z","legs":` + legs + "}"
  `{"trains":` + array(train_count, n => `{"number":"` + "{n}" + rest) + "}"
}

// Loads as many of these trains as the server will take, and returns how many that is.
fn load_most(api: web.Client, visits: Size) -> Size {
  var accepted: Size = 0, refused: Size = min(max_trains, max_legs / (2 * visits - 1)) + 1
  while refused - accepted > 1 {
    tried = (accepted + refused) / 2
    status = status_of(api, "PUT", "/timetable/{today}", timetable(tried, visits))
    check(status is 200 | 400 | 409, "a timetable was neither loaded nor refused")
    if status == 200 { accepted = tried } else { refused = tried }
  }

  accepted
}

// Several of the staff read B's list at once, and each gets all of it.
fn read_b(api: web.Client, stop_count: Int) {
  _ = tasks.map_index(4, _ => {
    reply = api.request("/stations/B/trains/{today}", web.Request { max_body: 1 << 30 })
    check(json.parse(reply.body).at("stops").items().count() == stop_count, "stops are missing")
  })
}

// JSON takes six bytes for each of these characters, so no announcement makes a longer reply.
fn announce_at_b(api: web.Client, train_count: Size) {
  body = json.object().put("text", "\u{1}".repeat(1_000)).finish()
  _ = tasks.map_index(train_count, max_tasks: 50, number => {
    request = web.Request { method: "PUT", body: :bytes("application/json", body) }
    _ = api.request("/trains/{today}/{number}/announcements/B", request)
  })
}

fn main() {
  server = start()
  api = log_in()
  _ = timed(api, "load the network", "PUT", "/network", network)

  for visits in [50, 3, 1] {
    train_count = load_most(api, visits)
    check(train_count * visits >= max_trains, "a station can't have a stop for each train")
    announce_at_b(api, min(train_count, room_for_one_editor))
    read_b(api, stop_count: train_count * visits)
  }

  stop(server)
}
