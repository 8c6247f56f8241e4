// Opens data that commit dfdae51 saved, when no blockage could have an end. Ivo's incident blocks
// BKL-UT from Tuesday, Ina's newer one blocks it from Monday, and Ivo has announced train 1 at UT.
import io
import web
import ./driver { check, check_replies, kill_and_restart, log_in, start, stop, timed }

const journal: [u8] = embed "data_without_ends/journal"
const old_replies: Str = embed "data_without_ends/replies.txt"

fn trains_of(api: web.Client, id: Str) -> Text {
  shown = timed(api, "show an incident", "GET", "/incidents/{id}")
  shown.at("trains").items().map(train => train.at("number").text()).join(" ")
}

fn main() {
  io.make_folders("data")
  io.save("data/state.0", journal)
  var server = start()
  api = log_in()
  check_replies(api, old_replies)

  listed = timed(api, "list the incidents", "GET", "/incidents")
  ids = listed.at("incidents").items().map(incident => incident.at("id").text())
  (ivos, inas) = (ids[0], ids[1])
  ended =
    timed(api, "set an end", "PUT", "/incidents/{inas}/until", `{"until":"2027-03-01T12:00:00Z"}`)
  reasons = ended.at("lapsed").at("lapses").items().map(lapse => lapse.at("reason").text())
  check(reasons == ["editor_changed"], "Ivo's announcement didn't lapse")

  // The journal now has both kinds of row.
  server = kill_and_restart(server)
  check(trains_of(api, inas) == "1 2 3" and trains_of(api, ivos) == "4", "the trains are wrong")
  stop(server)
}
