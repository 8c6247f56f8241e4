// Opens data that commit dfdae51 saved, when no blockage could have an end. Ivo's incident blocks
// BKL-UT from Tuesday, Ina's newer one blocks it from Monday, and Ivo has announced train 1 at UT.
import exec
import io
import ./driver { check, check_replies, log_in, start }

const journal: [u8] = embed "data_without_ends/journal"
const old_replies: Str = embed "data_without_ends/replies.txt"

fn main() {
  io.make_folders("data")
  io.save("data/state.0", journal)
  var server = start()
  api = log_in()
  check_replies(api, old_replies)
  check(exec.stop(server, :term, 30s) is :exited(0), "the server didn't stop cleanly")
}
