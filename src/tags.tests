// Scenes in which controllers read the network or a day, and send it back with its tag.
import tasks
import server/scenarios { Reply, TestClient, anonymous, kill, start }
import ./arnhem_line { count_announced, day_json }
import ./samples { at_hour }
import ./scenes { announce, monday_path, tuesday_path, onward, refuses, with_server }

with scenarios

// The same client, who now sends the tag of what they read.
fn having_read(client: TestClient, shown: Reply) -> TestClient {
  client.with_header("if-match", shown.header("etag"))
}

test "a copy that's sent with a wrong tag undoes no other controller's change" {
  path = each(monday_path, "/network")
  with_server(() => {
    crew = arnhem_line.load()
    stale = crew.root.get(path).body
    longer = day_json([("1", at_hour(9)), ("2", at_hour(15)), ("3", at_hour(11))])
    expect crew.cor.put(monday_path, longer).status() == 200
    expect crew.cor.put("/stations/UT/editor", `{"editor":"ute"}`).status() == 200
    expect onward(crew.lotte, "3", "ASD", "Op tijd").status() == 200
    expect onward(crew.ute, "3", "UT", "Op tijd").status() == 200

    expect crew.root.with_header("if-match", `"stale"`).put(path, stale).status() == 412
    expect count_announced(crew.lotte, "3") == 5
  })
}

test "a day's tag changes with its trains and nothing else, and a retry gets its first reply" {
  with_server(() => {
    crew = arnhem_line.load()
    (first, second) = (crew.cor.get(monday_path), crew.root.get(monday_path))
    expect first.header("etag") == second.header("etag")
    longer = day_json([("1", at_hour(9)), ("2", at_hour(15)), ("3", at_hour(11))])
    expect having_read(crew.cor, first).put(monday_path, longer).status() == 200
    expect onward(crew.lotte, "3", "ASD", "Op tijd").status() == 200
    refused = having_read(crew.root, second).put(monday_path, second.body)
    expect refused.status() == 412 and refused.text_at("error") == "stale"
    expect count_announced(crew.lotte, "3") == 5

    again = crew.root.get(monday_path)
    expect again.header("etag") != second.header("etag")
    expect announce(crew.lotte, "1", "ASD", "Op tijd") == 200
    expect crew.try_to_open("ina", ["BKL-UT"], at_hour(20), at_hour(21)).status() == 201
    expect crew.cor.put(tuesday_path, day_json([("1", at_hour(33))])).status() == 200
    kill()
    start([])

    sender = having_read(crew.root, again).with_header("idempotency-key", "undo")
    accepted = sender.put(monday_path, second.body)
    expect accepted.int_at("lapsed.count") == 5 and accepted.body.count("stop_removed") == 5
    repeated = sender.put(monday_path, second.body)
    expect repeated.status() == 200 and repeated.body == accepted.body
  })
}

test "a new local editor makes a copy of the network stale, unless it's sent with no tag" {
  with_server(() => {
    crew = arnhem_line.load()
    _ = scenes.hire(crew.root, "wim")
    seen = crew.cor.get("/network")
    expect crew.root.put("/stations/UT/editor", `{"editor":"wim"}`).status() == 200
    expect having_read(crew.cor, seen).put("/network", seen.body).status() == 412
    expect having_read(crew.lotte, seen).put("/network", seen.body).status() == 403
    expect having_read(anonymous(), seen).put("/network", seen.body).status() == 401
    expect crew.cor.get("/network").text_at("stations.4.editor") == "wim"

    empty = `{"stations":[],"sections":[]}`
    expect having_read(crew.cor, seen).put("/network", empty).status() == 412
    expect having_read(crew.cor, crew.cor.get("/network")).put("/network", empty).status() == 409

    expect crew.cor.put("/network", seen.body).status() == 200
    expect crew.cor.get("/network").text_at("stations.4.editor") == "lotte"
  })
}

test "If-Match has to list the exact tag, which even an empty network has" {
  with_server(() => {
    root = scenes.log_in("root")
    seen = root.get("/network")
    tag = seen.header("etag")
    wrong: List<Text> = [" ", "*", "W/{tag}", tag.replace(`"`, "")]
    for header in wrong {
      expect root.with_header("if-match", header).put("/network", seen.body).status() == 412
    }

    expect root.with_header("if-match", `"old", ` + tag).put("/network", seen.body).status() == 200
    expect root.with_header("if-none-match", tag).put("/network", seen.body).status() == 200
    expect root.with_header("if-none-match", tag).get("/network").body == seen.body
  })
}

test "a stale tag is refused after an unreadable body, before other faults, and only on a reload" {
  with_server(() => {
    cor = arnhem_line.load().cor
    stale = cor.with_header("if-match", `"old"`)
    expect refuses(stale.put(monday_path, `{}`), "trains")

    twice = day_json([("1", at_hour(9)), ("1", at_hour(15))])
    expect stale.put(monday_path, twice).status() == 412
    expect refuses(cor.put(monday_path, twice), "trains[1].number")
    expect stale.put("/stations/UT/editor", `{"editor":"ina"}`).status() == 200
  })
}

test "of two controllers who send one tag at once, just one is accepted" {
  with_server(() => {
    crew = arnhem_line.load()
    friday_path = "/timetable/2027-03-05"
    empty = crew.cor.get(friday_path)
    (cors, roots) = (day_json([("5", at_hour(105))]), day_json([("6", at_hour(106))]))
    (first, second, meanwhile) = simulate(
      only: [],
      () => tasks.all(
        () => having_read(crew.cor, empty).put(friday_path, cors).status(),
        () => having_read(crew.root, empty).put(friday_path, roots).status(),
        () => crew.lotte.get(friday_path),
      ),
    )

    expect (first, second) is (200, 412) | (412, 200)
    saved = crew.cor.get(friday_path)
    expect saved.body == if first == 200 { cors } else { roots }

    // A reader never gets one version's trains with the other's tag.
    expect (meanwhile.body == saved.body) == (meanwhile.header("etag") == saved.header("etag"))
  })
}

test "whatever fails, a day and its tag are saved together" {
  set_time_limit(5m)
  with_server(() => {
    crew = arnhem_line.load()
    seen = crew.cor.get(monday_path)
    sender = having_read(crew.cor, seen).with_header("idempotency-key", "cancel")
    _ = simulate(() => sender.put(monday_path, day_json([])))

    saved = crew.cor.get(monday_path)
    expect (saved.body == seen.body) == (saved.header("etag") == seen.header("etag"))
    expect sender.put(monday_path, day_json([])).status() == 200
    expect crew.cor.get(monday_path).body == day_json([])
  })
}
