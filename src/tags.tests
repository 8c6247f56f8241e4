// Scenes in which controllers read the network or a day, and send it back with its tag.
import server/scenarios
import ./arnhem_line { count_announced, day_json }
import ./samples { at_hour }
import ./scenes { onward, with_server }

with scenarios

const monday = "/timetable/2027-03-01"

test "a copy that's sent with a wrong tag undoes no other controller's change" {
  path = each(monday, "/network")
  with_server(() => {
    crew = arnhem_line.load()
    stale = crew.root.get(path).body
    longer = day_json([("1", at_hour(9)), ("2", at_hour(15)), ("3", at_hour(11))])
    expect crew.cor.put(monday, longer).status() == 200
    expect crew.cor.put("/stations/UT/editor", `{"editor":"ute"}`).status() == 200
    expect onward(crew.lotte, "3", "ASD", "Op tijd").status() == 200
    expect onward(crew.ute, "3", "UT", "Op tijd").status() == 200

    expect crew.root.with_header("if-match", `"stale"`).put(path, stale).status() == 412
    expect count_announced(crew.lotte, "3") == 5
  })
}
