// Builds the large networks and timetables that the scripts load.
import json

pub fn array(size: Size, item: fn(Int) -> Text) -> Text {
  "[" + List.filled_by(size, at => item(at)).join(",") + "]"
}

// Stations, sections and trains are numbered, and their codes are as long as they can be.
pub fn code(n: Int) -> Text { n.zero_pad(32) }

// Section n joins station n to the next. With one section fewer than stations, that makes a line,
// and any more go on around a ring. Names are as long as they can be.
pub fn network(station_count: Size, section_count: Size, editor_at: fn(Int) -> Text) -> Text {
  name = "n".repeat(200)
  stations = array(station_count, n => {
    json.object().put("code", code(n)).put("name", name).put("editor", editor_at(n)).finish()
  })

  sections = array(section_count, n => {
    (from, to) = (code(n % station_count), code((n + 1) % station_count))
    json.object().put("code", code(n)).put("from", from).put("to", to).finish()
  })

  `{"stations":` + stations + `,"sections":` + sections + "}"
}

// Every train leaves station 0 at one time, and is due at all of its stops at another.
pub fn timetable(train_count: Size, leg_count: Size, departs: Str, arrives: Str) -> Text {
  legs = array(leg_count, n => {
    json.object().put("section", code(n)).put("to", code(n + 1)).put("arrives", arrives).finish()
  })

  rest = "\"origin\":\"{code(0)}\",\"departs\":\"{departs}\",\"legs\":{legs}}"
  `{"trains":` + array(train_count, n => "\{\"number\":\"{code(n)}\",{rest}") + "}"
}
