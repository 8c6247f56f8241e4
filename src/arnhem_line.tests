// A railway of one line, ASD - BKL - UT - ED - AH, for scenes that follow a train stop by stop.
import server/scenarios { TestClient, move_clock }
import ./samples { at_hour }
import ./scenes { Crew, timetable_json }
import ./timetable { Train }

const stations: List<Text> = ["ASD", "BKL", "UT", "ED", "AH"]

// A section is named from Amsterdam's side, as in UT-ED.
fn section_between(a: Str, b: Str) -> Text {
  if stations.first_where(code => code == a or code == b) == a { "{a}-{b}" } else { "{b}-{a}" }
}

// It takes 15 minutes over each section. A station in brackets is one that it passes through.
pub fn train(departs: Moment, route: Str = "ASD BKL UT ED AH") -> Train {
  samples.train_along(route, departs, 15m, section_between)
}

// A day's timetable of trains that stop everywhere, from each one's number and departure.
pub fn day_json(departures: [(Text, Moment)]) -> Text {
  timetable_json(departures.map(((number, departs)) => (number, train(departs))))
}

// The clock only moves by whole milliseconds, so a plain difference would leave it just short.
pub fn set_clock(time: Moment) { move_clock(Duration.from_ms(time.ms() - Clock.now().ms())) }

// It's 08:00 on 2027-03-01, and Lotte has every station. Trains 1 and 2 leave at 09:00 and 15:00.
pub fn load() -> Crew {
  load_with([("1", train(at_hour(9))), ("2", train(at_hour(15)))])
}

// The same, with these trains instead.
pub fn load_with(trains: [(Text, Train)]) -> Crew {
  set_clock(at_hour(8))
  crew = scenes.load_network()
  var editors = Map<Text, Text>(), sections = Map<Text, (Text, Text)>()
  for at, from in stations {
    editors[from] = "lotte"
    if stations.get(at + 1) is some(to) { sections[section_between(from, to)] = (from, to) }
  }

  expect crew.cor.put("/network", scenes.network_json_of(editors, sections)).status() == 200
  crew.load_monday(trains)
  crew
}

pub fn count_announced(reader: TestClient, number: Str) -> Int {
  reader.get("/trains/2027-03-01/{number}").body.count(`"announcement":`)
}

// The editor at each of the train's stops.
pub fn editors_of(reader: TestClient, number: Str) -> Text {
  scenes.column(reader.get("/trains/2027-03-01/{number}"), "stops", "editor")
}
