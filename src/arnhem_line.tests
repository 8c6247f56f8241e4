// A railway of one line, ASD - BKL - UT - ED - AH, for scenes that follow a train stop by stop.
import server/scenarios { TestClient, move_clock }
import ./samples { at_hour }
import ./scenes { Crew, timetable_json }
import ./timetable { Leg, Train }

const stations: List<Text> = ["ASD", "BKL", "UT", "ED", "AH"]

// It takes 15 minutes over each section, and stops everywhere.
fn train(departs: Moment) -> Train {
  legs = List.filled_by(stations.size - 1, n => {
    (from, to) = (stations[n], stations[n + 1])
    Leg { section: "{from}-{to}", to, arrives: departs + 15m * (n + 1) }
  })

  Train { origin: "ASD", departs, legs }
}

// A day's timetable, from each train's number and departure.
pub fn day_json(departures: [(Text, Moment)]) -> Text {
  timetable_json(departures.map(((number, departs)) => (number, train(departs))))
}

// The clock only moves by whole milliseconds, so a plain difference would leave it just short.
pub fn set_clock(time: Moment) { move_clock(Duration.from_ms(time.ms() - Clock.now().ms())) }

// It's 08:00 on 2027-03-01, and Lotte has every station. Trains 1 and 2 leave at 09:00 and 15:00.
pub fn load() -> Crew {
  set_clock(at_hour(8))
  crew = scenes.load_network()
  var editors = Map<Text, Text>(), sections = Map<Text, (Text, Text)>()
  for at, from in stations {
    editors[from] = "lotte"
    if stations.get(at + 1) is some(to) { sections["{from}-{to}"] = (from, to) }
  }

  expect crew.cor.put("/network", scenes.network_json_of(editors, sections)).status() == 200
  day = day_json([("1", at_hour(9)), ("2", at_hour(15))])
  expect crew.cor.put("/timetable/2027-03-01", day).status() == 200
  crew
}

pub fn count_announced(reader: TestClient, number: Str) -> Int {
  reader.get("/trains/2027-03-01/{number}").body.count(`"announcement":`)
}
