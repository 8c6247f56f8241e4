// Two timetables for scenes that turn on minutes. Every train ends at UT, which is Ute's.
import ./samples { at, monday, tuesday }
import ./scenes { Crew, timetable_json }
import ./timetable { Leg, Train }

fn from_amsterdam(departs: Moment) -> Train {
  legs: List<Leg> = [
    Leg { section: "ASD-BKL", to: "BKL", arrives: departs + 20m, stops: false },
    Leg { section: "BKL-UT", to: "UT", arrives: departs + 30m },
  ]

  Train { origin: "ASD", departs, legs }
}

fn from_gouda(departs: Moment) -> Train {
  Train {
    origin: "GD",
    departs,
    legs: [Leg { section: "GD-UT", to: "UT", arrives: departs + 20m }],
  }
}

// Trains 1 to 3 come from ASD, and 5 to 7 from GD. Train 4 is Tuesday's.
pub fn load_seven_trains() -> Crew {
  crew = scenes.load_network()
  mondays = timetable_json([
    ("1", from_amsterdam(at("09:00"))),
    ("2", from_amsterdam(at("10:00"))),
    ("3", from_amsterdam(at("11:00"))),
    ("5", from_gouda(at("09:40"))),
    ("6", from_gouda(at("10:10"))),
    ("7", from_gouda(at("10:40"))),
  ])

  tuesdays = timetable_json([("4", from_amsterdam(at("09:00", tuesday)))])
  expect crew.cor.put("/timetable/{monday}", mondays).status() == 200
  expect crew.cor.put("/timetable/{tuesday}", tuesdays).status() == 200
  crew
}

// Train 1 leaves ASD at 09:24, passes BKL at 09:43 and reaches UT at 09:51.
pub fn load_one_train() -> Crew {
  crew = scenes.load_network()
  var train = from_amsterdam(at("09:24"))
  train.legs[0].arrives = at("09:43")
  train.legs[1].arrives = at("09:51")
  crew.load_monday([("1", train)])
  crew
}
