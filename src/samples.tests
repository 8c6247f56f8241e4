// A small timetable, on the network that scenes.tests draws. Scenes begin at 09:00 on its day.
import time { Date }
import ./incident { Incident }
import ./network { Editor }
import ./period { Period }
import ./timetable { Leg, Train }

pub const monday = Date { year: 2027, month: 3, day: 1 }
pub const tuesday = Date { year: 2027, month: 3, day: 2 }

pub fn at_hour(hour: Int) -> Moment { monday.start_of_day() + 1h * hour }

// Reads a time such as "09:00" or "10:20:01".
pub fn at(clock: Str, day: Date = monday) -> Moment {
  seconds = if clock.size == 5 { ":00" } else { "" }
  time.parse("{day}T{clock}{seconds}Z") else panic("it's a time")
}

// Makes a train from a route such as "ASD (BKL) UT", which passes BKL without stopping. Each leg
// takes an hour, and a section is named by its two stations in alphabetical order.
pub fn train(departure_hour: Int, route: Str) -> Train {
  train_along(route, at_hour(departure_hour), 1h, (from, to) => {
    if from < to { "{from}-{to}" } else { "{to}-{from}" }
  })
}

pub fn train_along(
  route: Str,
  departs: Moment,
  time_per_leg: Duration,
  section_between: fn(Str, Str) -> Text,
) -> Train {
  words = route.words().list()
  var legs = List<Leg>()
  for n in 1..words.size {
    (from, to) = (words[n - 1].trim_chars(brackets), words[n].trim_chars(brackets))
    (section, arrives) = (section_between(from, to), departs + time_per_leg * n)
    legs.push(Leg { section, to, arrives, stops: to == words[n] })
  }

  Train { origin: words[0], departs, legs }
}

const brackets = ascii_set("()")

pub fn trains() -> List<(Text, Train)> {
  [
    ("100", train(10, "AMR ASD (BKL) UT HT EHV")),
    ("101", train(10, "EHV HT UT (BKL) ASD AMR")),
    ("200", train(12, "RTD GD UT")),
    ("300", train(10, "GN ZL")),
    ("400", train(5, "ASD BKL UT")),
  ]
}

pub fn delay(take run: Train, by: Duration) -> Train {
  run.departs += by
  for edit leg in run.legs { leg.arrives += by }
  run
}

pub fn editor(name: Str) -> Editor { Editor { id: name, name } }

// An incident that blocks these sections between those hours. Its id is its editor's name.
pub fn blocking(name: Str, sections: Str, hour: Int = 9, until: Int? = none) -> Incident {
  period = Period { since: at_hour(hour), until: until.map(end => at_hour(end)) }
  var blocks = Map<Text, Period>()
  for section in sections.words() { blocks[section] = period }
  Incident { id: name, title: "Signal failure", editor: editor(name), blocks }
}
