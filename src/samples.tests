// A small timetable, on the network that scenes.tests draws. Scenes begin at 09:00 on its day.
import time { Date }
import ./incident { Incident }
import ./network { Editor }
import ./period { Period }
import ./timetable { Leg, Train }

pub const monday = Date { year: 2027, month: 3, day: 1 }

pub fn at_hour(hour: Int) -> Moment { monday.start_of_day() + 1h * hour }

// Makes a train from a route such as "ASD (BKL) UT", which passes BKL without stopping. Each leg
// takes an hour.
pub fn train(departure_hour: Int, route: Str) -> Train {
  words = route.words().list()
  var legs = List<Leg>()
  for at in 1..words.size {
    (from, to) = (words[at - 1].trim_chars(brackets), words[at].trim_chars(brackets))
    section = if from < to { "{from}-{to}" } else { "{to}-{from}" }
    legs.push(Leg { section, to, arrives: at_hour(departure_hour + at), stops: to == words[at] })
  }

  Train { origin: words[0], departs: at_hour(departure_hour), legs }
}

const brackets = ascii_set("()")

pub fn trains() -> List<(Text, Train)> {
  [
    ("100", train(10, "AMR ASD (BKL) UT HT EHV")),
    ("101", train(10, "EHV HT UT (BKL) ASD AMR")),
    ("200", train(12, "RTD GD UT")),
    ("300", train(10, "GN ZL")),
    ("400", train(5, "ASD BKL UT")),
  ]
}

pub fn delay(take run: Train, by: Duration) -> Train {
  run.departs += by
  for edit leg in run.legs { leg.arrives += by }
  run
}

pub fn editor(name: Str) -> Editor { Editor { id: name, name } }

// An incident that blocks these sections between those hours. Its id is its editor's name.
pub fn blocking(name: Str, sections: Str, hour: Int = 9, until: Int? = none) -> Incident {
  period = Period { since: at_hour(hour), until: until.map(end => at_hour(end)) }
  var blocks = Map<Text, Period>()
  for section in sections.words() { blocks[section] = period }
  Incident { id: name, title: "Signal failure", editor: editor(name), blocks }
}
