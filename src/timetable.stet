// Trains, and the routes that they take.
import time { Date }
import server/store
import ./network { Code, Section }

// A service day and a train number. Numbers come back every day, so it takes both to name a run.
pub type TrainId = (Date, Text)

// A run over one section. If `stops` is false, the train passes through the station at its end.
pub data Leg { section: Code, to: Code, arrives: Moment, stops: Bool = true }
pub type Legs = List<Leg> where 1 <= it.size <= 100
pub data Train { origin: Code, departs: Moment, legs: Legs }

// A service day runs from 22:00 UTC on the day before, until 06:00 UTC on the day after.
pub fn Train.departs_on(self, day: Date) -> Bool {
  midnight = day.start_of_day()
  midnight - 2h <= @departs < midnight + 30h
}

pub fn Train.due_at_terminus(self) -> Moment { @legs[@legs.size - 1].arrives }

// When the train is due to enter the section of the leg at that position.
pub fn Train.enters(self, at: Size) -> Moment {
  require at < @legs.size

  if at == 0 { @departs } else { @legs[at - 1].arrives }
}

pub data Stop { station: Text, time: Moment }

pub fn Train.stops(self) -> List<Stop> {
  claim every station: Text {
    @stops_at(station) == any stop in result { stop.station == station }
  }

  var stops: List<Stop> = [Stop { station: @origin, time: @departs }]
  for leg in @legs {
    if leg.stops { stops.push(Stop { station: leg.to, time: leg.arrives }) }
  }

  stops
}

pub fn Train.stops_at(self, station: Str) -> Bool {
  @origin == station or @legs.any(leg => leg.stops and leg.to == station)
}

// The stations where the train stops, from the end of leg `first` on.
pub fn Train.stations_from(self, first: Size) -> Set<Text> {
  claim every station: Text {
    result.has(station)
      == any at in first..@legs.size { @legs[at].stops and @legs[at].to == station }
  }

  var stations = Set<Text>()
  for at in first..@legs.size {
    if @legs[at].stops { stations.add(@legs[at].to) }
  }

  stations
}

// The train stops at `first`, and then or afterwards at `later`.
pub spec fn Train.stops_in_order(self, first: Str, later: Str) -> Bool {
  (@origin == first and @stops_at(later)) or any at, leg in @legs {
    leg.stops
      and leg.to == first
      and any next in at..@legs.size { @legs[next].stops and @legs[next].to == later }
  }
}

// The stations where the train stops, in order, from its first stop at this one.
pub fn Train.stations_onward(self, station: Str) -> Set<Text> {
  claim every later: Text { result.has(later) == @stops_in_order(station, later) }

  if @origin == station { return Set<Text>.of([station]).union(@stations_from(0)) }
  first = @legs.find_where(leg => leg.stops and leg.to == station) else return Set()
  @stations_from(first)
}

// Each leg runs over a section that joins the station before it to the one where it ends.
pub spec fn Train.follows(self, sections: store.Table<Text, Section>) -> Bool {
  every at, leg in @legs {
    sections.row(leg.section) is some(section)
      and section.joins(if at == 0 { @origin } else { @legs[at - 1].to }, leg.to)
  }
}

// Returns the position of the first leg whose section doesn't lead from where the train is to where
// the leg ends.
pub fn Train.first_leg_off_track(self, sections: store.Table<Text, Section>) -> Int? {
  claim (result is none) == @follows(sections)

  for at, leg in @legs {
    from: Str = if at == 0 { @origin } else { @legs[at - 1].to }
    if sections.read(leg.section, section => section.joins(from, leg.to)) != true { return at }
  }

  none
}

// Returns the position of the first leg that ends before it begins.
pub fn Train.first_leg_back_in_time(self) -> Int? {
  for at, leg in @legs {
    if leg.arrives < @enters(at) { return at }
  }

  none
}
