// When each incident affects each station.
import ./blockages { Blockages }
import ./incident { Incident }
import ./timetable { Leg, Train }

// The times of the earliest and the latest stop that an incident affects at a station.
pub data Span { first: Moment, last: Moment } where first <= last

pub fn Span.includes(self, moment: Moment, is_endless: Bool) -> Bool {
  @first <= moment and (is_endless or moment <= @last)
}

// Each affected station has a list, with an item for each incident.
pub type StationTimes = Map<Text, List<Span?>>

// The incident affects a stop that one of these trains makes at that station and time.
spec fn affects_at(incident: Incident, trains: [Train], station: Str, time: Moment) -> Bool {
  any train in trains {
    any at, leg in train.legs {
      leg.to == station and leg.arrives == time and incident.affects_stop(train, at)
    }
  }
}

// The moment is in the incident's time at the station, which runs from the earliest stop that it
// affects there to the latest. That has no end if one of its blockages has none.
pub spec fn includes(incident: Incident, trains: [Train], station: Str, moment: Moment) -> Bool {
  (any time: Moment {
    affects_at(incident, trains, station, time) and time <= moment
  })
    and (incident.is_endless() or any time: Moment {
      affects_at(incident, trains, station, time) and moment <= time
    })
}

pub spec fn span_of(times: StationTimes, station: Str, incident: Size) -> Span? {
  if times.get(station) is some(spans) and incident < spans.size { spans[incident] } else { none }
}

spec fn spans_over(times: StationTimes, station: Str, incident: Size, time: Moment) -> Bool {
  span_of(times, station, incident) is some(span) and span.first <= time <= span.last
}

// Each span begins and ends at stops that its incident affects.
spec fn end_at_affected_stops(times: StationTimes, incidents: [Incident], trains: [Train]) -> Bool {
  every station, spans in times {
    spans.size == incidents.size and every at in 0..spans.size {
      if spans[at] is some(span) {
        affects_at(incidents[at], trains, station, span.first)
          and affects_at(incidents[at], trains, station, span.last)
      }
    }
  }
}

// Each affected stop on that many of the train's legs is inside its incident's span.
spec fn cover(times: StationTimes, incidents: [Incident], train: Train, leg_count: Int) -> Bool {
  every at, leg in train.legs {
    every incident: Size {
      if at < leg_count
          and incident < incidents.size
          and incidents[incident].affects_stop(train, at) {
        spans_over(times, leg.to, incident, leg.arrives)
      }
    }
  }
}

spec fn has_grown(times: StationTimes, before: StationTimes) -> Bool {
  every station: Text {
    every incident: Size {
      every time: Moment {
        if spans_over(before, station, incident, time) {
          spans_over(times, station, incident, time)
        }
      }
    }
  }
}

pub fn find(blockages: Blockages, trains: [Train]) -> StationTimes {
  claim every _, spans in result { spans.size == blockages.incidents.size }
  claim every station: Text {
    every at, incident in blockages.incidents {
      every moment: Moment {
        includes(incident, trains, station, moment)
          == (span_of(result, station, at) is some(span)
            and span.includes(moment, incident.is_endless()))
      }
    }
  }

  var times = StationTimes()
  for position, train in trains {
    invariant end_at_affected_stops(times, blockages.incidents, trains)
    invariant every done in 0..position {
      cover(times, blockages.incidents, trains[done], trains[done].legs.size)
    }

    add_train(edit times, blockages, train)
  }

  times
}

fn add_train(edit times: StationTimes, blockages: Blockages, train: Train) {
  proved require every _, spans in times { spans.size == blockages.incidents.size }
  claim has_grown(times, old times) and cover(times, blockages.incidents, train, train.legs.size)
  claim every trains: [Train] {
    if trains.has(train) and end_at_affected_stops(old times, blockages.incidents, trains) {
      end_at_affected_stops(times, blockages.incidents, trains)
    }
  }

  (first_leg, _) = blockages.first_catch(train) else return
  first_legs = blockages.first_caught_legs(train)
  for at in first_leg..train.legs.size {
    invariant every _, spans in times { spans.size == blockages.incidents.size }
    invariant has_grown(times, old times) and cover(times, blockages.incidents, train, at)
    invariant every trains: [Train] {
      if trains.has(train) and end_at_affected_stops(old times, blockages.incidents, trains) {
        end_at_affected_stops(times, blockages.incidents, trains)
      }
    }

    leg = train.legs[at]
    if leg.stops { add_stop(edit times, leg, at, first_legs) }
  }
}

// Adds the stop at the end of this leg, for each incident that has caught its train by then.
fn add_stop(edit times: StationTimes, leg: Leg, at: Size, first_legs: [Size]) {
  proved require every _, spans in times { spans.size == first_legs.size }
  claim every _, spans in times { spans.size == first_legs.size }
  claim every station: Text {
    every incident: Size {
      span_of(times, station, incident)
        == if station == leg.to and incident < first_legs.size and first_legs[incident] <= at {
          some(stretched(span_of(old times, station, incident), leg.arrives))
        } else {
          span_of(old times, station, incident)
        }
    }
  }

  edit spans = times.get_or_insert_by(leg.to, () => List.filled(first_legs.size, none))
  for incident in 0..first_legs.size {
    invariant spans.size == first_legs.size
    invariant every n in 0..spans.size {
      spans[n]
        == if n < incident and first_legs[n] <= at {
          some(stretched(span_of(old times, leg.to, n), leg.arrives))
        } else {
          span_of(old times, leg.to, n)
        }
    }

    if first_legs[incident] <= at { spans[incident] = stretched(spans[incident], leg.arrives) }
  }
}

fn stretched(span: Span?, time: Moment) -> Span {
  Span { first, last } = span else return Span { first: time, last: time }
  Span { first: min(first, time), last: max(last, time) }
}
