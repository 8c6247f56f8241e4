// When each incident affects each station.
import ./blockages { Blockages }
import ./incident { Incident }
import ./timetable { Train }

// The times of the earliest and the latest stop that an incident affects at a station.
pub data Span { first: Moment, last: Moment }

// Each affected station has a list, with an item for each incident.
pub type StationTimes = Map<Text, List<Span?>>

// The incident affects a stop that one of these trains makes at that station and time.
spec fn affects_at(incident: Incident, trains: [Train], station: Str, time: Moment) -> Bool {
  any train in trains {
    any at, leg in train.legs {
      leg.to == station and leg.arrives == time and incident.affects_stop(train, at)
    }
  }
}

// The moment is in the incident's time at the station, which runs from the earliest stop that it
// affects there to the latest. That has no end if one of its blockages has none.
pub spec fn includes(incident: Incident, trains: [Train], station: Str, moment: Moment) -> Bool {
  (any time: Moment {
    affects_at(incident, trains, station, time) and time <= moment
  })
    and (incident.is_endless() or any time: Moment {
      affects_at(incident, trains, station, time) and moment <= time
    })
}

pub fn find(blockages: Blockages, trains: [Train]) -> StationTimes {
  var times = StationTimes()
  for train in trains {
    (first_leg, _) = blockages.first_catch(train) else continue
    first_legs = blockages.first_caught_legs(train)
    for at in first_leg..train.legs.size {
      leg = train.legs[at]
      if not leg.stops { continue }
      edit spans = times.get_or_insert_by(leg.to, () => List.filled(first_legs.size, none))
      for incident, edit span in spans {
        if first_legs[incident] <= at { span = stretched(span, leg.arrives) }
      }
    }
  }

  times
}

fn stretched(span: Span?, time: Moment) -> Span {
  Span { first, last } = span else return Span { first: time, last: time }
  Span { first: min(first, time), last: max(last, time) }
}
