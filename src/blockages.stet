// The open incidents, arranged so that a lookup stays quick however many there are.
import server/store
import ./incident { Incident }
import ./timeline { Blocker, Timeline }
import ./timetable { Train }

// `incidents` is oldest first, and `timelines` has their blockages by section.
pub type Blockages {
  pub readonly incidents: List<Incident>,
  pub readonly timelines: Map<Text, Timeline>,
}
  claim every section, timeline in @timelines {
    every blocker in timeline.blockers {
      blocker.incident < @incidents.size
        and @incidents[blocker.incident].blocks.get(section) == blocker.period
    }
  }

  claim every at, incident in @incidents {
    every section, period in incident.blocks {
      @timelines.get(section) is some(timeline)
        and timeline.blockers.has(Blocker { incident: at, period })
    }
  }

// Each of these is a blockage that its incident has on that section.
spec fn belong_to_incidents(blockers: [Blocker], section: Str, incidents: [Incident]) -> Bool {
  every blocker in blockers {
    blocker.incident < incidents.size
      and incidents[blocker.incident].blocks.get(section) == blocker.period
  }
}

// Only the incidents are saved. The largest change is close to the most that the store can write at
// once, and an index of 100,000 different periods would add megabytes to it.
pub data SavedBlockages { incidents: List<Incident> = [] }
pub SavedBlockages is store.Row { removed = ["first_blockers"] }

pub Blockages is StandIn {
  fn stand_in(self) -> SavedBlockages { SavedBlockages { incidents: @incidents } }
  fn from_stand_in(take saved: SavedBlockages) -> Blockages? { Blockages(saved.incidents) }
}

pub fn Blockages.new(take incidents: List<Incident>) -> Blockages {
  claim identical(result.incidents, old incidents)

  var by_section = Map<Text, List<Blocker>>()
  for at, incident in incidents {
    invariant every code, blockers in by_section { belong_to_incidents(blockers, code, incidents) }

    for section, period in incident.blocks {
      invariant every code, blockers in by_section {
        belong_to_incidents(blockers, code, incidents)
      }

      by_section.get_or_insert(section, []).push(Blocker { incident: at, period })
    }
  }

  prove every at, incident in incidents {
    every section, period in incident.blocks {
      by_section.get(section) is some(blockers) and blockers.has(Blocker { incident: at, period })
    }
  }

  var timelines = Map<Text, Timeline>()
  for section, blockers in by_section {
    invariant every code, listed in by_section {
      _rest.has(code) or (timelines.get(code) is some(timeline) and timeline.blockers == listed)
    }

    timelines[section] = Timeline(blockers)
  }

  Blockages { incidents, timelines }
}

// Returns the position of an incident that catches that leg of the train, if any does.
pub fn Blockages.catcher(self, train: Train, leg: Size) -> Size? {
  claim match result {
    some(at) => at < @incidents.size and @incidents[at].catches(train, leg)
    none => every incident in @incidents { not incident.catches(train, leg) }
  }

  timeline = try @timelines.get(train.legs[leg].section)
  timeline.catcher(train.enters(leg), train.legs[leg].arrives)?.incident
}

// Returns the positions of the train's first leg that's caught, and of an incident that catches it.
pub fn Blockages.first_catch(self, train: Train) -> (Size, Size)? {
  claim if result is some((leg, at)) {
    leg < train.legs.size and at < @incidents.size and @incidents[at].catches(train, leg)
  }

  claim every leg in 0..(result?.0 else train.legs.size) {
    every incident in @incidents { not incident.catches(train, leg) }
  }

  for leg in 0..train.legs.size {
    if @catcher(train, leg) is some(catcher) { return (leg, catcher) }
  }

  none
}

// For each incident, returns the position of the train's first leg that it catches, or else the
// number of legs.
pub fn Blockages.first_caught_legs(self, train: Train) -> List<Size> {
  claim result.size == @incidents.size
  claim every at, first in result {
    (first == train.legs.size or @incidents[at].catches(train, first))
      and every leg in 0..first { not @incidents[at].catches(train, leg) }
  }

  var first_legs: List<Size> = List.filled(@incidents.size, train.legs.size)
  for at, leg in reverse train.legs {
    invariant every n, first in first_legs {
      (first == train.legs.size or @incidents[n].catches(train, first))
        and every before in at..first { not @incidents[n].catches(train, before) }
    }

    timeline = @timelines.get(leg.section) else continue
    enters = train.enters(at)
    for position, blocker in timeline.blockers {
      invariant every n, first in first_legs {
        (first == train.legs.size or @incidents[n].catches(train, first))
          and every before in at + 1..first { not @incidents[n].catches(train, before) }
      }

      invariant every done in timeline.blockers[..position] {
        if done.period.catches(enters, leg.arrives) { first_legs.get(done.incident) == at }
      }

      if blocker.period.catches(enters, leg.arrives) { first_legs[blocker.incident] = at }
    }
  }

  first_legs
}

// Returns the position of an incident that affects the train at the station, if any does.
pub fn Blockages.cause(self, train: Train, station: Str) -> Size? {
  claim match result {
    some(at) => at < @incidents.size and @incidents[at].affects(train, station)
    none => every incident in @incidents { not incident.affects(train, station) }
  }

  last_stop = try train.legs.find_last_where(leg => leg.stops and leg.to == station)
  (first_leg, catcher) = try @first_catch(train)
  if first_leg <= last_stop { catcher } else { none }
}
