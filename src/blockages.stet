// The open incidents, arranged so that a lookup costs the same however many there are.
import server/store
import ./incident { Incident }
import ./timetable { Leg, Train }

// `incidents` is oldest first. For each blocked section, `first_blockers` has the position of the
// incident whose blockage there began first, which catches every leg that the others do.
pub type Blockages {
  pub readonly incidents: List<Incident> = [],
  first_blockers: Map<Text, Size> = Map(),
}
  claim every _, blocker in @first_blockers { blocker < @incidents.size }
  claim every incident in @incidents {
    every section, since in incident.blocks {
      is_covered(@incidents, @first_blockers, section, since)
    }
  }

// Only the incidents are saved. The largest change is close to the most that the store can write at
// once, and an index of 100,000 different periods would add megabytes to it.
pub data SavedBlockages { incidents: List<Incident> = [] }
pub SavedBlockages is store.Row { removed = ["first_blockers"] }

pub Blockages is StandIn {
  fn stand_in(self) -> SavedBlockages { SavedBlockages { incidents: @incidents } }
  fn from_stand_in(take saved: SavedBlockages) -> Blockages? { Blockages(saved.incidents) }
}

// The section has a first blocker, whose blockage began no later than `since`.
fn is_covered(
  incidents: [Incident],
  first_blockers: Map<Text, Size>,
  section: Str,
  since: Moment,
) -> Bool {
  first_blockers.get(section) is some(blocker)
    and incidents.get(blocker) is some(incident)
    and incident.blocks.get(section) is some(first)
    and first <= since
}

pub fn Blockages.new(take incidents: List<Incident>) -> Blockages {
  claim identical(result.incidents, old incidents)

  var first_blockers = Map<Text, Size>()
  for at, incident in incidents {
    for section, since in incident.blocks {
      if not is_covered(incidents, first_blockers, section, since) { first_blockers[section] = at }
    }
  }

  Blockages { incidents, first_blockers }
}

// Returns the position of an incident that catches the leg, if any does.
pub fn Blockages.catcher(self, leg: Leg) -> Size? {
  claim match result {
    some(at) => at < @incidents.size and @incidents[at].catches(leg)
    none => every incident in @incidents { not incident.catches(leg) }
  }

  blocker = try @first_blockers.get(leg.section)
  if @incidents[blocker].holds_up(leg) { blocker } else { none }
}

// Returns the positions of the train's first leg that's caught, and of an incident that catches it.
pub fn Blockages.first_catch(self, train: Train) -> (Size, Size)? {
  claim if result is some((leg, at)) {
    leg < train.legs.size and at < @incidents.size and @incidents[at].catches(train.legs[leg])
  }

  claim every leg in 0..(result?.0 else train.legs.size) {
    every incident in @incidents { not incident.catches(train.legs[leg]) }
  }

  for at, leg in train.legs {
    if @catcher(leg) is some(catcher) { return (at, catcher) }
  }

  none
}

// Returns the position of an incident that affects the train at the station, if any does.
pub fn Blockages.cause(self, train: Train, station: Str) -> Size? {
  claim match result {
    some(at) => at < @incidents.size and @incidents[at].affects(train, station)
    none => every incident in @incidents { not incident.affects(train, station) }
  }

  last_stop = try train.legs.find_last_where(leg => leg.stops and leg.to == station)
  (first_leg, catcher) = try @first_catch(train)
  if first_leg <= last_stop { catcher } else { none }
}
