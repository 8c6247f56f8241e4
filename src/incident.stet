// One incident, and what it affects.
import server/store
import ./network { Editor, Name, Section }
import ./period { Period }
import ./timetable { Train }

// `blocks` has each blocked section's code, and its blockage's period.
pub data Incident { id: Text, title: Name, editor: Editor, blocks: Map<Text, Period> }

// Every section that it blocks is one of these.
pub spec fn Incident.lies_on(self, sections: store.Table<Text, Section>) -> Bool {
  every code, _ in @blocks { sections.row(code) is not none }
}

// On that leg, the train is due to leave a blocked section at or after the blockage's start, and to
// enter it before any end.
pub spec fn Incident.catches(self, train: Train, at: Size) -> Bool {
  at < train.legs.size
    and @blocks.get(train.legs[at].section) is some(period)
    and not (train.legs[at].arrives < period.since)
    and not (period.until is some(end) and end <= train.enters(at))
}

pub spec fn Incident.catches_any_leg(self, train: Train) -> Bool {
  any at in 0..train.legs.size { @catches(train, at) }
}

// The train stops at the station after a leg that this incident catches.
pub spec fn Incident.affects(self, train: Train, station: Str) -> Bool {
  any caught in 0..train.legs.size {
    @catches(train, caught) and any later in caught..train.legs.size {
      train.legs[later].stops and train.legs[later].to == station
    }
  }
}

// The train stops at the end of that leg, and this incident catches it there or before.
pub spec fn Incident.affects_stop(self, train: Train, at: Size) -> Bool {
  train.legs.get(at)?.stops == true and any caught in 0..=at { @catches(train, caught) }
}

// At some moment of one of its blockages, the train is timetabled on that section. Loading refuses
// a leg that goes back in time, but the proofs don't know that, so here it's just at its arrival.
pub spec fn Incident.is_in_the_way_of(self, train: Train) -> Bool {
  any at, leg in train.legs {
    @blocks.get(leg.section) is some(period) and any moment: Moment {
      period.includes(moment) and min(train.enters(at), leg.arrives) <= moment <= leg.arrives
    }
  }
}

pub proof fn Incident.affects_only_trains_in_its_way(self, train: Train, station: Str) {
  claim if @affects(train, station) { @is_in_the_way_of(train) }

  // They meet when the train enters or the blockage starts, whichever is later.
  prove every at, leg in train.legs {
    if @catches(train, at) and @blocks.get(leg.section) is some(period) {
      period.includes(max(period.since, min(train.enters(at), leg.arrives)))
    }
  }
}

pub spec fn Incident.blocks_at(self, section: Str, moment: Moment) -> Bool {
  @blocks.get(section) is some(period) and period.includes(moment)
}

// It blocks the section for all of that period, if not for longer.
pub spec fn Incident.blocks_during(self, section: Str, period: Period) -> Bool {
  @blocks.get(section) is some(blocked) and blocked.covers(period)
}

// It blocks all that the other does, from no later and until no earlier.
pub spec fn Incident.covers(self, other: Incident) -> Bool {
  every section, period in other.blocks { @blocks_during(section, period) }
}

pub fn Incident.is_endless(self) -> Bool { @blocks.any((_, period) => period.until is none) }

fn Incident.holds_up(self, train: Train, at: Size) -> Bool {
  claim result == @catches(train, at)

  leg = train.legs[at]
  period = @blocks.get(leg.section) else return false
  period.catches(train.enters(at), leg.arrives)
}

// Lists the stations where this incident affects the train, in the order of its route.
pub fn Incident.affected_stations(self, train: Train) -> Set<Text> {
  claim every station: Text { result.has(station) == @affects(train, station) }

  for at in 0..train.legs.size {
    if @holds_up(train, at) { return train.stations_from(at) }
  }

  Set()
}
