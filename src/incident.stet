// One incident, and what it affects.
import server/store
import ./network { Editor, Name, Section }
import ./timetable { Leg, Train }

// `blocks` has each blocked section's code, and when its blockage began.
pub data Incident { id: Text, title: Name, editor: Editor, blocks: Map<Text, Moment> }

// Every section that it blocks is one of these.
pub spec fn Incident.lies_on(self, sections: store.Table<Text, Section>) -> Bool {
  every code, _ in @blocks { sections.row(code) is not none }
}

// The train isn't due to have left the section before it was blocked.
pub spec fn Incident.catches(self, leg: Leg) -> Bool {
  @blocks.get(leg.section) is some(since) and not (leg.arrives < since)
}

// The train stops at the station after a leg that this incident catches.
pub spec fn Incident.affects(self, train: Train, station: Str) -> Bool {
  any caught in 0..train.legs.size {
    @catches(train.legs[caught]) and any later in caught..train.legs.size {
      train.legs[later].stops and train.legs[later].to == station
    }
  }
}

// It blocks the section from that time, if not from before.
pub spec fn Incident.blocks_by(self, section: Str, time: Moment) -> Bool {
  @blocks.get(section) is some(since) and since <= time
}

// It blocks all that the other does, and no later.
pub spec fn Incident.covers(self, other: Incident) -> Bool {
  every section, since in other.blocks { @blocks_by(section, since) }
}

pub fn Incident.holds_up(self, leg: Leg) -> Bool {
  claim result == @catches(leg)

  since = @blocks.get(leg.section) else return false
  since <= leg.arrives
}

// Lists the stations where this incident affects the train, in the order of its route.
pub fn Incident.affected_stations(self, train: Train) -> Set<Text> {
  claim every station: Text { result.has(station) == @affects(train, station) }

  caught = train.legs.find_where(leg => @holds_up(leg)) else return Set()
  train.stations_from(caught)
}
