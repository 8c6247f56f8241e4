// The open incidents, and which of them are combined. A Board is worked out afresh whenever the
// incidents or the trains change, so merging and splitting are the same step.
import server/store
import ./blockages { Blockages }
import ./groups
import ./incident { Incident }
import ./overlaps { combines_overlaps }
import ./timetable { Train }

// For each incident, `leads` has the position of the one whose editor speaks for it.
pub type Board { pub readonly blockages: Blockages, pub readonly leads: List<Size> }
  claim @leads.size == @blockages.incidents.size

  // A lead is the oldest of the incidents that it leads.
  claim every at, lead in @leads { lead <= at and @leads[lead] == lead }

pub Board is store.Row

// Its incidents are combined just as these trains require.
pub spec fn Board.is_for(self, trains: [Train]) -> Bool {
  opaque
  combines_overlaps(@leads, @blockages.incidents, trains) and @combines_no_others(trains)
}

// An incident is only led by another if a chain of overlaps forces that.
spec fn Board.combines_no_others(self, trains: [Train]) -> Bool {
  every labels: [Size] {
    if combines_overlaps(labels, @blockages.incidents, trains) {
      every at, lead in @leads { labels.get(at) == labels.get(lead) }
    }
  }
}

// `incidents` is oldest first.
pub fn Board.new(incidents: [Incident], trains: [Train]) -> Board {
  claim identical(result.blockages.incidents[..], incidents)
  claim result.is_for(trains)

  blockages = Blockages(copy incidents)
  leads = groups.leads(overlaps.find_links(blockages, trains))
  Board { blockages, leads }
}

// Each incident of the earlier board is still combined with the one that led it.
pub spec fn Board.splits_nothing(self, before: Board) -> Bool {
  every at, lead in before.leads { at < @leads.size and @leads.get(at) == @leads.get(lead) }
}

pub proof fn growing_splits_nothing(now: Board, was: Board, trains: [Train]) {
  require now.is_for(trains), was.is_for(trains)
  require overlaps.have_only_grown(now.blockages.incidents, was.blockages.incidents)

  claim now.splits_nothing(was)

  overlaps.growing_ends_no_overlap(now.blockages.incidents, was.blockages.incidents, trains)
  prove combines_overlaps(now.leads, was.blockages.incidents, trains)
}
