// All the blockages of one section.
import ./period { Period }

// `incident` is a position in the list of open incidents.
pub data Blocker { incident: Size, period: Period }

// `widest` has just enough of the blockers to cover them all, in an order that a binary search can
// use. If none has an end, that's the one that starts first.
pub type Timeline { pub readonly blockers: List<Blocker>, widest: List<Blocker> }
  claim every wide in @widest { @blockers.has(wide) }
  claim every blocker in @blockers {
    any wide in @widest { wide.period.covers(blocker.period) }
  }
  claim start_and_end_in_order(@widest)

spec fn start_and_end_in_order(blockers: [Blocker]) -> Bool {
  every at, later in blockers {
    every before in 0..at {
      blockers[before].period.since <= later.period.since
        and blockers[before].period.until is some(end)
        and later.period.ends_after(end)
    }
  }
}

pub fn Timeline.new(blockers: [Blocker]) -> Timeline {
  claim result.blockers == blockers

  by_start = blockers.sorted_by(blocker => blocker.period.since)
  var widest = List<Blocker>()
  for done, blocker in by_start {
    invariant every wide in widest {
      every at, next in by_start { at < done or wide.period.since <= next.period.since }
    }

    if widest.last() is not some(last) or not last.period.covers(blocker.period) {
      widest.push(blocker)
    }
  }

  Timeline { blockers, widest }
}

// Returns a blocker that catches a train which is due on the section then, if any does.
pub fn Timeline.catcher(self, enters: Moment, leaves: Moment) -> Blocker? {
  claim match result {
    some(found) => @blockers.has(found) and found.period.catches(enters, leaves)
    none => every blocker in @blockers { not blocker.period.catches(enters, leaves) }
  }

  // Of those that start in time, the last one ends last.
  started = @widest.partition_point(wide => wide.period.since <= leaves)
  last = try @widest.get(started - 1)
  if last.period.ends_after(enters) { last } else { none }
}
