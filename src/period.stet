// When a section is blocked.
import server/store

// It includes `since`, and not `until`. Without `until`, it has no end.
pub data Period { since: Moment, until: Moment? } where until is not some(end) or since < end

// Before blockages could end, only the start was saved.
pub Period is store.Row {
  version = 2
  fn upgrade(take old: Moment) -> Period { Period { since: old, until: none } }
}

pub fn Period.ends_after(self, time: Moment) -> Bool { @until is not some(end) or time < end }

pub spec fn Period.includes(self, moment: Moment) -> Bool {
  @since <= moment and (@until is not some(end) or moment < end)
}

// A train that's due on the section between those times runs into the blockage.
pub fn Period.catches(self, enters: Moment, leaves: Moment) -> Bool {
  @since <= leaves and @ends_after(enters)
}

pub fn Period.overlaps(self, other: Period) -> Bool {
  claim result == any moment: Moment { @includes(moment) and other.includes(moment) }

  // If they share a moment, they share the later start.
  spec start = max(@since, other.since)
  prove (@includes(start) and other.includes(start))
    == (@ends_after(other.since) and other.ends_after(@since))
  @ends_after(other.since) and other.ends_after(@since)
}

// It starts no later than the other, and ends no earlier.
pub fn Period.covers(self, other: Period) -> Bool {
  @since <= other.since and (@until is not some(end) or not other.ends_after(end))
}

// One ends before the other starts. Periods that only touch leave no gap.
pub fn Period.leaves_gap_with(self, other: Period) -> Bool {
  (@until is some(end) and end < other.since) or (other.until is some(end) and end < @since)
}

// The shortest period that covers both.
pub fn Period.joined_with(self, other: Period) -> Period {
  claim result.covers(self) and result.covers(other)
  claim every wider: Period {
    if wider.covers(self) and wider.covers(other) { wider.covers(result) }
  }

  until = if (@until, other.until) is (some(a), some(b)) { some(max(a, b)) } else { none }
  Period { since: min(@since, other.since), until }
}
