// What the store does at the end of every change: it renews tags, and then checks the rules.
part of state

pub State is saved_state.Stored {
  keeps_members = true

  // A tag never comes back, so even a change that was later reverted makes a copy stale.
  fn add_to_change(before: State, edit after: State, edit tx: Tx) {
    for document in changed_documents(before, after) {
      after.revisions.put(document.key(), tx.new_id())
    }
  }

  fn rules(before: State, after: State, edit tx: Tx) {
    // A new table won't compile until it's listed here, so decide which rules cover it.
    State {
      stations: _,
      sections: _,
      trains: _,
      revisions: _,
      boards: _,
      announcements: _,
      lapses: _,
    } = after

    change = Change(before, after, tx.now)
    tx.guard_rule("only controllers change the plan", change.keeps_plan or access.is_controller(tx))

    kept_service_days =
      tx.keeps_rule("a train departs on its service day", change.keeps_service_days())
    proved require kept_service_days

    tx.guard_rule("a train is loaded under one day", change.adds_no_double())
    tx.guard_rule("every editor is a member of staff", change.keeps_editors_on_staff(tx))
    tx.guard_rule("only its editor changes an announcement", change.edits_only_stops_of(tx.user_id))
    tx.guard_rule("every announcement has its authority", change.leaves_all_in_force())

    kept_old_lapses = tx.keeps_rule("a lapse is kept for good", change.keeps_old_lapses())
    proved require kept_old_lapses

    tx.guard_rule("a lapse says what happened", change.lists_only_true_lapses())
    tx.guard_rule("each lapse is listed once", change.lists_each_lapse_once())

    if not tx.skips_proof {
      proved require if before.is_valid() { after.is_valid() }
      proved require differ_in_at_most_one(before.open_incidents(), after.open_incidents())
    }
  }
}

fn changed_documents(before: State, after: State) -> Set<Document> {
  var changed = Set<Document>()
  same_network =
    is_unchanged(after.stations, before.stations) and is_unchanged(after.sections, before.sections)
  if not same_network { changed.add(:network) }
  for_each_change(after.trains, before.trains, ((date, _), _, _) => { changed.add(:day(date)) })
  changed
}

// One change to the State, with the facts about it that several rules need.
type Change {
  before: read State,
  after: read State,
  now: Moment,

  // The plan is all that decides who is responsible for a stop.
  keeps_plan: Bool,

  // The stops whose announcements it has removed to make room.
  expired: Set<StopId>,
}

inline fn Change.new(before: State, after: State, now: Moment) -> Change {
  keeps_plan = is_unchanged(after.stations, before.stations)
    and is_unchanged(after.sections, before.sections)
    and is_unchanged(after.trains, before.trains)
    and is_unchanged(after.boards, before.boards)
  Change { before, after, now, keeps_plan, expired: expired_by_change(before, after, now) }
}

// A change can only make room by adding an announcement of a kind that was crowded, counting the
// others that it adds. And it can only remove those of that kind whose trains are long gone.
fn expired_by_change(before: State, after: State, time: Moment) -> Set<StopId> {
  var added = Map<Control, Int>(), removed = Map<StopId, Control>()
  for_each_change(after.announcements, before.announcements, (stop, was, now) => {
    if was is none and now is some(new) { added.increment(new.written_under.control()) }
    if was is some(gone) and now is none { removed[stop] = gone.written_under.control() }
  })

  removed.retain((stop, kind) => {
    added.get(kind) is some(count)
      and room.is_crowded(before, kind, count - 1)
      and room.is_long_gone(before, stop, time)
  })

  Set.of(removed.keys())
}

// This isn't part of `is_valid`, since days that were saved before this rule may break it.
inline fn Change.keeps_service_days(self) -> Bool {
  @after.trains.all_changes(@before.trains, (id, _, now) => {
    now is not some(train) or train.departs_on(id.0)
  })
}

// Doubles that were saved before this rule stay.
fn Change.adds_no_double(self) -> Bool {
  @after.trains.all_changes(@before.trains, (id, _, now) => {
    now is not some(train) or not @after.is_under_another_day(id, train.departs)
  })
}

fn Change.keeps_editors_on_staff(self, tx: Tx) -> Bool {
  // An editor can't appoint anyone, and package.stet lets them remove nobody but themselves. So
  // their changes skip the search, as long as they're still a member.
  can_skip_search = not access.is_controller(tx) and tx.members.get(tx.user_id) is not none
  can_skip_search or @after.editors().all(editor => tx.members.get(editor.id) is not none)
}

// Apart from announcements that lapse or expire, it only writes and withdraws that user's own.
fn Change.edits_only_stops_of(self, user_id: Str) -> Bool {
  @after.announcements.all_changes(@before.announcements, (stop, was, now) => {
    responsible = @after.authority(stop)
    has_lapsed = now is none and was is some(gone) and not gone.is_in_force(responsible)
    has_lapsed or @expired.has(stop) or responsible?.editor.id == user_id
  })
}

// Under the same plan, only the announcements that it writes could lack their authority.
fn Change.leaves_all_in_force(self) -> Bool {
  if not @keeps_plan { return @after.without_authority_in(@after).is_empty() }
  @after.announcements.all_changes(@before.announcements, (stop, _, now) => {
    now is not some(new) or new.is_in_force(@after.authority(stop))
  })
}

inline fn Change.keeps_old_lapses(self) -> Bool {
  @after.lapses.all_old_rows(@before.lapses, _ => false)
}

fn Change.lists_only_true_lapses(self) -> Bool {
  @after.lapses.all_changes(@before.lapses, (_, _, now) => {
    now is not some(lapse) or @is_described_by(lapse)
  })
}

// The lapse has the announcement that was there, and says why it ended, when, and who took over.
fn Change.is_described_by(self, lapse: Lapse) -> Bool {
  has_true_cause = if @expired.has(lapse.stop) {
    lapse.reason is :expired and lapse.passed_to is none
  } else {
    successor = @after.authority(lapse.stop)
    lapse.announcement.reason_to_lapse(successor) == lapse.reason
      and lapse.passed_to == successor?.editor
  }

  @before.announcements.get(lapse.stop) == lapse.announcement
    and has_true_cause
    and lapse.lapsed_at == @now
}

fn Change.lists_each_lapse_once(self) -> Bool {
  var listed = List<StopId>()
  for_each_change(@after.lapses, @before.lapses, (_, _, now) => {
    if now is some(lapse) { listed.push(lapse.stop) }
  })

  lapsed = if @keeps_plan { @expired } else { @before.without_authority_in(@after).union(@expired) }
  listed.size == lapsed.size and Set.of(listed) == lapsed
}

// The stops of this State's announcements that aren't in force under another's plan.
fn State.without_authority_in(self, plan: State) -> Set<StopId> {
  var stops = Set<StopId>()
  for row in @announcements.all() {
    if not row.read(found => found.is_in_force(plan.authority(row.key()))) { stops.add(row.key()) }
  }

  stops
}

// One incident at most has been opened, revised or cleared. The rest are as they were, in order.
spec fn differ_in_at_most_one(was: [Incident], now: [Incident]) -> Bool {
  identical(now, was)
    or (now.size == was.size + 1 and identical(now[..was.size], was))
    or any at in 0..was.size {
      identical(now, was.without(at))
        or (now.get(at) is some(revised)
          and revised.id == was[at].id
          and identical(now, was.with_item_at(at, revised)))
    }
}
