// The stored data, and the rules that every change to it has to pass.
part valid_state

import server/saved_state { Tx }
import server/store
import ./access
import ./announcement { Announcement, AnnouncementIndexes, Lapse, LapseIndexes, StopId }
import ./authority { Authority, Control }
import ./board { Board }
import ./incident { Incident }
import ./network { Editor, Section, Station }
import ./overlaps
import ./tags { Document }
import ./timetable { Train, TrainId }

pub type State {
  pub stations: store.Table<Text, Station> = store.Table(),
  pub sections: store.Table<Text, Section> = store.Table(),
  pub trains: store.Table<TrainId, Train> = store.Table(),

  // The tag that each document got when it last changed, by its key.
  revisions: store.Table<Text, Text> = store.Table(),

  // This has one row. As a plain field, every announcement's change would have to compare it whole.
  boards: store.Table<Text, Frozen<Board>> = store.Table(),

  pub announcements: store.Table<StopId, Announcement, store.InMemory, AnnouncementIndexes> =
    store.Table(),
  pub lapses: store.Table<Text, Lapse, store.OnDisk, LapseIndexes> = store.Table(),
}

pub State is store.Tables

pub const database = saved_state.Database<State>.new()

// One that's never been loaded, or not since tags were first saved, has its key as its tag.
pub fn State.tag(self, document: Document) -> Text {
  @revisions.get(document.key()) else document.key()
}

const board_key = "current"

pub fn State.board(self) -> Frozen<Board> { @boards.get(board_key) else Frozen.of(Board([], [])) }

// Returns a copy of the open incidents, oldest first.
pub fn State.incidents(self) -> List<Incident> { @board().blockages.incidents }

pub fn State.find_incident(self, id: Str) -> Size? {
  @board().blockages.incidents.find_where(incident => incident.id == id)
}

pub fn State.add_incident(edit self, incident: Incident) {
  claim identical(@open_incidents(), (old self).open_incidents() + [incident])
  claim @hands_nothing_back(old self)
  claim if (old self).is_valid() { @splits_nothing(old self) }

  @set_incidents(@incidents() + [incident])
}

// Replaces the incident at that position. If it then blocks nothing, it's over.
pub fn State.replace_incident(edit self, at: Size, revised: Incident) {
  spec was = (old self).open_incidents()

  // Every other incident stays as it was, and in its order.
  claim at < was.size
    and identical(
      @open_incidents(),
      if revised.blocks.is_empty() { was.without(at) } else { was.with_item_at(at, revised) },
    )

  // No stop that another incident affects goes back to its local editor.
  claim every stop: StopId {
    every other, incident in was {
      if other != at and (old self).is_affected(stop, incident) {
        if @authority(stop) returns found { found?.incident is not none }
      }
    }
  }

  // Nor does any other, if this one blocks all that it did.
  claim if revised.covers(was[at]) { @hands_nothing_back(old self) }
  claim if (old self).is_valid() and revised.covers(was[at]) and not revised.blocks.is_empty() {
    @splits_nothing(old self)
  }

  var incidents = @incidents()
  if revised.blocks.is_empty() { _ = incidents.remove(at) } else { incidents[at] = revised }
  @set_incidents(incidents)
}

// Saves these as the open incidents, and works out which are combined.
fn State.set_incidents(edit self, incidents: [Incident]) {
  claim identical(@open_incidents(), incidents) and @board_is_current()
  spec has_only_grown = (old self).board_is_current()
    and overlaps.have_only_grown(incidents, (old self).open_incidents())
  claim if has_only_grown { @splits_nothing(old self) }

  @boards.put(board_key, Frozen.of(Board(incidents, @trains.all().values())))
  proof if has_only_grown
      and (old self).boards.row(board_key) is some(was)
      and @boards.row(board_key) is some(now) {
    board.growing_splits_nothing(now, was, @loaded_trains())
  }
}

// Call this after changing the trains, since they decide which incidents overlap.
pub fn State.recombine_incidents(edit self) {
  claim identical(@open_incidents(), (old self).open_incidents()) and @board_is_current()

  @set_incidents(@incidents())
}

// Another day has a train with that number and departure. Only neighbouring service days overlap.
// Old data may have a train that's off its service day, which mustn't obstruct the right day.
pub fn State.is_under_another_day(self, id: TrainId, departs: Moment) -> Bool {
  (date, number) = id
  [-1, 1].any(days => {
    other = date.plus_days(days) else return false
    @trains.read((other, number), twin => twin.departs == departs and twin.departs_on(other))
      == true
  })
}

// Returns none if no loaded train makes that stop.
pub fn State.authority(self, stop: StopId) -> Authority? {
  // Every stop has an editor.
  claim (result is not none) == (@train_at(stop) is some(train) and train.stops_at(stop.2))

  // Whatever else has been cleared, each incident that affects the stop leads to that one editor.
  claim if @is_valid() {
    every at, incident in @open_incidents() {
      if @is_affected(stop, incident) { result is some(found) and @speaks_for(found, at) }
    }
  }

  // Otherwise it's the station's local editor.
  claim if result is some(found)
      and every incident in @open_incidents() { not @is_affected(stop, incident) } {
    found.incident is none and @stations.row(stop.2)?.local_editor == found.editor
  }

  // However "affects" is defined, nothing is granted over a train that avoids the track while it's
  // blocked.
  claim if result is some(found) and found.incident is not none {
    @train_at(stop) is some(train) and any at, incident in @open_incidents() {
      @speaks_for(found, at) and incident.is_in_the_way_of(train)
    }
  }

  (date, number, station) = stop
  try @trains.read((date, number), train => {
    if not train.stops_at(station) { return none }

    // The next line can't panic on a saved State.
    prove if @is_valid() { @stations.row(station) is not none }
    found = @stations.get(station) else panic("a loaded train only stops at loaded stations")
    board = @board()
    proof if @is_valid() and @boards.row(board_key) is not none {
      authority.one_editor_speaks_for_all(
        board,
        @loaded_trains(),
        train,
        station,
        found.local_editor,
      )
    }

    some(authority.decide(board, train, station, found.local_editor))
  })
}

pub fn State.count_in_force(self, kind: Control) -> Int {
  @announcements.count_by(it => it.control, kind.name)
}

// A new announcement of this kind has to make room first, if `ahead` others are added before it.
pub fn State.is_crowded(self, kind: Control, ahead: Int) -> Bool {
  @count_in_force(kind) + ahead >= 10_000
}

// The stop's announcement may expire to make room.
pub fn State.is_long_past(self, stop: StopId, now: Moment) -> Bool {
  @trains.read((stop.0, stop.1), train => train.is_long_gone(now)) == true
}

// Everyone who is responsible for something, with repeats.
pub fn State.editors(self) -> List<Editor> {
  @stations.all().map(row => row.read(station => copy station.local_editor))
    + @board().blockages.incidents.map(incident => incident.editor)
}

pub State is saved_state.Stored {
  keeps_members = true

  // A tag never comes back, so even a change that was later reverted makes a copy stale.
  fn add_to_change(before: State, edit after: State, edit tx: Tx) {
    for document in changed_documents(before, after) {
      after.revisions.put(document.key(), tx.new_id())
    }
  }

  fn rules(before: State, after: State, edit tx: Tx) {
    // A new table won't compile until it's listed here.
    State { stations, sections, trains, revisions: _, boards, announcements, lapses } = after

    // The plan is all that decides who is responsible for a stop.
    same_plan = stations.all_changes(before.stations, (_, _, _) => false)
      and sections.all_changes(before.sections, (_, _, _) => false)
      and trains.all_changes(before.trains, (_, _, _) => false)
      and boards.all_changes(before.boards, (_, _, _) => false)
    tx.guard_rule("only controllers change the plan", same_plan or access.is_controller(tx))

    // This isn't part of `is_valid`, since days that were saved before this rule may break it.
    on_their_days = trains.all_changes(
      before.trains,
      (id, _, now) => now is not some(train) or train.departs_on(id.0),
    )
    kept_service_days = tx.keeps_rule("a train departs on its service day", on_their_days)
    proved require kept_service_days

    // Doubles that were saved before this rule stay too.
    adds_no_double = trains.all_changes(
      before.trains,
      (id, _, now) => now is not some(train) or not after.is_under_another_day(id, train.departs),
    )
    tx.guard_rule("a train is loaded under one day", adds_no_double)

    // An editor can't appoint anyone, and package.stet lets them remove nobody but themselves. So
    // their changes skip the search, as long as they're still a member.
    can_skip_search = not access.is_controller(tx) and tx.members.get(tx.user_id) is not none
    all_on_staff =
      can_skip_search or after.editors().all(editor => tx.members.get(editor.id) is not none)
    tx.guard_rule("every editor is a member of staff", all_on_staff)

    expired = expired_by_change(before, after, tx.now)
    by_its_editor = announcements.all_changes(before.announcements, (stop, was, now) => {
      responsible = after.authority(stop)
      has_lapsed = now is none and was is some(gone) and not gone.is_in_force(responsible)
      has_lapsed or expired.has(stop) or responsible?.editor.id == tx.user_id
    })

    tx.guard_rule("only its editor changes an announcement", by_its_editor)

    all_in_force = if same_plan {
      announcements.all_changes(
        before.announcements,
        (stop, _, now) => now is not some(new) or new.is_in_force(after.authority(stop)),
      )
    } else {
      after.without_authority_in(after).is_empty()
    }

    tx.guard_rule("every announcement has its authority", all_in_force)

    only_adds_lapses = lapses.all_old_rows(before.lapses, _ => false)
    kept_old_lapses = tx.keeps_rule("a lapse is kept for good", only_adds_lapses)
    proved require kept_old_lapses

    all_true = lapses.all_changes(before.lapses, (_, _, now) => {
      now is not some(lapse) or is_true_of_change(lapse, before, after, expired, tx.now)
    })

    tx.guard_rule("a lapse says what happened", all_true)

    var listed = List<StopId>()
    _ = lapses.all_changes(before.lapses, (_, _, now) => {
      if now is some(lapse) { listed.push(lapse.stop) }
      true
    })

    lapsed = if same_plan { expired } else { before.without_authority_in(after).union(expired) }
    tx.guard_rule(
      "each lapse is listed once",
      listed.size == lapsed.size and Set.of(listed) == lapsed,
    )

    if not tx.skips_proof {
      proved require if before.is_valid() { after.is_valid() }
      proved require differ_in_at_most_one(before.open_incidents(), after.open_incidents())
    }
  }
}

fn changed_documents(before: State, after: State) -> Set<Document> {
  var changed = Set<Document>()
  same_network = after.stations.all_changes(before.stations, (_, _, _) => false)
    and after.sections.all_changes(before.sections, (_, _, _) => false)
  if not same_network { changed.add(:network) }
  _ = after.trains.all_changes(before.trains, ((date, _), _, _) => {
    changed.add(:day(date))
    true
  })

  changed
}

// One incident at most has been opened, revised or cleared. The rest are as they were, in order.
spec fn differ_in_at_most_one(was: [Incident], now: [Incident]) -> Bool {
  identical(now, was)
    or (now.size == was.size + 1 and identical(now[..was.size], was))
    or any at in 0..was.size {
      identical(now, was.without(at))
        or (now.get(at) is some(revised)
          and revised.id == was[at].id
          and identical(now, was.with_item_at(at, revised)))
    }
}

// The stops whose announcements the change has removed to make room. It can only do that by adding
// one of a kind that was crowded, counting the others that it adds, and only to those of that kind
// whose trains are long gone.
fn expired_by_change(before: State, after: State, time: Moment) -> Set<StopId> {
  var added = Map<Control, Int>(), removed = Map<StopId, Control>()
  _ = after.announcements.all_changes(before.announcements, (stop, was, now) => {
    if was is none and now is some(new) { added.increment(new.written_under.control()) }
    if was is some(gone) and now is none { removed[stop] = gone.written_under.control() }
    true
  })

  removed.retain((stop, kind) => {
    added.get(kind) is some(count)
      and before.is_crowded(kind, count - 1)
      and before.is_long_past(stop, time)
  })

  Set.of(removed.keys())
}

// The lapse has the announcement that was there, and says why it ended, when, and who took over.
fn is_true_of_change(
  lapse: Lapse,
  before: State,
  after: State,
  expired: Set<StopId>,
  now: Moment,
) -> Bool {
  has_true_cause = if expired.has(lapse.stop) {
    lapse.reason is :expired and lapse.passed_to is none
  } else {
    successor = after.authority(lapse.stop)
    lapse.announcement.reason_to_lapse(successor) == lapse.reason
      and lapse.passed_to == successor?.editor
  }

  before.announcements.get(lapse.stop) == lapse.announcement
    and has_true_cause
    and lapse.lapsed_at == now
}

// The stops of this State's announcements that aren't in force under another's plan.
fn State.without_authority_in(self, plan: State) -> Set<StopId> {
  var stops = Set<StopId>()
  for row in @announcements.all() {
    if not row.read(found => found.is_in_force(plan.authority(row.key()))) { stops.add(row.key()) }
  }

  stops
}
