// The stored data. state_rules.stet has the rules that every change to it has to pass.
part state_rules, valid_state

import server/saved_state { Tx }
import server/store
import ./access
import ./announcement { Announcement, AnnouncementIndexes, Lapse, LapseIndexes, StopId }
import ./authority { Authority, Control }
import ./board { Board }
import ./incident { Incident }
import ./network { Editor, Section, Station }
import ./overlaps
import ./room
import ./tables { for_each_change, is_unchanged }
import ./tags { Document }
import ./timetable { Train, TrainId }

pub type State {
  pub stations: store.Table<Text, Station> = store.Table(),
  pub sections: store.Table<Text, Section> = store.Table(),
  pub trains: store.Table<TrainId, Train> = store.Table(),

  // The tag that each document got when it last changed, by its key.
  revisions: store.Table<Text, Text> = store.Table(),

  // This has one row. As a plain field, every announcement's change would have to compare it whole.
  boards: store.Table<Text, Frozen<Board>> = store.Table(),

  pub announcements: store.Table<StopId, Announcement, store.InMemory, AnnouncementIndexes> =
    store.Table(),
  pub lapses: store.Table<Text, Lapse, store.OnDisk, LapseIndexes> = store.Table(),
}

pub State is store.Tables

pub const database = saved_state.Database<State>.new()

// One that's never been loaded, or not since tags were first saved, has its key as its tag.
pub fn State.tag(self, document: Document) -> Text {
  @revisions.get(document.key()) else document.key()
}

const board_key = "current"

pub fn State.board(self) -> Frozen<Board> { @boards.get(board_key) else Frozen.of(Board([], [])) }

// Returns a copy of the open incidents, oldest first.
pub fn State.incidents(self) -> List<Incident> { @board().blockages.incidents }

pub fn State.find_incident(self, id: Str) -> Size? {
  @board().blockages.incidents.find_where(incident => incident.id == id)
}

pub fn State.add_incident(edit self, incident: Incident) {
  claim identical(@open_incidents(), (old self).open_incidents() + [incident])
  claim @hands_nothing_back(old self)
  claim if (old self).is_valid() { @splits_nothing(old self) }

  @set_incidents(@incidents() + [incident])
}

// Replaces the incident at that position. If it then blocks nothing, it's over.
pub fn State.replace_incident(edit self, at: Size, revised: Incident) {
  spec was = (old self).open_incidents()

  // Every other incident stays as it was, and in its order.
  claim at < was.size
    and identical(
      @open_incidents(),
      if revised.blocks.is_empty() { was.without(at) } else { was.with_item_at(at, revised) },
    )

  // No stop that another incident affects goes back to its local editor.
  claim every stop: StopId {
    every other, incident in was {
      if other != at and (old self).is_affected(stop, incident) {
        if @authority(stop) returns found { found?.incident is not none }
      }
    }
  }

  // Nor does any other, if this one blocks all that it did.
  claim if revised.covers(was[at]) { @hands_nothing_back(old self) }
  claim if (old self).is_valid() and revised.covers(was[at]) and not revised.blocks.is_empty() {
    @splits_nothing(old self)
  }

  var incidents = @incidents()
  if revised.blocks.is_empty() { _ = incidents.remove(at) } else { incidents[at] = revised }
  @set_incidents(incidents)
}

// Saves these as the open incidents, and works out which are combined.
fn State.set_incidents(edit self, incidents: [Incident]) {
  claim identical(@open_incidents(), incidents) and @board_is_current()
  spec has_only_grown = (old self).board_is_current()
    and overlaps.have_only_grown(incidents, (old self).open_incidents())
  claim if has_only_grown { @splits_nothing(old self) }

  @boards.put(board_key, Frozen.of(Board(incidents, @trains.all().values())))
  proof if has_only_grown
      and (old self).boards.row(board_key) is some(was)
      and @boards.row(board_key) is some(now) {
    board.growing_splits_nothing(now, was, @loaded_trains())
  }
}

// Call this after changing the trains, since they decide which incidents overlap.
pub fn State.recombine_incidents(edit self) {
  claim identical(@open_incidents(), (old self).open_incidents()) and @board_is_current()

  @set_incidents(@incidents())
}

// Another day has a train with that number and departure. Only neighbouring service days overlap.
// Old data may have a train that's off its service day, which mustn't obstruct the right day.
pub fn State.is_under_another_day(self, id: TrainId, departs: Moment) -> Bool {
  (date, number) = id
  [-1, 1].any(days => {
    other = date.plus_days(days) else return false
    @trains.read((other, number), twin => twin.departs == departs and twin.departs_on(other))
      == true
  })
}

// Returns none if no loaded train makes that stop.
pub fn State.authority(self, stop: StopId) -> Authority? {
  // Every stop has an editor.
  claim (result is not none) == (@train_at(stop) is some(train) and train.stops_at(stop.2))

  // Whatever else has been cleared, each incident that affects the stop leads to that one editor.
  claim if @is_valid() {
    every at, incident in @open_incidents() {
      if @is_affected(stop, incident) { result is some(found) and @speaks_for(found, at) }
    }
  }

  // Otherwise it's the station's local editor.
  claim if result is some(found)
      and every incident in @open_incidents() { not @is_affected(stop, incident) } {
    found.incident is none and @stations.row(stop.2)?.local_editor == found.editor
  }

  // However "affects" is defined, nothing is granted over a train that avoids the track while it's
  // blocked.
  claim if result is some(found) and found.incident is not none {
    @train_at(stop) is some(train) and any at, incident in @open_incidents() {
      @speaks_for(found, at) and incident.is_in_the_way_of(train)
    }
  }

  (date, number, station) = stop
  try @trains.read((date, number), train => {
    if not train.stops_at(station) { return none }

    // The next line can't panic on a saved State.
    prove if @is_valid() { @stations.row(station) is not none }
    found = @stations.get(station) else panic("a loaded train only stops at loaded stations")
    board = @board()
    proof if @is_valid() and @boards.row(board_key) is not none {
      authority.one_editor_speaks_for_all(
        board,
        @loaded_trains(),
        train,
        station,
        found.local_editor,
      )
    }

    some(authority.decide(board, train, station, found.local_editor))
  })
}

pub fn State.count_in_force(self, kind: Control) -> Int {
  @announcements.count_by(it => it.control, kind.name)
}

// Everyone who is responsible for something, with repeats.
pub fn State.editors(self) -> List<Editor> {
  @stations.all().map(row => row.read(station => copy station.local_editor))
    + @board().blockages.incidents.map(incident => incident.editor)
}

// The rest are the terms that claims use to describe a State, or compare it with an earlier one.

spec fn State.loaded_trains(self) -> [Train] { @trains.entries().map(entry => entry.1) }

pub spec fn State.open_incidents(self) -> [Incident] {
  if @boards.row(board_key) is some(board) { board.blockages.incidents } else { [] }
}

pub spec fn State.train_at(self, stop: StopId) -> Train? { @trains.row((stop.0, stop.1)) }

spec fn State.is_affected(self, stop: StopId, incident: Incident) -> Bool {
  @train_at(stop) is some(train) and incident.affects(train, stop.2)
}

// Each stop that an incident affected before is still affected by one.
spec fn State.hands_nothing_back(self, before: State) -> Bool {
  every stop: StopId {
    every was in before.open_incidents() {
      if before.is_affected(stop, was) {
        any incident in @open_incidents() { @is_affected(stop, incident) }
      }
    }
  }
}

// Incidents that were combined before still are.
spec fn State.splits_nothing(self, before: State) -> Bool {
  if before.boards.row(board_key) is some(was) {
    @boards.row(board_key) is some(now) and now.splits_nothing(was)
  } else {
    true
  }
}

spec fn State.speaks_for(self, authority: Authority, at: Int) -> Bool {
  @boards.row(board_key) is some(board) and authority.speaks_for(board, at)
}
