// What's true of every State that the server saves. `State.rules` has each change prove it, and
// nothing tests it at run time.
part of state

pub spec fn State.is_valid(self) -> Bool {
  @sections_join_stations()
    and @trains_follow(@sections)
    and @incidents_lie_on(@sections)
    and @board_is_current()
}

pub proof fn new_state_is_valid() { claim State {}.is_valid() }

pub spec fn State.sections_join_stations(self) -> Bool {
  every code: Text {
    if @sections.row(code) is some(section) {
      @stations.row(section.from) is not none and @stations.row(section.to) is not none
    }
  }
}

pub spec fn State.trains_follow(self, sections: store.Table<Text, Section>) -> Bool {
  every id: TrainId {
    if @trains.row(id) is some(train) { train.follows(sections) }
  }
}

pub spec fn State.incidents_lie_on(self, sections: store.Table<Text, Section>) -> Bool {
  every incident in @open_incidents() { incident.lies_on(sections) }
}

// The saved board is the one for the saved trains.
spec fn State.board_is_current(self) -> Bool {
  if @boards.row(board_key) is some(board) { board.is_for(@loaded_trains()) } else { true }
}

spec fn State.loaded_trains(self) -> [Train] { @trains.entries().map(entry => entry.1) }

pub spec fn State.open_incidents(self) -> [Incident] {
  if @boards.row(board_key) is some(board) { board.blockages.incidents } else { [] }
}

spec fn State.train_at(self, stop: StopId) -> Train? { @trains.row((stop.0, stop.1)) }

// The stop's train is due at its terminus at that time or later.
pub spec fn State.is_due_from(self, stop: StopId, time: Moment) -> Bool {
  @train_at(stop) is some(train) and train.legs.last() is some(last) and time <= last.arrives
}

// The same train makes that stop, at `from` or after it.
pub spec fn State.is_onward(self, from: StopId, stop: StopId) -> Bool {
  (stop.0, stop.1) == (from.0, from.1)
    and @train_at(from) is some(train)
    and train.stops_in_order(from.2, stop.2)
}

spec fn State.is_affected(self, stop: StopId, incident: Incident) -> Bool {
  @train_at(stop) is some(train) and incident.affects(train, stop.2)
}

// Each stop that an incident affected before is still affected by one.
spec fn State.hands_nothing_back(self, before: State) -> Bool {
  every stop: StopId {
    every was in before.open_incidents() {
      if before.is_affected(stop, was) {
        any incident in @open_incidents() { @is_affected(stop, incident) }
      }
    }
  }
}

// Incidents that were combined before still are.
spec fn State.splits_nothing(self, before: State) -> Bool {
  if before.boards.row(board_key) is some(was) {
    @boards.row(board_key) is some(now) and now.splits_nothing(was)
  } else {
    true
  }
}

spec fn State.speaks_for(self, authority: Authority, at: Int) -> Bool {
  @boards.row(board_key) is some(board) and authority.speaks_for(board, at)
}
