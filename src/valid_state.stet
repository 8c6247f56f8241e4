// What's true of every State that the server saves. `State.rules` has each change prove it, and
// nothing tests it at run time.
part of state

pub spec fn State.is_valid(self) -> Bool {
  @sections_join_stations()
    and @trains_follow(@sections)
    and @incidents_lie_on(@sections)
    and @board_is_current()
}

pub proof fn new_state_is_valid() { claim State {}.is_valid() }

pub spec fn State.sections_join_stations(self) -> Bool {
  every code: Text {
    if @sections.row(code) is some(section) {
      @stations.row(section.from) is not none and @stations.row(section.to) is not none
    }
  }
}

pub spec fn State.trains_follow(self, sections: store.Table<Text, Section>) -> Bool {
  every id: TrainId {
    if @trains.row(id) is some(train) { train.follows(sections) }
  }
}

pub spec fn State.incidents_lie_on(self, sections: store.Table<Text, Section>) -> Bool {
  every incident in @open_incidents() { incident.lies_on(sections) }
}

// The saved board is the one for the saved trains.
spec fn State.board_is_current(self) -> Bool {
  if @boards.row(board_key) is some(board) { board.is_for(@loaded_trains()) } else { true }
}
