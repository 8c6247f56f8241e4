// The stored data, and the rules that every change to it has to pass.
import server/saved_state { Tx }
import server/store
import ./access
import ./network { Editor, Section, Station }
import ./timetable { Train, TrainId }

pub type State {
  pub stations: store.Table<Text, Station> = store.Table(),
  pub sections: store.Table<Text, Section> = store.Table(),
  pub trains: store.Table<TrainId, Train> = store.Table(),
}

pub State is store.Tables

pub const database = saved_state.Database<State>.new()

// Everyone who is responsible for something, with repeats.
pub fn State.editors(self) -> List<Editor> { @stations.all().map(row => row.value().local_editor) }

pub State is saved_state.Stored {
  keeps_members = true

  fn rules(before: State, after: State, edit tx: Tx) {
    // A new table won't compile until it's listed here.
    State { stations, sections, trains } = after

    same_plan = stations.all_changes(before.stations, (_, _, _) => false)
      and sections.all_changes(before.sections, (_, _, _) => false)
      and trains.all_changes(before.trains, (_, _, _) => false)
    tx.guard_rule("only controllers change the plan", same_plan or access.is_controller(tx))

    // Nobody below a controller can appoint or remove anyone, so their changes skip the search.
    all_on_staff = not access.is_controller(tx)
      or after.editors().all(editor => tx.members.get(editor.id) is not none)
    tx.guard_rule("every editor is a member of staff", all_on_staff)
  }
}
