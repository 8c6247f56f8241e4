// The stored data, and the rules that every change to it has to pass.
import server/saved_state { Tx }
import server/store
import ./access
import ./network { Station }

pub type State { pub stations: store.Table<Text, Station> = store.Table() }
pub State is store.Tables

pub const database = saved_state.Database<State>.new()

pub State is saved_state.Stored {
  keeps_members = true

  fn rules(before: State, after: State, edit tx: Tx) {
    // A new table won't compile until it's listed here.
    State { stations } = after

    same_plan = stations.all_changes(before.stations, (_, _, _) => false)
    tx.guard_rule("only controllers change the plan", same_plan or access.is_controller(tx))
  }
}
