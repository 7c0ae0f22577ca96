// The stored data, and the rules that every change to it follows.
import server/saved_state { Tx }
import server/store
import ./access
import ./catalog { Hospital }

pub type State { pub hospitals: store.Table<Text, Hospital> = store.Table(max_rows: 200) }
pub State is store.Tables

pub const database = saved_state.Database<State>.new()

pub State is saved_state.Stored {
  keeps_members = true

  fn rules(before: State, after: State, edit tx: Tx) {
    // A new table won't compile until it's listed here. Give it a rule, or write `name: _`.
    State { hospitals } = after

    same_catalog = hospitals.all_changes(before.hospitals, (_, _, _) => false)
    tx.guard_rule(
      "only a manager changes the catalog",
      same_catalog or access.may_edit_catalog(tx.role),
    )
  }
}
