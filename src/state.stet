// The stored data, and the rules that every change to it has to pass.
import server/saved_state { Tx }
import server/store
import ./schema { RecordType }

// Every other member is an editor.
pub const admin_role = 1

pub type State { pub types: store.Table<Text, RecordType> = store.Table() }
pub State is store.Tables

pub const database = saved_state.Database<State>.new()

pub State is saved_state.Stored {
  keeps_members = true

  // Routes refuse a bad request with their own reply. These are for the day that one forgets to.
  fn rules(before: State, after: State, edit tx: Tx) {
    // A new table won't compile until it's listed here.
    State { types } = after

    same_definitions = types.all_changes(before.types, (_, _, _) => false)
    tx.guard_rule(
      "only an administrator changes definitions",
      tx.role >= admin_role or same_definitions,
    )
  }
}
