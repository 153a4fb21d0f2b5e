// The stored data, and the rules that every change to it has to pass.
import server/saved_state { Tx }
import server/store
import ./fit
import ./schema { Name, RecordType }
import ./values { Value }

// Every other member is an editor.
pub const admin_role = 1

pub data Record { type_name: Text, values: Map<Name, Value> }

// `value` has every value, by type and field, since a field can be made unique at any time.
pub data RecordIndexes { type_name: store.Index<Text>, value: store.Index<(Text, Text, [u8; 32])> }

pub RecordIndexes is store.Indexes<Text, Record> {
  fn add_keys(edit self, _id: Text, record: Record) {
    @type_name.add(record.type_name)
    for field, value in record.values { @value.add((record.type_name, field, value.digest())) }
  }
}

pub type State {
  pub types: store.Table<Text, RecordType> = store.Table(),
  pub records: store.Table<Text, Record, store.InMemory, RecordIndexes> = store.Table(),
}

pub State is store.Tables

pub fn State.type_of(self, record: Record) -> RecordType {
  @types.get(record.type_name) else panic("a type isn't removed while it has records")
}

pub const database = saved_state.Database<State>.new()

pub State is saved_state.Stored {
  keeps_members = true

  // Routes refuse a bad request with their own reply. These are for the day that one forgets to.
  fn rules(before: State, after: State, edit tx: Tx) {
    // A new table won't compile until it's listed here.
    State { types, records } = after

    same_definitions = types.all_changes(before.types, (_, _, _) => false)
    tx.guard_rule(
      "only an administrator changes definitions",
      tx.role >= admin_role or same_definitions,
    )

    records_fit = records.all_changes(before.records, (id, _, now) => {
      now is not some(record) or fit.record_problems(after, id, record).is_empty()
    })

    types_fit = types.all_changes(before.types, (name, _, now) => {
      now is not some(definition) or fit.type_problems(after, name, definition).is_empty()
    })

    tx.guard_rule("live records fit their types", records_fit and types_fit)
  }
}
