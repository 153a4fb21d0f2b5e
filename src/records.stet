// Creating and editing records. A failure leaves edits behind, which the store's change discards.
import error
import json { Json }
import ./fit
import ./problems { Problem, refuse_if_any }
import ./schema { Name }
import ./state { Record, State }
import ./values { read_value }

// A field that's left out stays as it is, and null empties it.
pub data Changes { values: Map<Name, json.Tree> = Map() }
pub Changes is Json

pub fn create(edit state: State, id: Str, type_name: Str, changes: Changes) {
  if not state.types.has(type_name) { fail error.not_found() }
  state.records.insert(id, Record { type_name, values: Map() })
  change(edit state, id, changes)
}

pub fn change(edit state: State, id: Str, changes: Changes) {
  var record = error.found(state.records.get(id))
  set_values(edit record, id, state.type_of(record), changes.values)
  state.records.put(id, record)
  refuse_if_any(fit.record_problems(state, id, record), :invalid_record)
}

fn set_values(
  edit record: Record,
  id: Str,
  definition: schema.RecordType,
  sent: Map<Name, json.Tree>,
) {
  var found = List<Problem>()
  for name, tree in sent {
    if definition.fields.get(name) is not some(field) {
      found.push(Problem { problem: :unknown_field, record: id, field: name })
    } else if tree is :null {
      _ = record.values.swap_remove(name)
    } else if read_value(field.kind, tree) is some(value) {
      record.values[name] = value
    } else {
      found.push(Problem { problem: :invalid_value, record: id, field: name })
    }
  }

  refuse_if_any(found, :invalid_record)
}
