// Whether live records fit their definitions. A change makes its edits and then asks here, so that
// editing a record and changing a definition are judged in the same way.
import ./problems { Problem, max_listed }
import ./schema { RecordType }
import ./state { Record, State }

pub fn record_problems(state: State, id: Str, record: Record) -> List<Problem> {
  value_problems(state, state.type_of(record), id, record)
}

// Checks every live record of a type, as when its definition changes.
pub fn type_problems(state: State, name: Str, definition: RecordType) -> List<Problem> {
  var found = List<Problem>()
  for row in state.records.all_with_key(it => it.type_name, name) {
    found += value_problems(state, definition, row.key(), row.value())
    if found.size >= max_listed { break }
  }

  found
}

fn value_problems(state: State, definition: RecordType, id: Str, record: Record) -> List<Problem> {
  var found = List<Problem>()
  for name, value in record.values {
    if definition.fields.get(name) is not some(field) {
      found.push(Problem { problem: :unknown_field, record: id, field: name })
    } else if value.kind() != field.kind {
      found.push(Problem { problem: :invalid_value, record: id, field: name })
    } else if field.unique {
      holders = state.records.all_with_key(it => it.value, (record.type_name, name, value.digest()))
      if holders.limit(2).keys().first_where(holder => holder != id) is some(other) {
        found.push(Problem { problem: :value_taken, record: id, field: name, other })
      }
    }
  }

  for name, field in definition.fields {
    if field.required and not record.values.has(name) {
      found.push(Problem { problem: :missing_value, record: id, field: name })
    }
  }

  found
}
