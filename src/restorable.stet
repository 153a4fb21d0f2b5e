// What it means for the trash to keep all that a restore needs. Only proofs use this.
import ./state { Link, Record, State }
import ./trash { Entry }
import ./validity { has_kind }

pub spec fn strands_nothing(state: State) -> Bool {
  every entry_id: Text {
    if state.trash.row(entry_id) is some(entry) {
      has_its_records(state, entry) and has_its_definitions(state, entry)
    }
  }
}

pub proof fn new_state_strands_nothing() { claim strands_nothing(State {}) }

// The record at the other end of each link is live, or can be restored first.
spec fn has_its_records(state: State, entry: Entry) -> Bool {
  every id: Text {
    if entry.needs(id) {
      state.records.row(id) is not none or any other: Text {
        state.trash.row(other) is some(holder) and holder.records.has(id)
      }
    }
  }
}

// Its types, fields and links are still defined, and each field is still of the same kind.
spec fn has_its_definitions(state: State, entry: Entry) -> Bool {
  (every _, record in entry.records {
    state.types.row(record.type_name) is some(definition) and every name, value in record.values {
      definition.fields.get(name) is some(field) and has_kind(value, field.kind)
    }
  })
    and every link: Link {
      if entry.has_link(link) { state.link_types.row(link.name) is not none }
    }
}
