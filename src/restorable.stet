// What it means for the trash to keep all that a restore needs. Only proofs use this.
import ./state { Link, Record, State }
import ./trash { Entry }
import ./validity { has_kind, is_valid }

pub spec fn strands_nothing(state: State) -> Bool {
  every entry_id: Text {
    if state.trash.row(entry_id) is some(entry) {
      has_its_records(state, entry) and has_its_definitions(state, entry)
    }
  }
}

pub proof fn new_state_strands_nothing() { claim strands_nothing(State {}) }

// Any heir, and the record at the other end of each link, is live or can be restored first.
spec fn has_its_records(state: State, entry: Entry) -> Bool {
  every id: Text {
    if entry.needs(id) {
      state.records.row(id) is not none or any other: Text {
        state.trash.row(other) is some(holder) and holder.records.has(id)
      }
    }
  }
}

// Its types, fields and links are still defined, and each field is still of the same kind.
spec fn has_its_definitions(state: State, entry: Entry) -> Bool {
  (every _, record in entry.records {
    state.types.row(record.type_name) is some(definition) and every name, value in record.values {
      definition.fields.get(name) is some(field) and has_kind(value, field.kind)
    }
  })
    and every link: Link {
      if entry.has_link(link) { state.link_types.row(link.name) is not none }
    }
}

// A new entry that's made only of what was live strands nothing, and isn't stranded itself.
pub proof fn stays_restorable(before: State, after: State, entry_id: Text, entry: Entry) {
  require is_valid(before), strands_nothing(before)
  require identical(after.types, before.types), identical(after.link_types, before.link_types)
  require before.trash.row(entry_id) is none
  require every id: Text {
    identical(after.trash.row(id), if id == entry_id { some(entry) } else { before.trash.row(id) })
  }

  require every id, record in entry.records { identical(before.records.row(id), some(record)) }
  require every link: Link {
    if entry.has_link(link) { before.has_link(link) }
  }

  require entry.group.heir is not some(heir) or before.records.row(heir) is not none
  require every id: Text {
    if before.records.row(id) is not none {
      after.records.row(id) is not none or entry.records.has(id)
    }
  }

  claim strands_nothing(after)
}
