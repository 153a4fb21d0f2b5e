// What it means for live records to fit their definitions. Only proofs use this. It's written from
// NOTES.md, and calls no index and nothing in fit.stet, so that a slip there can't be here too.
import ./schema { RecordType }
import ./state { Link, Record, State }
import ./values { Kind, Value }

pub spec fn is_valid(state: State) -> Bool {
  (every id: Text { has_fitting_values(state, id) })
    and (every id: Text, name: Text { has_fitting_targets(state, id, name) })
    and every link: Link {
      if state.has_link(link) { link_fits(state, link) }
    }
}

pub proof fn new_state_is_valid() { claim is_valid(State {}) }

// This and the next are true of a record that isn't live.
pub spec fn has_fitting_values(state: State, id: Str) -> Bool {
  record = state.records.row(id) else return true
  state.types.row(record.type_name) is some(definition)
    and values_fit(state, definition, id, record)
}

pub spec fn has_fitting_targets(state: State, id: Str, name: Str) -> Bool {
  definition = state.link_types.row(name) else return true
  if state.records.row(id)?.type_name == definition.from {
    count_fits(state, id, name)
  } else {
    true
  }
}

pub spec fn count_fits(state: State, source: Str, name: Str) -> Bool {
  definition = state.link_types.row(name) else return false
  count = target_count(state, source, name)
  definition.min_targets <= count <= (definition.max_targets else count)
}

pub spec fn values_fit(state: State, definition: RecordType, id: Str, record: Record) -> Bool {
  (every name, value in record.values {
    definition.fields.get(name) is some(field)
      and has_kind(value, field.kind)
      and not (field.unique and is_taken(state, record.type_name, name, value, id))
  })
    and every name, field in definition.fields {
      if field.required { record.values.has(name) }
    }
}

pub spec fn has_kind(value: Value, kind: Kind) -> Bool {
  (value, kind) is (:text(_), :text)
    | (:number(_), :number)
    | (:boolean(_), :boolean)
    | (:date(_), :date)
}

// Whether a live record besides `id` has this value in this field.
pub spec fn is_taken(state: State, type_name: Str, field: Str, value: Value, id: Str) -> Bool {
  any other: Text { other != id and holds(state, other, type_name, field, value) }
}

pub spec fn holds(state: State, id: Str, type_name: Str, field: Str, value: Value) -> Bool {
  state.records.row(id) is some(record)
    and record.type_name == type_name
    and record.values.get(field) == value
}

pub spec fn link_fits(state: State, link: Link) -> Bool {
  state.link_types.row(link.name) is some(definition)
    and state.records.row(link.source)?.type_name == definition.from
    and state.records.row(link.target)?.type_name == definition.to
    and if definition.max_sources is some(most) {
      source_count(state, link.target, link.name) <= most
    }
}

// The store stops counting here, far beyond what memory holds.
const max_count = 1 << 50

pub spec fn target_count(state: State, source: Str, name: Str) -> Int {
  min(links_out(state, source, name).size(), max_count)
}

pub spec fn source_count(state: State, target: Str, name: Str) -> Int {
  min(links_in(state, target, name).size(), max_count)
}

pub spec fn links_out(state: State, source: Str, name: Str) -> SpecSet<Link> {
  opaque

  claim every link: Link {
    result.has(link) == (state.has_link(link) and link.source == source and link.name == name)
  }

  SpecSet.of(state.links.contents().keys())
    .filter(link => link.source == source and link.name == name)
}

pub spec fn links_in(state: State, target: Str, name: Str) -> SpecSet<Link> {
  opaque

  claim every link: Link {
    result.has(link) == (state.has_link(link) and link.target == target and link.name == name)
  }

  SpecSet.of(state.links.contents().keys())
    .filter(link => link.target == target and link.name == name)
}
