// Whether live records fit their definitions. A change makes its edits and then asks here, so that
// editing a record and changing a definition are judged in the same way.
import ./problems { Fault, Problem, max_listed }
import ./schema { LinkType, RecordType }
import ./state { Link, Record, State }

pub fn record_problems(state: State, id: Str, record: Record) -> List<Problem> {
  var found = value_problems(state, state.type_of(record), id, record)
  for name in state.link_types.all_with_key(it => it.from, record.type_name).keys() {
    if count_problem(state, id, name) is some(problem) { found.push(problem) }
  }

  found
}

// Checks every live record of a type, as when its definition changes.
pub fn type_problems(state: State, name: Str, definition: RecordType) -> List<Problem> {
  var found = List<Problem>()
  for row in state.records.all_with_key(it => it.type_name, name) {
    found += value_problems(state, definition, row.key(), row.value())
    if found.size >= max_listed { break }
  }

  found
}

fn value_problems(state: State, definition: RecordType, id: Str, record: Record) -> List<Problem> {
  var found = List<Problem>()
  for name, value in record.values {
    if definition.fields.get(name) is not some(field) {
      found.push(Problem { problem: :unknown_field, record: id, field: name })
    } else if value.kind() != field.kind {
      found.push(Problem { problem: :invalid_value, record: id, field: name })
    } else if field.unique {
      holders = state.records.all_with_key(it => it.value, (record.type_name, name, value.digest()))
      if holders.first_where(holder => holder.key() != id) is some(other) {
        found.push(Problem { problem: :value_taken, record: id, field: name, other: other.key() })
      }
    }
  }

  for name, field in definition.fields {
    if field.required and not record.values.has(name) {
      found.push(Problem { problem: :missing_value, record: id, field: name })
    }
  }

  found
}

// Checks every live record that could use a link type, as when its definition changes.
pub fn link_type_problems(state: State, name: Str, definition: LinkType) -> List<Problem> {
  var found = List<Problem>()
  for id in state.records.all_with_key(it => it.type_name, definition.from).keys() {
    if count_problem(state, id, name) is some(problem) { found.push(problem) }
    found += link_problems(state, state.links.all_with_key(it => it.source, (id, name)).keys())
    if found.size >= max_listed { break }
  }

  found
}

// Checks how many targets one source has.
pub fn count_problem(state: State, source: Str, name: Str) -> Problem? {
  definition = state.link_types.get(name)
    else return Problem { problem: :unknown_link, record: source, link: name }
  count = state.links.count_by(it => it.source, (source, name))
  if count < definition.min_targets {
    Problem { problem: :too_few_targets, record: source, link: name }
  } else if definition.max_targets is some(most) and count > most {
    Problem { problem: :too_many_targets, record: source, link: name }
  } else {
    none
  }
}

pub fn link_problems(state: State, links: [Link]) -> List<Problem> {
  claim if result.is_empty() {
    every link in links { state.has_ends(link) }
  }

  links.filter_map(link => link_problem(state, link))
}

// Checks the ends of a link that's in the state, and how many sources share its target.
pub fn link_problem(state: State, link: Link) -> Problem? {
  claim if result is none { state.has_ends(link) }

  definition = state.link_types.get(link.name) else return about(link, :unknown_link)
  source_type = state.type_name(link.source) else return missing(state, link, link.source)
  target_type = state.type_name(link.target) else return missing(state, link, link.target)
  if source_type != definition.from or target_type != definition.to {
    return about(link, :wrong_type)
  }

  most = try definition.max_sources
  count = state.links.count_by(it => it.target, (link.target, link.name))
  if count > most { about(link, :too_many_sources) } else { none }
}

fn missing(state: State, link: Link, id: Str) -> Problem {
  Problem { ..about(link, :missing_record), trash_entry: state.trash_entry_of(id) }
}

pub fn about(link: Link, fault: Fault) -> Problem {
  Problem { problem: fault, record: link.source, link: link.name, other: link.target }
}
