// Whether live records fit their definitions. A change makes its edits and then asks here, so that
// editing a record and changing a definition are judged in the same way. The claims say that a
// problem is found exactly when validity.stet says that there is one.
import ./problems { Fault, Problem, max_listed }
import ./schema { LinkType, RecordType }
import ./state { Link, Record, State }
import ./validity { count_fits, has_fitting_targets, has_fitting_values, link_fits, values_fit }

pub fn record_problems(state: State, id: Str, record: Record) -> List<Problem> {
  claim if identical(state.records.row(id), some(record)) {
    result.is_empty()
      == (has_fitting_values(state, id)
        and every name: Text { has_fitting_targets(state, id, name) })
  }

  var found = value_problems(state, state.type_of(record), id, record)
  names = link_names_to_count(state, id, record.type_name)
  for at, name in names {
    invariant found.is_empty()
      == (values_fit(state, state.type_of(record), id, record)
        and every done in names[..at] { count_fits(state, id, done) })

    if count_problem(state, id, name) is some(problem) { found.push(problem) }
  }

  found
}

// An empty link fits unless it's required. Leaving those out keeps a restore's work in proportion
// to what budget.stet counts, however many links the type has.
fn link_names_to_count(state: State, id: Str, type_name: Str) -> List<Text> {
  claim every name in result { state.link_types.row(name)?.from == type_name }
  claim every name: Text {
    if state.link_types.row(name)?.from == type_name {
      result.has(name) or count_fits(state, id, name)
    }
  }

  used = state.links_from(id).map(link => copy link.name)
  prove every name: Text {
    used.has(name) or validity.target_count(state, id, name) == 0
  }

  names = Set.of(state.required_link_names(type_name) + used)
  names.keys().filter(name => state.link_types.get(name)?.from == type_name).sorted()
}

// Checks every live record of a type, as when its definition changes.
pub fn type_problems(state: State, name: Str, definition: RecordType) -> List<Problem> {
  claim result.is_empty() == every id: Text {
    if state.records.row(id) is some(record) and record.type_name == name {
      values_fit(state, definition, id, record)
    }
  }

  var found = List<Problem>()
  ids = state.records_of(name)
  for at, id in ids {
    invariant found.is_empty() == every done in ids[..at] {
      state.records.row(done) is some(record) and values_fit(state, definition, done, record)
    }

    found += value_problems(state, definition, id, state.record(id))
    if found.size >= max_listed { break }
  }

  found
}

fn value_problems(state: State, definition: RecordType, id: Str, record: Record) -> List<Problem> {
  claim result.is_empty() == values_fit(state, definition, id, record)

  var found = List<Problem>()
  for name, value in record.values {
    if definition.fields.get(name) is not some(field) {
      found.push(Problem { problem: :unknown_field, record: id, field: name })
    } else if value.kind() != field.kind {
      found.push(Problem { problem: :invalid_value, record: id, field: name })
    } else if field.unique
        and state.other_holder(record.type_name, name, value, id) is some(other) {
      found.push(Problem { problem: :value_taken, record: id, field: name, other })
    }
  }

  for name, field in definition.fields {
    if field.required and not record.values.has(name) {
      found.push(Problem { problem: :missing_value, record: id, field: name })
    }
  }

  found
}

spec fn fits_link_type(state: State, source: Str, name: Str) -> Bool {
  count_fits(state, source, name) and every link: Link {
    if state.has_link(link) and link.source == source and link.name == name {
      link_fits(state, link)
    }
  }
}

// Checks every live record that could use a link type, as when its definition changes.
pub fn link_type_problems(state: State, name: Str, definition: LinkType) -> List<Problem> {
  claim result.is_empty() == every id: Text {
    if state.records.row(id)?.type_name == definition.from { fits_link_type(state, id, name) }
  }

  var found = List<Problem>()
  ids = state.records_of(definition.from)
  for at, id in ids {
    invariant found.is_empty() == every done in ids[..at] { fits_link_type(state, done, name) }

    if count_problem(state, id, name) is some(problem) { found.push(problem) }
    found += link_problems(state, state.links_named(id, name))
    if found.size >= max_listed { break }
  }

  found
}

pub fn count_problems(state: State, links: [Link]) -> List<Problem> {
  claim result.is_empty() == every link in links { count_fits(state, link.source, link.name) }

  ends = Set.of(links.map(link => (link.source, link.name))).keys()
  ends.filter_map(((source, name)) => count_problem(state, source, name))
}

// Checks how many targets one source has.
pub fn count_problem(state: State, source: Str, name: Str) -> Problem? {
  claim (result is none) == count_fits(state, source, name)

  definition = state.link_types.get(name)
    else return Problem { problem: :unknown_link, record: source, link: name }
  count = state.count_targets(source, name)
  if count < definition.min_targets {
    Problem { problem: :too_few_targets, record: source, link: name }
  } else if definition.max_targets is some(most) and count > most {
    Problem { problem: :too_many_targets, record: source, link: name }
  } else {
    none
  }
}

pub fn link_problems(state: State, links: [Link]) -> List<Problem> {
  claim result.is_empty() == every link in links { link_fits(state, link) }

  links.filter_map(link => link_problem(state, link))
}

// Checks the ends of a link that's in the state, and how many sources share its target.
pub fn link_problem(state: State, link: Link) -> Problem? {
  claim (result is none) == link_fits(state, link)

  definition = state.link_types.get(link.name) else return about(link, :unknown_link)
  source_type = state.type_name(link.source) else return missing(state, link, link.source)
  target_type = state.type_name(link.target) else return missing(state, link, link.target)
  if source_type != definition.from or target_type != definition.to {
    return about(link, :wrong_type)
  }

  most = try definition.max_sources
  count = state.count_sources(link.target, link.name)
  if count > most { about(link, :too_many_sources) } else { none }
}

fn missing(state: State, link: Link, id: Str) -> Problem {
  Problem { ..about(link, :missing_record), trash_entry: state.trash_entry_of(id) }
}

pub fn about(link: Link, fault: Fault) -> Problem {
  Problem { problem: fault, record: link.source, link: link.name, other: link.target }
}
