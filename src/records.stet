// Creating and editing records. A failure leaves edits behind, which the store's change discards.
import error
import json { Json }
import ./fit
import ./problems { Problem, Refusal, refuse_if_any }
import ./schema { Field, Name, RecordType }
import ./state { Link, Record, State }
import ./staying_valid { stays_valid }
import ./validity { has_fitting_targets, has_fitting_values, is_valid, link_fits }
import ./values { Value, read_value }

// Ids are this long, so anything longer can't be a record's.
pub type Id = Text where it.size <= 32, "isn't a record's id"

// Lists of ids, by the name of their link.
pub type Targets = Map<Name, List<Id>>

// A field or a link that's left out stays as it is, and a null empties a field. `links` replaces a
// link's targets, while `add_links` and `remove_links` change just those that they name.
pub data Changes {
  values: Map<Name, json.Tree> = Map(),
  links: Targets = Map(),
  add_links: Targets = Map(),
  remove_links: Targets = Map(),
}

pub Changes is Json

spec fn names_target(lists: Targets, link: Link) -> Bool {
  lists.get(link.name) is some(targets) and any target in targets { target == link.target }
}

// Whether it both replaces and edits a link, or both adds and removes a target.
fn Changes.has_conflict(self) -> Bool {
  claim result
    == ((any name: Text {
      @links.has(name) and (@add_links.has(name) or @remove_links.has(name))
    })
      or any name, added in @add_links {
        @remove_links.get(name) is some(removed) and any id in added { removed.has(id) }
      })

  @links.any((name, _) => @add_links.has(name) or @remove_links.has(name))
    or @add_links.any((name, added) => {
      @remove_links.get(name) is some(removed) and Set.of(added).has_any(Set.of(removed))
    })
}

// What a field has to hold after an edit, given what it held before.
spec fn wanted_value(sent: json.Tree?, field: Field?, was: Value?) -> Value? {
  tree = sent else return was
  if tree is :null { none } else { read_value(try field?.kind, tree) }
}

spec fn stored_value(state: State, id: Str, name: Str) -> Value? {
  record = try state.records.row(id)
  record.values.get(name)
}

// Whether a link has to be there after an edit of the record `id`.
spec fn is_wanted(link: Link, changes: Changes, id: Str, before: State) -> Bool {
  if link.source != id {
    before.has_link(link)
  } else if changes.links.has(link.name) {
    names_target(changes.links, link)
  } else if before.has_link(link) {
    not names_target(changes.remove_links, link)
  } else {
    names_target(changes.add_links, link)
  }
}

// All that was sent is saved, and all else is as it was.
spec fn saves_just(changes: Changes, id: Str, before: State, after: State) -> Bool {
  record = after.records.row(id) else return false
  definition = after.types.row(record.type_name) else return false
  identical(after, State { ..before, records: after.records, links: after.links })
    and (every name: Text {
      record.values.get(name) == wanted_value(
        changes.values.get(name),
        definition.fields.get(name),
        stored_value(before, id, name),
      )
    })
    and (every link: Link { after.has_link(link) == is_wanted(link, changes, id, before) })
    and every other: Text {
      other == id or identical(after.records.row(other), before.records.row(other))
    }
}

pub fn create(edit state: State, id: Str, type_name: Str, changes: Changes) {
  claim if succeeds { state.keeps_rules(old state) }
  claim if succeeds { saves_just(changes, id, old state, state) }
  claim if succeeds {
    (old state).records.row(id) is none and state.records.row(id)?.type_name == type_name
  }

  if not state.types.has(type_name) { fail error.not_found() }
  state.records.insert(id, Record { type_name, values: Map() })
  apply(edit state, id, changes)
  proof if is_valid(old state) { stays_valid(old state, state) }
}

pub fn change(edit state: State, id: Str, changes: Changes) {
  claim if succeeds and (old state).is_intact() { state.is_intact() }
  claim if succeeds { state.keeps_rules(old state) }
  claim if succeeds { saves_just(changes, id, old state, state) }
  claim state.records.row(id)?.type_name == (old state).records.row(id)?.type_name
  claim if changes.has_conflict() { fails }

  // Unless its whole list is replaced, no target comes or goes without being named.
  claim if succeeds {
    every link: Link {
      if state.has_link(link) != (old state).has_link(link) and not changes.links.has(link.name) {
        link.source == id
          and (names_target(changes.add_links, link) or names_target(changes.remove_links, link))
      }
    }
  }

  apply(edit state, id, changes)
  proof if is_valid(old state) { stays_valid(old state, state) }
}

// Makes the changes, and fails unless the record and its links then fit.
fn apply(edit state: State, id: Str, changes: Changes) {
  claim identical(state, State { ..old state, records: state.records, links: state.links })
  claim state.records.row(id)?.type_name == (old state).records.row(id)?.type_name
  claim every other: Text {
    if other != id {
      identical(state.records.row(other), (old state).records.row(other))
    }
  }

  claim every link: Link {
    if link.source != id { state.has_link(link) == (old state).has_link(link) }
  }

  claim if succeeds { saves_just(changes, id, old state, state) }
  claim if succeeds {
    has_fitting_values(state, id) and every name: Text { has_fitting_targets(state, id, name) }
  }

  claim if succeeds {
    every link: Link {
      if state.has_link(link) and link.source == id { link_fits(state, link) }
    }
  }

  claim if changes.has_conflict() { fails }

  if changes.has_conflict() {
    fail error.new(
      400,
      "An edit can't both replace and change one link, nor both add and remove one target.",
      code: "conflicting_edit",
    )
  }

  var record = error.found(state.records.get(id))
  set_values(edit record, id, state.type_of(record), changes.values)
  check_link_names(state, id, record.type_name, changes)
  state.records.put(id, record)
  for name, targets in changes.links {
    invariant every link: Link {
      state.has_link(link)
        == if link.source == id and changes.links.has(link.name) and not _rest.has(link.name) {
          names_target(changes.links, link)
        } else {
          (old state).has_link(link)
        }
    }

    set_targets(edit state, id, name, targets)
  }

  state.remove_links(listed_links(id, changes.remove_links))
  state.add_links(listed_links(id, changes.add_links))

  found = fit.record_problems(state, id, record) + fit.link_problems(state, state.links_from(id))
  refuse_if_any(found, :invalid_record)
}

fn check_link_names(state: State, id: Str, type_name: Str, changes: Changes) {
  for name in changes.links.keys() + changes.add_links.keys() + changes.remove_links.keys() {
    if state.link_types.get(name)?.from != type_name {
      fail Refusal.invalid_record.because([
        Problem { problem: :unknown_link, record: id, link: name },
      ])
    }
  }
}

fn listed_links(source: Str, lists: Targets) -> List<Link> {
  claim every link: Link {
    result.has(link) == (link.source == source and names_target(lists, link))
  }

  var links = List<Link>()
  for name, targets in lists {
    invariant every link: Link {
      links.has(link)
        == (link.source == source and not _rest.has(link.name) and names_target(lists, link))
    }

    links += targets.map(target => Link { source, name, target })
  }

  links
}

fn set_targets(edit state: State, source: Str, name: Str, targets: [Id]) {
  claim identical(state, State { ..old state, links: state.links })
  claim every link: Link {
    state.has_link(link)
      == if link.source == source and link.name == name {
        any target in targets { target == link.target }
      } else {
        (old state).has_link(link)
      }
  }

  state.remove_links(state.links_named(source, name))
  state.add_links(targets.map(target => Link { source, name, target }))
}

fn set_values(edit record: Record, id: Str, definition: RecordType, sent: Map<Name, json.Tree>) {
  claim if succeeds {
    every name: Text {
      record.values.get(name)
        == wanted_value(sent.get(name), definition.fields.get(name), (old record).values.get(name))
    }
  }

  var found = List<Problem>()
  for name, tree in sent {
    invariant if found.is_empty() {
      every key: Text {
        record.values.get(key) == wanted_value(
          if _rest.has(key) { none } else { sent.get(key) },
          definition.fields.get(key),
          (old record).values.get(key),
        )
      }
    }

    if definition.fields.get(name) is not some(field) {
      found.push(Problem { problem: :unknown_field, record: id, field: name })
    } else if tree is :null {
      _ = record.values.swap_remove(name)
    } else if read_value(field.kind, tree) is some(value) {
      record.values[name] = value
    } else {
      found.push(Problem { problem: :invalid_value, record: id, field: name })
    }
  }

  refuse_if_any(found, :invalid_record)
}
