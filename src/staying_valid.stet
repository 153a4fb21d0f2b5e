// Why a change only has to check the records and links that it touches. Only proofs use this.
import ./state { Link, State }
import ./validity {
  has_fitting_targets, has_fitting_values, holds, is_taken, is_valid, link_fits, links_in,
  links_out,
}

spec fn keeps_record(before: State, after: State, id: Str) -> Bool {
  after.records.row(id) is some(record)
    and identical(before.records.row(id), some(record))
    and identical(before.types.row(record.type_name), after.types.row(record.type_name))
}

spec fn keeps_type_of(before: State, after: State, id: Str) -> Bool {
  before.records.row(id)?.type_name == after.records.row(id)?.type_name
}

// Its targets are the same, or some have been cleared.
spec fn keeps_targets(before: State, after: State, id: Str, name: Str) -> Bool {
  keeps_type_of(before, after, id)
    and before.link_types.row(name) == after.link_types.row(name)
    and links_out(before, id, name).has_all(links_out(after, id, name))
    and (links_out(after, id, name).has_all(links_out(before, id, name))
      or after.link_types.row(name)?.on_delete == :clear)
}

spec fn keeps_link(before: State, after: State, link: Link) -> Bool {
  before.has_link(link)
    and before.link_types.row(link.name) == after.link_types.row(link.name)
    and keeps_type_of(before, after, link.source)
    and keeps_type_of(before, after, link.target)
}

pub proof fn stays_valid(before: State, after: State) {
  require is_valid(before)
  require every id: Text {
    has_fitting_values(after, id) or keeps_record(before, after, id)
  }

  require every id: Text, name: Text {
    has_fitting_targets(after, id, name) or keeps_targets(before, after, id, name)
  }

  require every link: Link {
    if after.has_link(link) { link_fits(after, link) or keeps_link(before, after, link) }
  }

  claim is_valid(after)

  prove every id: Text { has_fitting_values(after, id) } by { values_still_fit(before, after, id) }
  prove every id: Text, name: Text { has_fitting_targets(after, id, name) } by {
    prove has_fitting_targets(before, id, name)
  }

  prove every link: Link {
    if after.has_link(link) { link_fits(after, link) }
  } by {
    link_still_fits(before, after, link)
  }
}

// If a record that was checked had taken this one's value, that check would have failed.
proof fn values_still_fit(before: State, after: State, id: Str) {
  require every other: Text { has_fitting_values(before, other) }
  require every other: Text {
    has_fitting_values(after, other) or keeps_record(before, after, other)
  }

  claim has_fitting_values(after, id)

  if keeps_record(before, after, id)
      and after.records.row(id) is some(record)
      and after.types.row(record.type_name) is some(definition) {
    prove has_fitting_values(before, id)
    prove every name, value in record.values {
      if definition.fields.get(name)?.unique == true {
        not is_taken(after, record.type_name, name, value, id)
      }
    } by {
      prove holds(after, id, record.type_name, name, value)
      prove every other: Text {
        if other != id { not holds(after, other, record.type_name, name, value) }
      } by {
        prove not holds(before, other, record.type_name, name, value)
        prove has_fitting_values(after, other) or keeps_record(before, after, other)
      }
    }
  }
}

// A target's sources were counted if any of its links was checked. Otherwise it has no new ones.
proof fn link_still_fits(before: State, after: State, link: Link) {
  require after.has_link(link), if before.has_link(link) { link_fits(before, link) }
  require every other: Link {
    if after.has_link(other) { link_fits(after, other) or keeps_link(before, after, other) }
  }

  claim link_fits(after, link)

  cases links_in(before, link.target, link.name).has_all(links_in(after, link.target, link.name))
}
