// Why a change only has to check the records and links that it touches. Only proofs use this.
import ./state { Link, State }
import ./validity {
  has_fitting_targets, has_fitting_values, is_valid, link_fits, links_in, links_out,
}

spec fn keeps_record(before: State, after: State, id: Str) -> Bool {
  after.records.row(id) is some(record)
    and identical(before.records.row(id), some(record))
    and identical(before.types.row(record.type_name), after.types.row(record.type_name))
}

spec fn keeps_type_of(before: State, after: State, id: Str) -> Bool {
  before.records.row(id)?.type_name == after.records.row(id)?.type_name
}

// Its targets are the same, or some have been cleared.
spec fn keeps_targets(before: State, after: State, id: Str, name: Str) -> Bool {
  keeps_type_of(before, after, id)
    and before.link_types.row(name) == after.link_types.row(name)
    and links_out(before, id, name).has_all(links_out(after, id, name))
    and (links_out(after, id, name).has_all(links_out(before, id, name))
      or after.link_types.row(name)?.on_delete == :clear)
}

spec fn keeps_link(before: State, after: State, link: Link) -> Bool {
  before.has_link(link)
    and before.link_types.row(link.name) == after.link_types.row(link.name)
    and keeps_type_of(before, after, link.source)
    and keeps_type_of(before, after, link.target)
}

pub proof fn stays_valid(before: State, after: State) {
  require is_valid(before)
  require every id: Text {
    has_fitting_values(after, id) or keeps_record(before, after, id)
  }

  require every id: Text, name: Text {
    has_fitting_targets(after, id, name) or keeps_targets(before, after, id, name)
  }

  require every link: Link {
    if after.has_link(link) { link_fits(after, link) or keeps_link(before, after, link) }
  }

  claim is_valid(after)

  // If a record that was checked had taken another's value, that check would have failed.
  prove every id: Text { has_fitting_values(after, id) }

  prove every link: Link {
    if after.has_link(link) { link_fits(after, link) }
  } by {
    link_still_fits(before, after, link)
  }
}

// A target's sources were counted if any of its links was checked. Otherwise it has no new ones.
proof fn link_still_fits(before: State, after: State, link: Link) {
  require after.has_link(link), if before.has_link(link) { link_fits(before, link) }
  require every other: Link {
    if after.has_link(other) { link_fits(after, other) or keeps_link(before, after, other) }
  }

  claim link_fits(after, link)

  cases links_in(before, link.target, link.name).has_all(links_in(after, link.target, link.name))
}
