// A handover is a deletion that hands the links to its record to another one, the heir. This has
// its plan, the links to the heir that it leaves, and what those mean for its restore.
import error
import ./deletion { Group, Move, Plan, Reason, does, on_delete }
import ./fit
import ./problems { Problem, max_listed }
import ./state { Link, State }
import ./staying_valid { stays_valid }
import ./validity { count_fits, is_valid, link_fits }

// ## The plan

pub spec fn can_inherit(state: State, root: Str, heir: Str) -> Bool {
  heir != root
    and state.records.row(heir) is some(record)
    and state.records.row(root)?.type_name == record.type_name
}

// The end result, in words that don't depend on a plan. Only the root is gone, with the links that
// touch it. Each other record but the heir that pointed at it points at the heir, by the same link.
pub spec fn is_handed_over(before: State, after: State, root: Text, heir: Text) -> Bool {
  identical(after.types, before.types)
    and identical(after.link_types, before.link_types)
    and (every id: Text {
      identical(after.records.row(id), if id == root { none } else { before.records.row(id) })
    })
    and every link: Link {
      after.has_link(link)
        == (link.source != root
          and link.target != root
          and (before.has_link(link)
            or (link.target == heir
              and link.source != heir
              and before.has_link(Link { ..link, target: root }))))
    }
}

pub fn check_heir(state: State, root: Str, heir: Str) {
  claim if state.records.row(root) is not none { succeeds == can_inherit(state, root, heir) }

  if heir == root or state.type_name(heir) != state.type_name(root) {
    fail error.new(
      422,
      "The heir must be another live record of the same type.",
      code: "invalid_heir",
    )
  }
}

// The group has just the root, and each link that touches the root is in the right list.
pub spec fn is_planned(state: State, group: Group, heir: Text) -> Bool {
  root = group.root
  group.heir == heir
    and (every id: Text { group.reasons.has(id) == (id == root) })
    and (every link: Link {
      group.own_links.has(link) == (state.has_link(link) and link.source == root)
    })
    and (every link: Link {
      group.cleared.has(link)
        == (does(state, link, :clear)
          and link.target == root
          and link.source != root
          and link.source == heir)
    })
    and (every link: Link {
      group.moved.has(link)
        == (state.has_link(link)
          and link.target == root
          and link.source != root
          and link.source != heir)
    })
    and every link: Link {
      if group.moved.get(link) is some(move) {
        move.had_heir == state.has_link(Link { ..link, target: heir })
      }
    }
}

// Whether this is a link from the heir to the root that can't be cleared.
pub spec fn blocks(state: State, link: Link, root: Str, heir: Str) -> Bool {
  state.has_link(link)
    and link.target == root
    and link.source != root
    and link.source == heir
    and not does(state, link, :clear)
}

pub fn plan(state: State, root: Str, heir: Text) -> Plan {
  claim result.group.root == root and is_planned(state, result.group, heir)
  claim deletion.is_justified(state, root, result.group.reasons)
  claim every link: Link { result.blockers.has(link) == blocks(state, link, root, heir) }

  incoming = state.links_to(root).filter(link => link.source != root)
  var moved = Map<Link, Move>()
  for at, link in incoming {
    invariant every done: Link {
      moved.has(done) == (incoming[..at].has(done) and done.source != heir)
    }

    invariant every done: Link {
      if moved.get(done) is some(move) {
        move.had_heir == state.has_link(Link { ..done, target: heir })
      }
    }

    if link.source != heir {
      moved[link] = Move { had_heir: state.links.has(Link { ..link, target: heir }) }
    }
  }

  // The heir has to stay, so its own link to the root blocks even if it's set to cascade.
  from_heir = incoming.filter(link => link.source == heir)
  cleared = from_heir.filter(link => on_delete(state, link) == :clear)
  blockers = from_heir.filter(link => on_delete(state, link) != :clear)

  var reasons = Map<Text, Reason>()
  reasons[root] = Reason { link: none, depth: 0 }
  own_links = state.links_from(root)
  Plan { group: Group { root, reasons, own_links, cleared, heir, moved }, blockers }
}

pub spec fn is_unblocked(state: State, group: Group, heir: Text) -> Bool {
  can_inherit(state, group.root, heir)
    and is_planned(state, group, heir)
    and every link: Link { not blocks(state, link, group.root, heir) }
}

// What wouldn't fit once the links had moved. The heir may have too many sources, and a source that
// already had the heir may have too few targets.
pub fn conflicts(state: State, group: Group) -> List<Problem> {
  claim if group.heir is none { result.is_empty() }

  // There's a conflict exactly when the end result wouldn't fit the definitions.
  claim if group.heir is some(heir) and is_valid(state) and is_unblocked(state, group, heir) {
    every after: State {
      if is_handed_over(state, after, group.root, heir) { result.is_empty() == is_valid(after) }
    }
  }

  heir = group.heir else return []

  added = added_links(group)
  var draft = copy state

  // allow(lost-edit): this is a dry run, which a preview makes too.
  draft.records.remove(group.root)
  draft.remove_links(group.links())
  draft.add_links(added)
  found = fit.link_problems(draft, added) + fit.count_problems(draft, group.moved.keys())
  prove if is_valid(state) and is_unblocked(state, group, heir) {
    is_handed_over(state, draft, group.root, heir) and found.is_empty() == is_valid(draft)
  } by {
    only_moves_can_misfit(state, draft, group, heir)
  }

  // Any other end result has the same rows as the draft.
  prove every after: State {
    if is_handed_over(state, draft, group.root, heir)
        and is_handed_over(state, after, group.root, heir) {
      is_valid(after) == is_valid(draft)
    }
  } by {
    if is_valid(after) { stays_valid(after, draft) }
    if is_valid(draft) { stays_valid(draft, after) }
  }

  copy found.first_items(max_listed)
}

// Why `conflicts` has to check only the links that move.
proof fn only_moves_can_misfit(before: State, after: State, group: Group, heir: Text) {
  require is_valid(before), is_unblocked(before, group, heir)
  require is_handed_over(before, after, group.root, heir)

  spec moves_fit = (every link: Link {
    if adds(group, link) { link_fits(after, link) }
  })
    and every link: Link {
      if group.moved.has(link) { count_fits(after, link.source, link.name) }
    }

  claim is_valid(after) == moves_fit

  adds_what_is_missing(before, group, heir)
  if moves_fit { stays_valid(before, after) }
}

// ## The links to the heir

// For each link that moves, its source ends up with one to the heir. The handover *adds* that link,
// and its restore removes it. Or, if the source had it already, the handover *reuses* it.
pub spec fn adds(group: Group, link: Link) -> Bool { takes_over(group, link, had_heir: false) }

pub spec fn reuses(group: Group, link: Link) -> Bool { takes_over(group, link, had_heir: true) }

spec fn takes_over(group: Group, link: Link, had_heir: Bool) -> Bool {
  group.heir == link.target and any was: Link {
    group.moved.get(was) is some(move)
      and move.had_heir == had_heir
      and was.source == link.source
      and was.name == link.name
  }
}

pub fn added_links(group: Group) -> List<Link> {
  claim every link: Link { result.has(link) == adds(group, link) }

  links_to_heir(group, had_heir: false)
}

pub fn reused_links(group: Group) -> List<Link> {
  claim every link: Link { result.has(link) == reuses(group, link) }

  links_to_heir(group, had_heir: true)
}

fn links_to_heir(group: Group, had_heir: Bool) -> List<Link> {
  claim every link: Link { result.has(link) == takes_over(group, link, had_heir) }

  heir = group.heir else return []
  group.moved.filter_map((link, move) => if move.had_heir == had_heir {
    Link { ..link, target: heir }
  } else {
    none
  })
}

// Going by `had_heir` is the same as going by the links that were there.
pub proof fn adds_what_is_missing(state: State, group: Group, heir: Text) {
  require is_planned(state, group, heir)
  claim every link: Link {
    adds(group, link)
      == (link.target == heir
        and not state.has_link(link)
        and group.moved.has(Link { ..link, target: group.root }))
  }
}

// ## What stops its restore

// Whether a handover in the trash reuses this link, and is later than the entry. Entries' ids are
// in the order that they were made.
pub spec fn is_reused_after(state: State, link: Link, entry_id: Str) -> Bool {
  any later_id: Text {
    later_id > entry_id and state.trash.row(later_id) is some(later) and reuses(later.group, link)
  }
}

// Returns the newest such handover's entry.
fn last_reuse_after(state: State, link: Link, entry_id: Str) -> Text? {
  claim (result is not none) == is_reused_after(state, link, entry_id)

  state.trash.all_with_key(it => it.reused_link, link).keys().last_where(id => id > entry_id)
}

// Whether the entry's restore would remove a link that a later handover reuses.
pub spec fn removes_reused_link(state: State, entry_id: Str, group: Group) -> Bool {
  any link: Link {
    adds(group, link) and state.has_link(link) and is_reused_after(state, link, entry_id)
  }
}

// Replies call each of these `needed_by_handover`.
pub fn reuse_problems(state: State, entry_id: Str, group: Group) -> List<Problem> {
  claim result.is_empty() == not removes_reused_link(state, entry_id, group)

  added_links(group).filter_map(link => {
    if not state.links.has(link) { return none }
    trash_entry = try last_reuse_after(state, link, entry_id)
    Problem { ..fit.about(link, :needed_by_handover), trash_entry }
  })
}

// A restore waits for the heir even if no link moved. An heir that came back afterwards could bring
// with it the links that the restore has to remove.
pub fn missing_heir(state: State, group: Group) -> List<Problem> {
  claim result.is_empty() == (group.heir is not some(id) or state.records.row(id) is not none)

  heir = group.heir else return []
  if state.records.has(heir) { return [] }
  trash_entry = state.trash_entry_of(heir)
  [Problem { problem: :missing_record, record: group.root, other: heir, trash_entry }]
}
