// Works out a deletion that hands the links to its record to another one, the heir.
import error
import ./deletion { Group, Move, Plan, Reason, on_delete }
import ./fit
import ./problems { Problem, max_listed }
import ./state { Link, State }

pub fn check_heir(state: State, root: Str, heir: Str) {
  if heir == root or state.type_name(heir) != state.type_name(root) {
    fail error.new(
      422,
      "The heir must be another live record of the same type.",
      code: "invalid_heir",
    )
  }
}

pub fn plan(state: State, root: Str, heir: Str) -> Plan {
  incoming = state.links_to(root).filter(link => link.source != root)
  var moved = Map<Link, Move>()
  for link in incoming {
    if link.source != heir {
      moved[link] = Move { had_heir: state.links.has(Link { ..link, target: heir }) }
    }
  }

  // The heir has to stay, so its own link to the root blocks even if it's set to cascade.
  from_heir = incoming.filter(link => link.source == heir)
  cleared = from_heir.filter(link => on_delete(state, link) == :clear)
  blockers = from_heir.filter(link => on_delete(state, link) != :clear)

  var reasons = Map<Text, Reason>()
  reasons[root] = Reason { link: none, depth: 0 }
  own_links = state.links_from(root)
  Plan { group: Group { root, reasons, own_links, cleared, heir, moved }, blockers }
}

// What wouldn't fit once the links had moved. The heir may have too many sources, and a source that
// already had the heir may have too few targets.
pub fn conflicts(state: State, group: Group) -> List<Problem> {
  if group.moved.is_empty() { return [] }

  added = group.added_links()
  var draft = copy state

  // allow(lost-edit): this is a dry run, which a preview makes too.
  draft.remove_links(group.links())
  draft.add_links(added)
  found = fit.link_problems(draft, added) + fit.count_problems(draft, group.moved.keys())
  copy found.first_items(max_listed)
}

// A restore waits for the heir even if no link moved. An heir that came back afterwards could bring
// with it the links that the restore has to remove.
pub fn missing_heir(state: State, group: Group) -> List<Problem> {
  heir = group.heir else return []
  if state.records.has(heir) { return [] }
  trash_entry = state.trash_entry_of(heir)
  [Problem { problem: :missing_record, record: group.root, other: heir, trash_entry }]
}
