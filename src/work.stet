// Which writes are sure to be quick. It takes little time to find out, however large the write is.
import ./budget { for_small_write }
import ./deletion
import ./records { Changes, Targets }
import ./state { State }

// What a write's time grows with.
pub type Work =
  | few_rows
  | creating(links: read Targets)
  | editing(id: Str, changes: read Changes)
  | deleting(root: Str)
  | on_entry(id: Str)  // a restore or a purge
  | defining_type(name: Str)
  | defining_link(name: Str, from: Str)
  | renaming(type_name: Str, field: Str)

pub fn Work.is_small(self, state: State) -> Bool {
  match self {
    :few_rows => true
    :creating(links) => count_targets(links) <= for_small_write.rows
    // An edit checks each link that its record has, whether or not it's named.
    :editing(id, changes) =>
      count_links_from(state, id) + count_named(changes) <= for_small_write.rows
    :deleting(root) => not state.records.has(root) or is_small_group(state, root)
    :on_entry(id) => is_small_entry(state, id)
    :defining_type(name) => is_small_type(state, name)
    :defining_link(name, from) => {
      sources = state.records.count_by(it => it.type_name, from)
      sources + state.links.count_by(it => it.name, name) <= for_small_write.rows
    }
    :renaming(type_name, field) =>
      is_small_type(state, type_name) and not state.trash_uses_field(type_name, field)
  }
}

fn count_targets(lists: Targets) -> Int { lists.values().sum(targets => targets.size) }

fn count_named(changes: Changes) -> Int {
  count_targets(changes.links)
    + count_targets(changes.add_links)
    + count_targets(changes.remove_links)
}

// Stops counting once there are too many.
fn count_links_from(state: State, id: Str) -> Int {
  state.links.all_by(it => it.source).under(id).limit(for_small_write.rows + 1).count()
}

// This does for a handover too, which touches no more than the plain deletion would.
fn is_small_group(state: State, root: Str) -> Bool {
  var seen = Set<Text>(), waiting: List<Text> = [root], left = for_small_write
  while waiting.pop() is some(id) {
    if not seen.add(id) { continue }
    incoming = state.links.all_by(it => it.target).under(id).limit(for_small_write.rows + 1).keys()
    rows = 1 + incoming.size + count_links_from(state, id)
    if not (left.spend_rows(rows) and left.spend_values(state.record(id))) { return false }

    for link in incoming {
      if deletion.on_delete(state, link) == :cascade { waiting.push(link.source) }
    }
  }

  true
}

fn is_small_entry(state: State, id: Str) -> Bool {
  var left = for_small_write
  state.trash.read(id, entry => left.spend_entry(entry)) else true
}

fn is_small_type(state: State, name: Str) -> Bool {
  var left = for_small_write
  for row in state.records.all_with_key(it => it.type_name, name) {
    if not (left.spend_rows(1) and left.spend_values(row.value())) { return false }
  }

  true
}
