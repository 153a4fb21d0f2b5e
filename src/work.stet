// Which writes are sure to be quick. It takes little time to find out, however large the write is.
import ./deletion
import ./limits { row_count, value_bytes }
import ./records { Changes, Targets }
import ./state { State }

// This is a hundredth of the largest deletion, and takes about 0.2 s at most.
const max_rows = 500
const max_value_bytes = 250_000

// What a write's time grows with.
pub type Work =
  | few_rows
  | creating(links: read Targets)
  | editing(id: Str, changes: read Changes)
  | deleting(root: Str)
  | on_entry(id: Str)  // a restore or a purge
  | defining_type(name: Str)
  | defining_link(name: Str, from: Str)
  | renaming(type_name: Str, field: Str)

pub fn Work.is_small(self, state: State) -> Bool {
  match self {
    :few_rows => true
    :creating(links) => count_targets(links) <= max_rows
    // An edit checks each link that its record has, whether or not it's named.
    :editing(id, changes) => count_links_from(state, id) + count_named(changes) <= max_rows
    :deleting(root) => not state.records.has(root) or is_small_group(state, root)
    :on_entry(id) => is_small_entry(state, id)
    :defining_type(name) => is_small_type(state, name)
    :defining_link(name, from) => {
      sources = state.records.count_by(it => it.type_name, from)
      sources + state.links.count_by(it => it.name, name) <= max_rows
    }
    :renaming(type_name, field) =>
      is_small_type(state, type_name) and not state.trash_uses_field(type_name, field)
  }
}

fn count_targets(lists: Targets) -> Int { lists.values().sum(targets => targets.size) }

fn count_named(changes: Changes) -> Int {
  count_targets(changes.links)
    + count_targets(changes.add_links)
    + count_targets(changes.remove_links)
}

// Stops counting once there are too many.
fn count_links_from(state: State, id: Str) -> Int {
  state.links.all_by(it => it.source).under(id).limit(max_rows + 1).count()
}

// This does for a handover too, which touches no more than the plain deletion would.
fn is_small_group(state: State, root: Str) -> Bool {
  var seen = Set<Text>(), waiting: List<Text> = [root], rows = 0, bytes = 0
  while waiting.pop() is some(id) {
    if not seen.add(id) { continue }
    incoming = state.links.all_by(it => it.target).under(id).limit(max_rows + 1).keys()
    rows += 1 + incoming.size + count_links_from(state, id)
    bytes += value_bytes(state.record(id))
    if rows > max_rows or bytes > max_value_bytes { return false }

    for link in incoming {
      if deletion.on_delete(state, link) == :cascade { waiting.push(link.source) }
    }
  }

  true
}

fn is_small_entry(state: State, id: Str) -> Bool {
  state.trash.read(id, entry => {
    row_count(entry.group) <= max_rows
      and entry.records.values().sum(record => value_bytes(record)) <= max_value_bytes
  }) else true
}

fn is_small_type(state: State, name: Str) -> Bool {
  var rows = 0, bytes = 0
  for row in state.records.all_with_key(it => it.type_name, name) {
    rows += 1
    bytes += value_bytes(row.value())
    if rows > max_rows or bytes > max_value_bytes { return false }
  }

  true
}
