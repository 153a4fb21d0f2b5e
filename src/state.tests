// These tests break each rule in `State.rules` on purpose. The routes never do, so nothing else
// would notice if a rule were weakened or removed.

import ./renaming
import ./samples { stamp, tag, tag_type }

fn parent(source: Str, target: Str) -> Link { Link { source, name: "parent", target } }

fn likes(source: Str, target: Str) -> Link { Link { source, name: "likes", target } }

fn sample() -> State {
  var state = State {}
  state.types.put("tag", tag_type(unique: true))
  for word in ["a", "b"] { state.records.put(word, tag(word)) }
  state.link_types.put("parent", LinkType {
    from: "tag",
    to: "tag",
    on_delete: :block,
    max_targets: 1,
  })

  state.links.put(parent("a", "b"), ())
  state.link_types.put("likes", LinkType { from: "tag", to: "tag", on_delete: :clear })
  state.records.put("old", tag("old"))
  state.add_links([parent("old", "b"), likes("b", "old"), likes("b", "a")])
  trash.delete(edit state, "old", none, "old entry", stamp)
  state
}

// Returns the name of the rule that this edit breaks, if there is one.
fn broken_rule(role: Int, make_edit: fn(edit State)) -> Text? {
  broken_rule_from(sample(), role, make_edit)
}

fn broken_rule_from(before: State, role: Int, make_edit: fn(edit State)) -> Text? {
  var after = copy before, tx = saved_state.fake_tx("ann", Moment.epoch(), role)
  make_edit(edit after)
  saved_state.run_rules(before, after, edit tx)
  rule = try tx.broken_rule
  "{rule.text()}"
}

test "only an administrator changes definitions" {
  rule = "only an administrator changes definitions"
  empty = RecordType { fields: Map() }
  expect broken_rule(admin_role, state => state.types.put("note", empty)) is none
  expect broken_rule(0, state => state.types.put("note", empty)) == rule

  cascade = LinkType { from: "tag", to: "tag", on_delete: :cascade }
  expect broken_rule(admin_role, state => state.link_types.put("parent", cascade)) is none
  expect broken_rule(0, state => state.link_types.put("parent", cascade)) == rule
}

test "live records fit their types" {
  rule = "live records fit their types"
  expect broken_rule(0, state => state.records.put("c", tag("c"))) is none
  expect broken_rule(0, state => state.records.put("c", tag("a"))) == rule
  expect broken_rule(admin_role, state => state.types.remove("tag")) == rule
  expect broken_rule(
    0,
    state => _ = state.records.update("a", a => a.values["word"] = :boolean(true)),
  ) == rule
  expect broken_rule(admin_role, state => state.types.put("tag", RecordType { fields: Map() }))
    == rule
}

test "no live record points at a missing one" {
  rule = "no live record points at a missing one"
  expect broken_rule(0, state => state.links.put(parent("b", "a"), ())) is none
  expect broken_rule(0, state => state.links.put(parent("b", "c"), ())) == rule
  expect broken_rule(0, state => state.records.remove(each("a", "b"))) == rule
}

test "live links fit their link types" {
  rule = "live links fit their link types"
  expect broken_rule(0, state => state.links.put(parent("a", "a"), ())) == rule
  needed = LinkType { from: "tag", to: "tag", on_delete: :block, min_targets: 1 }
  expect broken_rule(admin_role, state => state.link_types.put("parent", needed)) == rule
  expect broken_rule(admin_role, state => state.link_types.remove("parent")) == rule
}

const lost = "nothing that's deleted is lost"

test "a deletion has to keep each record as it was, and each link that went with it" {
  expect broken_rule(0, state => trash.delete(edit state, "a", none, "entry", stamp)) is none
  expect broken_rule(0, state => state.links.remove(parent("a", "b"))) is none
  expect broken_rule(each(0, admin_role), state => {
    trash.delete(edit state, "a", none, "entry", stamp)
    match each(0..5) {
      0 => state.trash.remove("entry")
      1 => _ = state.trash.update("entry", entry => entry.records.clear())
      2 => _ = state.trash.update("entry", entry => entry.records["a"] = tag("changed"))
      3 => _ = state.trash.update("entry", entry => entry.group.own_links.clear())
      else => _ = state.trash.update("entry", entry => entry.group.cleared.clear())
    }
  }) == lost

  expect broken_rule(0, state => {
    state.remove_links([parent("a", "b"), likes("b", "a")])
    state.records.remove("a")
  }) == lost
}

test "a restore has to bring back each record as it was, and each link" {
  role = each(0, admin_role)
  expect broken_rule(role, state => trash.restore(edit state, "old entry")) is none
  expect broken_rule(role, state => {
    trash.restore(edit state, "old entry")
    match each(0..3) {
      0 => state.records.put("old", tag("changed"))
      1 => state.links.remove(parent("old", "b"))
      else => state.links.remove(likes("b", "old"))
    }
  }) == lost
}

test "a handover has to keep each link that it moved, and its restore has to bring that back" {
  is_dropped = each(false, true)
  expect broken_rule(0, state => {
    state.records.put("c", tag("c"))
    trash.delete(edit state, "b", none, "entry", stamp, heir: "c")
    if is_dropped {
      _ = state.trash.update("entry", entry => entry.group.moved.clear())
    }
  }) == if is_dropped { lost } else { none }

  var handed = sample()
  handed.records.put("c", tag("c"))
  trash.delete(edit handed, "b", none, "entry", stamp, heir: "c")
  expect broken_rule_from(handed, 0, state => {
    trash.restore(edit state, "entry")
    if is_dropped { state.links.remove(parent("a", "b")) }
  }) == if is_dropped { lost } else { none }
}

test "only an administrator's purge drops an entry, and nothing but a rename edits one" {
  expect broken_rule(admin_role, state => trash.purge(edit state, "old entry")) is none
  expect broken_rule(0, state => trash.purge(edit state, "old entry")) == lost

  role = each(0, admin_role)
  expect broken_rule(role, state => state.trash.remove("old entry")) == lost
  expect broken_rule(role, state => {
    _ = state.trash.update("old entry", entry => entry.group.cleared.clear())
  }) == lost

  // A purge of one entry doesn't excuse the loss of another.
  expect broken_rule(role, state => {
    state.last_purged.put("another entry", ())
    state.trash.remove("old entry")
  }) == lost
}

test "a rename may change just that field's name in an entry" {
  rename = renaming.Rename { type_name: "tag", from: "word", to: "term" }
  expect broken_rule(admin_role, state => _ = renaming.rename_field(edit state, rename)) is none
  expect broken_rule(0, state => _ = renaming.rename_field(edit state, rename))
    == "only an administrator changes definitions"

  expect broken_rule(admin_role, state => {
    _ = renaming.rename_field(edit state, rename)
    _ = state.trash.update("old entry", entry => match each(0..7) {
      0 => entry.records["old"].values["term"] = :text("changed")
      1 => entry.records["old"].values["word"] = :text("old")
      2 => entry.records["old"].values.clear()
      3 => entry.records["old"].type_name = "note"
      4 => entry.records.clear()
      5 => entry.group.cleared.clear()
      else => entry.deleted.by = "bo"
    })
  }) == lost

  // The definition has to change with it.
  expect broken_rule(admin_role, state => {
    _ = state.trash.update("old entry", entry => {
      entry.records["old"].values = Map.of_pairs([("term", :text("old"))])
    })
  }) == lost
}

test "administrators whom an earlier version added come first, in the order of their ids" {
  var state = State {}
  for id in ["m2", "m1"] { state.number_admin(id) }
  ids: List<Text> = ["m1", "m2", "m4", "m3"]
  expect ids.sorted_by(id => state.admin_place(id)) == ["m3", "m4", "m2", "m1"]
}
