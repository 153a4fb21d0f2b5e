import error
import ./deletion { check_size }
import ./renaming { Rename, rename_field }
import ./samples { stamp, tag, tag_type }
import ./schema { LinkType }
import ./trash
import ./state { Link, Record }

// Each of these is tight in one way only.
fn rows(count: Int) -> Budget { Budget { ..for_deletion, rows: count } }

fn value_bytes(count: Int) -> Budget { Budget { ..for_deletion, value_bytes: count } }

test "a deletion may reach each limit, but not pass it" {
  var state = State {}
  state.link_types.put("parent", LinkType { from: "tag", to: "tag", on_delete: :cascade })
  for id in ["a", "b"] { state.records.put(id, tag("12345")) }

  state.links.put(Link { source: "b", name: "parent", target: "a" }, ())
  plan = deletion.plan(state, "a")
  check_size(state, plan, Budget { rows: 3, value_bytes: 210 })
  expect check_size(state, plan, rows(2)) fails error.Error { status: 422, .. }
  expect check_size(state, plan, value_bytes(209)) fails error.Error { status: 422, .. }
}

test "a link into the group counts, and so does a value that isn't a text" {
  var state = State {}
  on_delete: schema.OnDelete = each(:clear, :block)
  state.link_types.put("likes", LinkType { from: "tag", to: "tag", on_delete })
  for id in ["a", "b"] {
    state.records.put(id, Record {
      type_name: "tag",
      values: Map.of_pairs([("word", :text("é")), ("is_new", :boolean(true))]),
    })
  }

  state.links.put(Link { source: "b", name: "likes", target: "a" }, ())
  plan = deletion.plan(state, "a")
  expect Budget { rows: 2, value_bytes: 202 }.covers_plan(state, plan)
  expect not rows(1).covers_plan(state, plan)
  expect not value_bytes(201).covers_plan(state, plan)
}

test "a moved link counts once, whether or not its source has the heir" {
  var state = State {}
  state.link_types.put("parent", LinkType { from: "tag", to: "tag", on_delete: :cascade })
  for id in ["a", "b", "heir"] {
    state.records.put(id, Record { type_name: "tag", values: Map() })
  }

  state.links.put(Link { source: "b", name: "parent", target: "a" }, ())
  if each(false, true) {
    state.links.put(Link { source: "b", name: "parent", target: "heir" }, ())
  }

  plan = deletion.plan(state, "a", "heir")
  expect rows(2).covers_plan(state, plan)
  expect not rows(1).covers_plan(state, plan)
}

// The tag "a" is live, and "b" is in the trash with a note that points at it. Each of the three has
// one value of 5 bytes. The tags "c" and "d", of which "d" is in the trash, have none.
fn tags_to_rename() -> State {
  var state = State {}
  for name in ["tag", "note"] { state.types.put(name, tag_type()) }

  for (id, type_name) in [("a", "tag"), ("b", "tag"), ("note", "note")] {
    state.records.put(id, Record { ..tag("12345"), type_name })
  }

  for id in ["c", "d"] {
    state.records.put(id, Record { type_name: "tag", values: Map() })
  }

  state.link_types.put("about", LinkType { from: "note", to: "tag", on_delete: :cascade })
  state.links.put(Link { source: "note", name: "about", target: "b" }, ())
  for id in ["b", "d"] { trash.delete(edit state, id, none, id, stamp) }

  state
}

test "a rename counts the live records that have a value, and all of each entry that has one" {
  var state = tags_to_rename()
  rename = Rename { type_name: "tag", from: "word", to: "term" }
  for most in [rows(3), value_bytes(314)] {
    expect rename_field(edit state, rename, most) fails error.Error { status: 422, .. }
  }

  expect rename_field(edit state, rename, Budget { rows: 4, value_bytes: 315 }).fields.keys()
    == ["term"]
}

test "a field of any size may keep its own name" {
  var state = tags_to_rename()
  same = Rename { type_name: "tag", from: "word", to: "word" }
  expect rename_field(edit state, same, rows(0)).fields.keys() == ["word"]
}
