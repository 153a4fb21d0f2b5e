import ./schema { LinkType }
import ./state { Link, Record }

test "a deletion may reach each limit, but not pass it" {
  var state = State {}
  state.link_types.put("parent", LinkType { from: "tag", to: "tag", on_delete: :cascade })
  for id in ["a", "b"] {
    state.records.put(id, Record {
      type_name: "tag",
      values: Map.of_pairs([("word", :text("12345"))]),
    })
  }

  state.links.put(Link { source: "b", name: "parent", target: "a" }, ())
  plan = deletion.plan(state, "a")
  check_size(state, plan, Limits { max_rows: 3, max_value_bytes: 210 })
  expect check_size(state, plan, Limits { max_rows: 2 }) fails error.Error { status: 422, .. }
  expect check_size(state, plan, Limits { max_value_bytes: 209 }) fails error.Error {
    status: 422,
    ..,
  }
}

test "a link into the group counts, and so does a value that isn't a text" {
  var state = State {}
  on_delete: schema.OnDelete = each(:clear, :block)
  state.link_types.put("likes", LinkType { from: "tag", to: "tag", on_delete })
  for id in ["a", "b"] {
    state.records.put(id, Record {
      type_name: "tag",
      values: Map.of_pairs([("word", :text("é")), ("is_new", :boolean(true))]),
    })
  }

  state.links.put(Link { source: "b", name: "likes", target: "a" }, ())
  plan = deletion.plan(state, "a")
  expect is_within(state, plan, Limits { max_rows: 2, max_value_bytes: 202 })
  expect not is_within(state, plan, Limits { max_rows: 1 })
  expect not is_within(state, plan, Limits { max_value_bytes: 201 })
}

test "a moved link counts once, whether or not its source has the heir" {
  var state = State {}
  state.link_types.put("parent", LinkType { from: "tag", to: "tag", on_delete: :cascade })
  for id in ["a", "b", "heir"] {
    state.records.put(id, Record { type_name: "tag", values: Map() })
  }

  state.links.put(Link { source: "b", name: "parent", target: "a" }, ())
  if each(false, true) {
    state.links.put(Link { source: "b", name: "parent", target: "heir" }, ())
  }

  plan = deletion.plan(state, "a", "heir")
  expect is_within(state, plan, Limits { max_rows: 2 })
  expect not is_within(state, plan, Limits { max_rows: 1 })
}
