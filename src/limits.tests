import ./schema { LinkType }
import ./state { Link, Record }

test "a deletion may reach each limit, but not pass it" {
  var state = State {}
  state.link_types.put("parent", LinkType { from: "tag", to: "tag", on_delete: :cascade })
  for id in ["a", "b"] {
    state.records.put(id, Record {
      type_name: "tag",
      values: Map.of_pairs([("word", :text("12345"))]),
    })
  }

  state.links.put(Link { source: "b", name: "parent", target: "a" }, ())
  plan = deletion.plan(state, "a")
  check_size(state, plan, Limits { max_rows: 3, max_value_bytes: 210 })
  expect check_size(state, plan, Limits { max_rows: 2 }) fails error.Error { status: 422, .. }
  expect check_size(state, plan, Limits { max_value_bytes: 209 }) fails error.Error {
    status: 422,
    ..,
  }
}
