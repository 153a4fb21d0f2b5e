// A write that's wrongly called small can be made to fail by any other. These tests measure work in
// bytes allocated, which unlike time is the same on every run.
import sim
import ./definitions
import ./renaming { Rename }
import ./samples { stamp, tag, tag_type }
import ./schema { LinkType }
import ./state { Link, Record }
import ./trash

const likes = LinkType { from: "tag", to: "tag", on_delete: :clear }

// How the other tags are tied to the tag "0".
type Shape = apart | children | chain | liking | liked | liked_by_child

fn tags(shape: Shape, count: Size, word_size: Size = 1) -> State {
  var state = State {}
  state.types.put("tag", tag_type())
  state.link_types.put("likes", likes)
  state.link_types.put("parent", LinkType { ..likes, on_delete: :cascade })
  record = tag("x".repeat(word_size))
  for id in ["heir", "child"] + List.filled_by(count + 1, n => "{n}") {
    state.records.put(id, record)
  }

  state.links.put(Link { source: "child", name: "parent", target: "0" }, ())
  for n in 1..=count {
    link = match shape {
      :apart => continue
      :children => Link { source: "{n}", name: "parent", target: "0" }
      :chain => Link { source: "{n}", name: "parent", target: "{n - 1}" }
      :liking => Link { source: "{n}", name: "likes", target: "0" }
      :liked => Link { source: "0", name: "likes", target: "{n}" }
      :liked_by_child => Link { source: "child", name: "likes", target: "{n}" }
    }

    state.links.put(link, ())
  }

  state
}

type Write =
  | edit_root
  | delete
  | hand_over
  | restore
  | purge
  | put_type
  | put_link
  | rename
  | rename_deleted

// Returns the cost of the write if it's called small.
fn cost_if_small(take start: State, write: Write) -> Int? {
  var state = start
  if write is :restore | :purge | :rename_deleted {
    trash.delete(edit state, "0", none, "entry", stamp)
  }

  changes = Changes {}
  work: Work = match write {
    :edit_root => :editing("0", changes)
    :delete | :hand_over => :deleting("0")
    :restore | :purge => :on_entry("entry")
    :put_type => :defining_type("tag")
    :put_link => :defining_link("likes", "tag")
    :rename | :rename_deleted => :renaming("tag", "word")
  }

  if not work.is_small(state) { return none }
  sim.bytes_allocated(() => match write {
    :edit_root => records.change(edit state, "0", changes)
    :delete => trash.delete(edit state, "0", none, "entry", stamp)
    :hand_over => trash.delete(edit state, "0", none, "entry", stamp, heir: "heir")
    :restore => trash.restore(edit state, "entry")
    :purge => trash.purge(edit state, "entry")
    :put_type => definitions.put_type(edit state, "tag", tag_type())
    :put_link => definitions.put_link_type(edit state, "likes", likes)
    :rename | :rename_deleted => {
      _ = renaming.rename_field(edit state, Rename { type_name: "tag", from: "word", to: "term" })
    }
  })
}

test "a write whose cost keeps growing with the data isn't called small" {
  set_time_limit(5m)
  (shape, write) = (each(Shape.all), each(Write.all))
  if cost_if_small(tags(shape, 2_000), write) is some(cost) {
    // A copy of a State that's in no store costs more with each row, so both have as many records.
    var fewer = tags(shape, 200)
    for n in 0..1_800 {
      fewer.records.put("note{n}", Record { ..fewer.record("0"), type_name: "note" })
    }

    expect cost_if_small(fewer, write) is some(less) and cost <= 2 * less
  }
}

test "a write on a few records is small, unless it rewrites the trash or their values are long" {
  write = each(Write.all)
  expect (cost_if_small(tags(each(Shape.all), 50), write) is none) == (write == :rename_deleted)
  expect (cost_if_small(tags(:children, 50, word_size: 10_000), write) is none)
    == (write is not :edit_root | :put_link)
}

test "the targets that a request names count too" {
  state = tags(:apart, 0)
  count = each(500, 501)
  lists: Targets = Map.of_pairs([("likes", List.filled(count, records.Id("heir")))])
  changes =
    each(Changes { links: lists }, Changes { add_links: lists }, Changes { remove_links: lists })
  expect Work.creating(lists).is_small(state) == (count == 500)
  expect Work.editing("0", changes).is_small(state) == (count == 500)
}
