// budget.stet counts a group's records, links and values. If the cost of its restore grew with
// anything else, a group could go to the trash and not come back. These tests measure that cost in
// bytes allocated, which unlike time is the same on every run.
import sim
import server/saved_state
import ./samples { stamp, tag, tag_type }
import ./schema { Field, LinkType, Name, RecordType }

type Few = Int where 0 <= it <= 3

// What else there is by the day of the restore, in hundreds.
data Surroundings {
  links_out: Few = 0,
  links_in: Few = 0,
  other_types: Few = 0,
  live_records: Few = 0,
}

fn link_type(from: Name, to: Name) -> LinkType {
  LinkType { from, to, on_delete: :cascade, max_targets: 1, max_sources: 999 }
}

// Returns a state whose trash has a group of this many tags, as "entry".
fn with_deleted_group(size: Size, around: Surroundings) -> State {
  var state = State {}
  for name in ["tag", "note"] { state.types.put(name, tag_type(unique: true)) }
  state.link_types.put("parent", link_type("tag", "tag"))
  for n in 0..size {
    state.records.put("{n}", tag("{n}"))
    state.links.put(Link { source: "{n}", name: "parent", target: "0" }, ())
  }

  delete(edit state, "0", none, "entry", stamp)
  for n in 0..100 * around.links_out { state.link_types.put("out{n}", link_type("tag", "note")) }
  for n in 0..100 * around.links_in { state.link_types.put("in{n}", link_type("note", "tag")) }
  for n in 0..100 * around.other_types { state.types.put("other{n}", tag_type(unique: true)) }
  for n in 0..100 * around.live_records { state.records.put("live{n}", tag("{size + n}")) }
  state
}

// This includes the rules, which other writers wait for too.
fn cost_of_restore(before: State) -> Int {
  var after = copy before, tx = saved_state.fake_tx("ann", Moment.epoch(), 0)
  sim.bytes_allocated(() => {
    restore(edit after, "entry")
    saved_state.run_rules(before, after, edit tx)
    expect tx.broken_rule is none
  })
}

fn cost_of_100_more_records(around: Surroundings) -> Int {
  cost_of_restore(with_deleted_group(200, around))
    - cost_of_restore(with_deleted_group(100, around))
}

test "a record costs about the same to restore, whatever else there is" (around: Surroundings) {
  set_time_limit(5m)
  expect 0 < cost_of_100_more_records(around) <= 2 * cost_of_100_more_records(Surroundings {})
}

type FieldCount = Int where 0 <= it < 100

// Reasons to refuse every record of the group.
data Obstacles { required_fields: FieldCount, required_links: Few, all_taken: Bool }

test "a refused restore costs less than one that goes ahead" (obstacles: Obstacles) {
  set_time_limit(5m)
  Obstacles { required_fields, required_links, all_taken } = obstacles
  size = 200
  var state = with_deleted_group(size, Surroundings {}), fields = tag_type(unique: true).fields
  allowed = cost_of_restore(state)

  for n in 0..required_fields { fields["needed{n}"] = Field { kind: :text, required: true } }
  state.types.put("tag", RecordType { fields })
  for n in 0..100 * required_links {
    state.link_types.put("needed{n}", LinkType { ..link_type("tag", "note"), min_targets: 1 })
  }

  // One value is always taken, so that there's always a refusal.
  for n in 0..if all_taken { size } else { 1 } { state.records.put("rival{n}", tag("{n}")) }
  refused = sim.bytes_allocated(() => {
    expect restore(edit state, "entry") fails error.Error { status: 409, .. }
  })

  expect refused < allowed
}
