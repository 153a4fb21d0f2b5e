// How a write's size is counted, and the three bounds on it.
import ./deletion { Group, Plan }
import ./state { Record, State }
import ./trash { Entry }

// How much a write may still touch. A row is a record or a link.
pub data Budget { rows: Int, value_bytes: Int }

// A deletion is one change to the store. So is its restore, which costs more. Without a limit well
// inside the server's own, a group could go to the trash and never fit through on the way back.
pub const for_deletion = Budget { rows: 50_000, value_bytes: 25_000_000 }

// This has room for 50,000 records of a few short values, and for a trash besides. Looking up a
// unique value gets slower as a change grows, so much more could run out of time.
pub const for_rename = Budget { rows: 150_000, value_bytes: 75_000_000 }

// A write within this may share its turn. It's a hundredth of the largest deletion, and takes about
// 0.2 s at most.
pub const for_small_write = Budget { rows: 500, value_bytes: 250_000 }

// What a value counts for besides its text, since each one has to be indexed and checked.
const bytes_per_value = 100

// Each `spend_` method returns false once the budget is overdrawn, so that its caller can stop
// counting there.
pub fn Budget.spend_rows(edit self, count: Int) -> Bool {
  @rows -= count
  @rows >= 0
}

pub fn Budget.spend_values(edit self, record: Record) -> Bool {
  for _, value in record.values {
    @value_bytes -= bytes_per_value + if value is :text(text) { text.size } else { 0 }
  }

  @value_bytes >= 0
}

// An entry is saved whole, so all of it counts.
pub fn Budget.spend_entry(edit self, entry: Entry) -> Bool {
  @spend_rows(row_count(entry.group)) and entry.records.all((_, record) => @spend_values(record))
}

fn row_count(group: Group) -> Int {
  group.reasons.size + group.own_links.size + group.cleared.size + group.moved.size
}

pub fn Budget.covers_plan(self, state: State, plan: Plan) -> Bool {
  var left = copy self
  left.spend_rows(row_count(plan.group) + plan.blockers.size)
    and plan.group.reasons.all((id, _) => left.spend_values(state.record(id)))
}

// Whether one change may save these live records and entries again.
pub fn Budget.covers_rewrite(self, state: State, ids: [Text], entry_ids: [Text]) -> Bool {
  var left = copy self
  left.spend_rows(ids.size)
    and ids.all(id => left.spend_values(state.record(id)))
    and entry_ids.all(id => left.spend_entry(state.entry(id)))
}
