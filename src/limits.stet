// How large a deletion may be. It's one change to the store, and so is its restore, which costs
// more. Without a limit well inside the server's own, a group could go to the trash and never fit
// through on the way back.
import error
import server/http
import ./deletion { Plan }
import ./state { State }

pub data Limits {
  max_rows: Int = 50_000,  // records and links together
  max_value_bytes: Int = 25_000_000,
}

// What a value counts for besides its text, since each one has to be indexed and checked.
const bytes_per_value = 100

// For the routes whose work grows with the stored data: a group, a type or one record's links.
pub const large_work: http.Options = http.Options { cpu: 60s, time_limit: 120s, memory: 1 << 30 }

pub const max_body = 256 << 10
pub const max_change_bytes = 256 << 20

pub fn is_within(state: State, plan: Plan, limits: Limits) -> Bool {
  group = plan.group
  rows = group.reasons.size
    + group.own_links.size
    + group.cleared.size
    + group.moved.size
    + plan.blockers.size
  rows <= limits.max_rows
    and group.reasons.keys().sum(id => value_bytes(state, id)) <= limits.max_value_bytes
}

pub fn check_size(state: State, plan: Plan, limits: Limits = Limits {}) {
  if not is_within(state, plan, limits) {
    fail error.new(
      422,
      "This would affect too much at once. Delete it in parts.",
      code: "too_large",
    )
  }
}

fn value_bytes(state: State, id: Str) -> Int {
  state.record(id).values
    .values()
    .sum(value => bytes_per_value + if value is :text(text) { text.size } else { 0 })
}
