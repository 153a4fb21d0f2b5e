// How large a deletion or a rename may be, since each is one change to the store. So is a restore,
// which costs more than its deletion. Without a limit well inside the server's own, a group could
// go to the trash and never fit through on the way back.
import error
import server/http
import ./deletion { Group, Plan }
import ./state { Record, State }

pub data Limits {
  max_rows: Int = 50_000,  // records and links together
  max_value_bytes: Int = 25_000_000,
}

// This has room for 50,000 records of a few short values, and for a trash besides. Looking up a
// unique value gets slower as a change grows, so much more could run out of time.
pub const for_rename = Limits { max_rows: 150_000, max_value_bytes: 75_000_000 }

// What a value counts for besides its text, since each one has to be indexed and checked.
const bytes_per_value = 100

// How long a write may take once it has its turn, and how long it may wait for that.
pub const max_work = 120s
pub const max_wait = 120s

// A request's own limit leaves room for both, so that waiting never cuts its work short.
pub const patient: http.Options = http.Options { time_limit: max_wait + max_work + 10s }

// For the routes whose work grows with the stored data: a group, a type or one record's links.
pub const large_work: http.Options = http.Options { ..patient, cpu: 60s, memory: 1 << 30 }

pub const max_body = 256 << 10
pub const max_change_bytes = 256 << 20

pub fn is_within(state: State, plan: Plan, limits: Limits) -> Bool {
  row_count(plan.group) + plan.blockers.size <= limits.max_rows
    and plan.group.reasons.keys().sum(id => value_bytes(state.record(id))) <= limits.max_value_bytes
}

pub fn check_size(state: State, plan: Plan, limits: Limits = Limits {}) {
  if not is_within(state, plan, limits) {
    fail error.new(
      422,
      "This would affect too much at once. Delete it in parts.",
      code: "too_large",
    )
  }
}

// Whether one change may save these live records and entries again. An entry is saved whole, so all
// of it counts.
pub fn can_rewrite(state: State, ids: [Text], entry_ids: [Text], limits: Limits) -> Bool {
  var rows: Int = ids.size, bytes = ids.sum(id => value_bytes(state.record(id)))
  for id in entry_ids {
    entry = state.entry(id)
    rows += row_count(entry.group)
    bytes += entry.records.values().sum(record => value_bytes(record))
  }

  rows <= limits.max_rows and bytes <= limits.max_value_bytes
}

pub fn row_count(group: Group) -> Int {
  group.reasons.size + group.own_links.size + group.cleared.size + group.moved.size
}

pub fn value_bytes(record: Record) -> Int {
  record.values.values()
    .sum(value => bytes_per_value + if value is :text(text) { text.size } else { 0 })
}
