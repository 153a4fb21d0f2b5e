// The limits on a request: how long it may wait and work, its memory, and its bytes. How many
// records and links a write may touch is in budget.stet.
import server/http

// How long a write may take once it has its turn, and how long it may wait for that.
pub const max_work = 120s
pub const max_wait = 120s

// A request's own limit leaves room for both, so that waiting never cuts its work short.
pub const patient: http.Options = http.Options { time_limit: max_wait + max_work + 10s }

// For the routes of definitions, records and the trash, whose work may grow with the stored data.
pub const for_data_routes: http.Options = http.Options { ..patient, cpu: 60s, memory: 1 << 30 }

pub const max_body = 256 << 10
pub const max_change_bytes = 256 << 20
