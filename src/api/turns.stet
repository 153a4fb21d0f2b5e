// Every write takes its turn here. The store drops a change that has kept another one waiting for
// 10 s, so while a large one runs, the rest have to wait outside it. Small ones share a turn, which
// lets the store sync many of them at once.
import error
import semaphore
import tasks
import server/http { Request, Response }
import server/saved_state { Author, Edit }
import /src/limits
import /src/state { State, database }
import /src/work { Work }

// Writes pass through this in the order that they came. A large one keeps it shut until it's done.
pub locked port Door = semaphore.Semaphore

// The requests that have passed the door, and are sharing a turn.
pub locked port Sharers = SharerSet { add, remove, count }
default Sharers = SharerSet {}

type SharerSet { keys: Set<tasks.Notify> = Set() }

const all_left = tasks.Notify.new()
const make_way = tasks.Notify.new()

fn SharerSet.add(edit self, key: tasks.Notify) { _ = @keys.add(key) }

fn SharerSet.remove(edit self, key: tasks.Notify) {
  _ = @keys.swap_remove(key)
  if @keys.is_empty() { all_left.wake_all() }
}

fn SharerSet.count(self) -> Int { @keys.size }

// This is given up however its request ends, even by a panic.
unique type Share { key: tasks.Notify } cleanup Sharers.remove(key)

fn busy() -> error.Error {
  error.unavailable("other writes kept this one waiting for too long")
}

fn at_door<R>(until: MonotonicTime, f: fn() -> R fails error.Error) -> R {
  semaphore.with_permit(Door, until - Clock.monotonic(), f) catch tasks.CancelReason(_) {
    fail busy()
  }
}

fn together<R>(until: MonotonicTime, f: fn() -> R fails error.Error) -> R {
  share = Share { key: tasks.Notify.new() }
  at_door(until, () => Sharers.add(share.key))
  tasks.limit_waits(limits.max_work, f)
}

fn alone<R>(until: MonotonicTime, f: fn() -> R fails error.Error) -> R {
  at_door(until, () => {
    loop {
      count = Sharers.count()
      if all_left.wait_until(500ms, () => Sharers.count() == 0) { break }
      if tasks.is_canceled() or Clock.monotonic() >= until { fail busy() }

      // Only once they've stopped leaving, since a login that's cut off in its hashing counts as a
      // wrong guess.
      if Sharers.count() == count { make_way.wake_all() }
    }

    tasks.limit_waits(limits.max_work, f)
  })
}

// Like `database.write`. The work is sized inside the change, so that it can't grow afterward. If
// it isn't small, that change is dropped, and the write waits for a turn of its own.
pub inline fn write(
  request: Request,
  caller: any Author,
  work: Work,
  change: Edit<State, Response>,
) -> Response {
  until = Clock.monotonic() + limits.max_wait
  together(until, () => database.write(request, caller, (state, tx) => {
    if not work.is_small(state) {
      tx.rollback()  // A request may make a second write only after this.
      fail error.conflict(code: "not_small")
    }

    change(edit state, edit tx)
  })) catch failure {
    if failure.code != "not_small" { fail failure }
    alone(until, () => database.write(request, caller, change))
  }
}

// For a call to server/members that makes its own write. It may first make a guesser wait for half
// a minute, which mustn't hold up a large write and all that's behind it. So it can be asked to
// make way, and then starts again afterward.
pub fn of_account(f: fn() -> Response fails error.Error) -> Response {
  until = Clock.monotonic() + limits.max_wait
  loop {
    reply = together(until, () => tasks.cancel_on_wake(make_way, () => unless_interrupted(f)))
    return reply else continue
  }
}

fn unless_interrupted(f: fn() -> Response fails error.Error) -> Response? {
  f() catch failure {
    if tasks.cancel_reason() is :by_sibling and failure.had_no_effect() { return none }
    fail failure
  }
}
