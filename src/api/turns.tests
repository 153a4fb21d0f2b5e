// The scripts test/long_*.stet have changes that really are long, which a test here can't have.
import sim
import tasks
import server/scenarios { Reply, anonymous, set_disk_fault }
import /src/roofers { Roofers, with_roofers }
import /src/scenes { Scene, rename, set_values }

// ## Turns by themselves

type Seconds = Int where 0 <= it < 120

data Job { is_large: Bool, arrives: Seconds, takes: Seconds }
data Span { start: Duration, end: Duration }

// Returns when the job had its turn, or none if it was refused one.
fn Job.run(self, opened: MonotonicTime) -> Span? {
  _ = tasks.sleep(1s * @arrives)
  until = Clock.monotonic() + limits.max_wait
  tasks.limit_waits(limits.patient.time_limit else forever, () => {
    span = (if @is_large {
      alone(until, () => @work(opened))
    } else {
      together(until, () => @work(opened))
    }) catch failure {
      expect failure.status == 503 and Clock.monotonic() >= until
      return none
    }

    expect span.start <= 1s * (@arrives + 121)
    span
  })
}

fn Job.work(self, opened: MonotonicTime) -> Span {
  start = Clock.monotonic() - opened
  expect tasks.sleep(1s * @takes) is :woke  // It has all of its time, however long it waited.
  Span { start, end: Clock.monotonic() - opened }
}

test "large work overlaps no other, and small writes wait only for large ones" (jobs: List<Job>)
    with Door = semaphore.Semaphore.new(1) {
  sim.set_max_delay(0ms)
  opened = Clock.monotonic()
  spans = tasks.map(jobs, job => job.run(opened))
  for at, job in jobs {
    if jobs.all(other => not other.is_large) { expect spans[at]?.start == 1s * job.arrives }
    if job.is_large and spans[at] is some(large) {
      for other_at, span in spans {
        if other_at != at and span is some(other) {
          expect other.end <= large.start or large.end <= other.start
        }
      }
    }
  }
}

// ## Through the server

// Once the trash has a project, renaming one of its fields is large work.
fn with_large_renames(scene: fn(Roofers)) {
  with_roofers(firm => {
    fields = `{"title":{"kind":"text"},"a":{"kind":"text"},"b":{"kind":"text"},"c":{"kind":"text"}}`
    expect scenes.put_type(firm.admin, "project", fields).status() == 200
    expect set_values(firm.admin, firm.roof, `{"a":"","b":"","c":""}`).status() == 200
    _ = firm.trash(firm.roof)
    scene(Roofers {
      ..firm,
      admin: firm.admin.with_timeout(10m),
      editor: firm.editor.with_timeout(10m),
    })
  })
}

fn Roofers.rename_large(self, field: Str) -> Reply {
  rename(@admin, "project", field, "new_{field}")
}

fn try_password(password: Str) -> Reply {
  anonymous().with_timeout(10m).post("/login", "name=eve&password={password}", :form)
}

// Sends large work while each sync takes this long, and then one write of each kind. Returns their
// statuses.
fn send_behind_slow_work(firm: Roofers, delay: Duration) -> List<Int> {
  leaver = scenes.new_editor(firm.admin, "gus").with_timeout(10m)
  set_disk_fault(:slow(delay))
  tasks.map_index(5, turn => {
    _ = tasks.sleep(1s * turn)
    reply = match turn {
      0 => firm.rename_large("a")
      1 => set_values(firm.editor, firm.bo, `{"name":"Bob"}`)
      2 => try_password("eve+password")
      3 => firm.rename_large("b")
      else => leaver.post("/logout", "")
    }

    if turn == 0 { set_disk_fault(:ok) }
    reply.status()
  })
}

test "a write or a login waits for large work, past a request's usual 30 s" with scenarios {
  with_large_renames(firm => {
    began = Clock.monotonic()
    expect send_behind_slow_work(firm, 25s) == [200, 200, 200, 200, 204]
    expect Clock.monotonic() - began > 40s
  })
}

test "a write that can't get its turn is the one that fails, and changes nothing" with scenarios {
  with_large_renames(firm => {
    expect send_behind_slow_work(firm, 100s) == [200, 503, 503, 503, 503]
    shown = firm.admin.get("/definitions")
    expect shown.contains("new_a") and not shown.contains("new_b")
    expect firm.editor.get("/records/{firm.bo}").text_at("values.name") == "Bo"
    expect firm.rename_large("b").status() == 200
  })
}

test "a password guesser doesn't hold up large work, and gets no more tries for it" with scenarios {
  with_large_renames(firm => {
    for _ in 0..40 { expect try_password("wrong").status() == 401 }

    began = Clock.monotonic()
    _ = tasks.all(
      () => {
        expect try_password("eve+password").status() == 200
        expect Clock.monotonic() - began > 20s
      },
      () => {
        _ = tasks.sleep(1s)
        expect firm.rename_large("a").status() == 200
        expect Clock.monotonic() - began < 3s
      },
    )
  })
}

test "large work that's refused or repeated gives up its turn, and is done only once"
    with scenarios {
  with_large_renames(firm => {
    expect rename(firm.admin, "project", "a", "b").status() == 409
    careful = Roofers { ..firm, admin: firm.admin.with_header("idempotency-key", "once") }
    replies = simulate(only: [], () => tasks.map_index(4, turn => match turn {
      0 | 1 => careful.rename_large("a")
      2 => set_values(firm.editor, firm.bo, `{"name":"Bob"}`)
      else => try_password("eve+password")
    }))

    expect replies.all(reply => reply.status() == 200)
  })
}
