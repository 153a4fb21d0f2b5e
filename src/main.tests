// Tests that span the routes: races, failures, and searches through every route. They run the real
// server on a simulated network, disk and clock.
import json
import tasks
import server/access_test { Customer }
import server/request_search
import server/scenarios
import ./company { Company, with_company }
import ./scenes {
  Scene, links_body, log_in, new_editor, post_record, put_link, put_type, rename, set_targets,
  with_server,
}

// ## Races and failures

test "a link that's made during a deletion is either refused, or seen by the deletion"
    with scenarios {
  with_company(company => {
    fingerprint = company.preview(company.acme).text_at("fingerprint")
    statuses = simulate(only: [], () => tasks.map_index(2, turn => {
      if turn == 0 {
        company.delete("{company.acme}?fingerprint={fingerprint}").status()
      } else {
        company.admin.post("/types/project/records", links_body("part_of", [company.tiles]))
          .status()
      }
    }))

    expect statuses == [200, 422] or statuses == [409, 201]
    expect company.is_live(company.tiles) == (statuses[0] == 409)
  })
}

test "of two restores and a new record that want one unique value, one wins" with scenarios {
  with_company(company => {
    entry = company.trash(company.acme)
    statuses = simulate(only: [], () => tasks.map_index(3, turn => {
      if turn < 2 {
        company.restore(entry).status()
      } else {
        post_record(company.admin, "project", `{"name":"Tiles"}`).status()
      }
    }))

    expect statuses.sorted() == [200, 404, 422] or statuses == [409, 409, 201]
    expect company.is_live(company.acme) == statuses.has(200)
  })
}

test "of a restore and a purge of one entry, one wins" with scenarios {
  with_company(company => {
    live = company.snapshot()
    entry = company.trash(company.acme)
    deleted = company.snapshot()
    statuses = simulate(only: [], () => tasks.map_index(2, turn => {
      if turn == 0 {
        company.restore(entry).status()
      } else {
        company.admin.delete("/trash/{entry}").status()
      }
    }))

    expect statuses == [200, 404] or statuses == [404, 204]
    expect company.snapshot() == if statuses[0] == 200 { live } else { deleted }
  })
}

test "of a tighter definition and a restore that it would rule out, one wins" with scenarios {
  with_company(company => {
    entry = company.trash(company.roof)
    _ = company.add("project", "Door", "client", [company.acme])
    statuses = simulate(only: [], () => tasks.map_index(2, turn => {
      if turn == 0 {
        company.restore(entry).status()
      } else {
        put_link(company.admin, "client", "project", "customer", "cascade", `"max_sources":1`)
          .status()
      }
    }))

    expect statuses == [200, 409] or statuses == [409, 200]
    expect company.is_live(company.roof) == (statuses[0] == 200)
  })
}

// This runs many times, with a crash, a power loss or a disk fault at each write in turn.
test "whatever fails, a deletion is saved whole or not at all, and a retry doesn't repeat it"
    with scenarios {
  with_company(company => {
    before = company.snapshot()
    client = company.editor.with_header("idempotency-key", "once")
    reply = simulate(() => client.delete("/records/{company.acme}"))

    is_saved = company.editor.get("/trash").int_at("entries.size") == 1
    expect is_saved or reply.end is not :status(200)
    expect if is_saved { is_all_deleted(company) } else { company.snapshot() == before }

    entry = client.delete("/records/{company.acme}").text_at("id")
    expect company.restore(entry).status() == 200 and company.snapshot() == before
  })
}

test "whatever fails, a restore is saved whole or not at all" with scenarios {
  with_company(company => {
    live = company.snapshot()
    entry = company.trash(company.acme)
    deleted = company.snapshot()
    reply = simulate(() => company.restore(entry))

    is_saved = company.editor.get("/trash").int_at("entries.size") == 0
    expect is_saved or reply.end is not :status(200)
    expect company.snapshot() == if is_saved { live } else { deleted }
  })
}

test "whatever fails, a purge drops its own entry or nothing" with scenarios {
  with_company(company => {
    purged = company.trash(company.bo)
    before = company.snapshot()
    kept = company.trash(company.acme)
    reply = simulate(() => company.admin.delete("/trash/{purged}"))

    expect company.restore(kept).status() == 200 and company.snapshot() == before
    status = company.restore(purged).status()
    expect status == 404 or (status == 200 and reply.end is not :status(204))
  })
}

fn is_all_deleted(company: Company) -> Bool {
  not [company.acme, company.roof, company.tiles].any(id => company.is_live(id))
    and company.editor.get("/records/{company.bo}").json_at("links") == `{}`
}

// ## Every route

// The next two tests find each route by themselves, and copy the requests that are made here.
fn set_up_team(name: Str) -> Customer {
  admin = log_in("admin")
  editor = new_editor(admin, name)
  passwords =
    json.object().put("old_password", "{name}2 password").put("password", "a new password")
  _ = new_editor(admin, "{name}2").post("/password", passwords.finish())

  // The access test varies the first request to each route, as by adding a required field. So the
  // first type has to be one with no records, which any definition fits.
  for kind in ["number", "boolean", "date"] {
    _ = put_type(admin, kind, "\{\"value\":\{\"kind\":\"{kind}\",\"required\":true}}")
  }

  _ = put_type(admin, "note", `{"text":{"kind":"text","unique":true}}`)
  _ = put_link(admin, "about", "note", "note", "cascade", `"max_targets":1`)
  _ = put_link(admin, "cites", "note", "note", "clear", `"max_sources":1`)
  _ = put_link(admin, "needs", "note", "note", "block")
  notes =
    [0, 1, 2, 3].map(n => post_record(editor, "note", "\{\"text\":\"{name} {n}\"}").text_at("id"))
  _ = set_targets(editor, notes[1], "about", [notes[0]])
  _ = set_targets(editor, notes[2], "cites", [notes[1]])
  entry = editor.delete("/records/{notes[0]}").text_at("id")
  _ = editor.post("/trash/{entry}/restore", "")
  _ = editor.delete("/records/{notes[3]}")

  // The access test needs a request that works twice, which only a rename to the same name does.
  for (from, to) in [("text", "text"), ("text", "words"), ("words", "text")] {
    _ = rename(admin, "note", from, to)
  }

  Customer {
    people: [admin, editor],
    refused: [
      (editor, "PUT DELETE /types/:name"),
      (editor, "POST /types/:name/fields/:field/rename"),
      (editor, "PUT DELETE /links/:name"),
      (editor, "DELETE /trash/:id"),
      (editor, "GET POST DELETE /members/*"),
    ],
  }
}

// The whole company shares its records, so this is about roles and strangers.
test "no route lets in a stranger, or lets an editor act as the administrator" with scenarios {
  set_time_limit(5m)
  access_test.run(with_server, set_up_team, [:shared("/*")])
}

// This fails if a generated request breaks a rule in state.stet, causes a panic or gets a 500.
test "no sequence of requests breaks a rule" (seed: request_search.Seed) with scenarios {
  set_time_limit(5m)
  request_search.run(with_server, seed, set_up_team)
}
