import tasks
import server/rules
import server/saved_state
import server/scenarios { Reply, kill, main_host, start }
import /src/company { Company, with_company }
import /src/scenes { Scene, new_editor, put_link, put_type, refusal, set_targets, set_values }

with scenarios

// Tries a restore that has to be refused and change nothing, and returns the reply.
fn refused_restore(company: Company, entry: Str) -> Reply {
  before = (company.snapshot(), company.editor.get("/trash").body)
  reply = company.restore(entry)
  expect reply.text_at("error") == "cannot_restore"
  expect (company.snapshot(), company.editor.get("/trash").body) == before
  reply
}

test "a restore brings back a circle and its cleared links exactly, even after a crash" {
  with_company(company => {
    expect set_targets(company.editor, company.roof, "part_of", [company.tiles]).status() == 200
    before = company.snapshot()
    entry = company.trash(company.acme)
    kill()
    start([])
    expect company.restore(entry).int_at("deleted_count") == 3
    expect company.snapshot() == before
    expect company.restore(entry).status() == 404
  })
}

test "a restore keeps what was edited in the meantime" {
  with_company(company => {
    entry = company.trash(company.roof)
    expect set_values(company.editor, company.bo, `{"name":"Bob"}`).status() == 200
    expect company.restore(entry).status() == 200
    bo = company.editor.get("/records/{company.bo}")
    expect bo.text_at("values.name") == "Bob" and bo.text_at("links.works_on.0") == company.roof
  })
}

test "a unique value that has since been taken stops the whole restore" {
  with_company(company => {
    entry = company.trash(company.acme)
    rival = company.add("project", "Tiles")
    reply = refused_restore(company, entry)
    expect refusal(reply) == "409 value_taken"
    expect reply.text_at("problems.0.record") == company.tiles
      and reply.text_at("problems.0.other") == rival

    _ = set_values(company.editor, rival, `{"name":"Slates"}`)
    expect company.restore(entry).status() == 200
  })
}

test "a restore waits for a record at the other end of a link, and says where that is" {
  with_company(company => {
    before = company.snapshot()
    entry = company.trash(company.roof)
    later = company.trash(each(company.acme, company.bo))
    reply = refused_restore(company, entry)
    expect refusal(reply) == "409 missing_record"
      and reply.text_at("problems.0.trash_entry") == later

    expect company.restore(later).status() == 200 and company.restore(entry).status() == 200
    expect company.snapshot() == before
  })
}

test "a cleared link that has been filled again stops the restore" {
  with_company(company => {
    entry = company.trash(company.roof)
    _ = set_targets(company.editor, company.bo, "works_on", [company.add("project", "Door")])
    expect refusal(refused_restore(company, entry)) == "409 too_many_targets"
  })
}

test "a target that has no room left stops the restore" {
  with_company(company => {
    expect put_link(company.admin, "client", "project", "customer", "cascade", `"max_sources":1`)
        .status()
      == 200
    entry = company.trash(company.roof)
    _ = company.add("project", "Door", "client", [company.acme])
    expect refusal(refused_restore(company, entry)) == "409 too_many_sources"
  })
}

test "a group has to fit the definitions of the day that it's restored" {
  with_company(company => {
    expect put_type(company.admin, "project", `{"name":{"kind":"text"}}`).status() == 200
    _ = set_values(company.editor, company.tiles, `{"name":"Roof"}`)
    entry = company.trash(company.roof)

    // The two that clash are both in the group.
    _ = put_type(company.admin, "project", `{"name":{"kind":"text","unique":true}}`)
    expect refusal(refused_restore(company, entry)) == "409 value_taken value_taken"

    _ = put_type(company.admin, "project", `{"name":{"kind":"text"}}`)
    _ = put_link(company.admin, "client", "project", "customer", "cascade", `"min_targets":1`)
    expect refusal(refused_restore(company, entry)) == "409 too_few_targets"
  })
}

// ## Purging

test "only an administrator purges an entry, and then it can't be restored" {
  with_company(company => {
    entry = company.trash(company.acme)
    expect company.editor.delete("/trash/{entry}").status() == 403
    expect company.admin.delete("/trash/{entry}").status() == 204
    expect company.restore(entry).status() == 404
    expect company.editor.get("/trash").int_at("entries.size") == 0
  })
}

test "a creation that's repeated after a purge gets its first reply, and makes no record" {
  with_company(company => {
    careful = company.editor.with_header("idempotency-key", "once")
    before = company.snapshot()
    first = scenes.post_record(careful, "customer", `{"name":"Bolt"}`)
    id = first.text_at("id")
    expect company.admin.delete("/trash/{company.trash(id)}").status() == 204

    repeated = scenes.post_record(careful, "customer", `{"name":"Bolt"}`)
    expect first.status() == 201 and repeated.status() == 201 and repeated.body == first.body
    expect company.editor.get("/records/{id}").status() == 404 and company.snapshot() == before
  })
}

test "a purge can't strand an older entry" {
  with_company(company => {
    older = company.trash(company.roof)
    later = company.trash(each(company.acme, company.bo))
    reply = company.admin.delete("/trash/{later}")
    expect refusal(reply) == "409 needed_for_restore"
      and reply.text_at("problems.0.trash_entry") == older
    for entry in [older, later] {
      expect company.admin.delete("/trash/{entry}").status() == 204
    }
  })
}

// ## Who deleted it

test "any editor sees the deleter's name, even after that member is removed" {
  with_company(company => {
    deleted = new_editor(company.admin, "desk").delete("/records/{company.bo}")
    entry = deleted.text_at("id")
    expect deleted.text_at("deleted_by_name") == "desk"

    expect company.admin.delete("/members/{deleted.text_at("deleted_by")}").status() == 204
    kill()
    start([])
    expect company.editor.get("/trash").text_at("entries.0.deleted_by_name") == "desk"
    expect company.editor.get("/trash/{entry}").text_at("deleted_by_name") == "desk"
    expect company.restore(entry).text_at("deleted_by_name") == "desk"
    expect company.editor.get("/members").status() == 403
  })
}

test "a deletion that races its member's removal has their name, or is refused" {
  with_company(company => {
    desk = new_editor(company.admin, "desk")
    member = company.admin.get("/members").text_at("members.2.id")
    replies = simulate(only: [], () => tasks.map_index(2, turn => {
      if turn == 0 {
        company.admin.delete("/members/{member}")
      } else {
        desk.delete("/records/{company.bo}")
      }
    }))

    expect replies[0].status() == 204 and desk.get("/trash").status() == 401
    if company.is_live(company.bo) {
      expect replies[1].status() == 401
    } else {
      expect replies[1].text_at("deleted_by_name") == "desk"
    }
  })
}

// Stops the server, and saves a deletion as it did before it kept names.
fn delete_without_name(id: Str, entry: Str, member: Str) {
  kill()
  main_host().run_function(() => {
    with saved_state.Store = database.open() {
      database.change(rules.no_caller(), (state, tx) => {
        trash.delete(edit state, id, none, entry, trash.Stamp { by: member, at: tx.now })
      })
    }
  })

  start([])
}

test "an older entry has the name while its member exists, and is restored exactly" {
  with_company(company => {
    _ = new_editor(company.admin, "desk")
    member = company.admin.get("/members").text_at("members.2.id")
    before = company.snapshot()
    delete_without_name(company.roof, "old", member)

    // A new member who has the same name is someone else.
    is_removed = each(false, true)
    if is_removed {
      expect company.admin.delete("/members/{member}").status() == 204
      _ = new_editor(company.admin, "desk")
    }

    name = if is_removed { "null" } else { `"desk"` }
    expect company.editor.get("/trash").json_at("entries.0.deleted_by_name") == name
    expect company.editor.get("/trash/old").json_at("deleted_by_name") == name
    expect company.restore("old").json_at("deleted_by_name") == name
    expect company.snapshot() == before
  })
}
