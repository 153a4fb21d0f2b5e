import server/scenarios { Reply, kill, start }
import /src/company { Company, with_company }
import /src/scenes { put_link, put_type, refusal, set_targets, set_values }

with scenarios

// Tries a restore that has to be refused and change nothing, and returns the reply.
fn refused_restore(company: Company, entry: Str) -> Reply {
  before = (company.snapshot(), company.editor.get("/trash").body)
  reply = company.restore(entry)
  expect reply.text_at("error") == "cannot_restore"
  expect (company.snapshot(), company.editor.get("/trash").body) == before
  reply
}

test "a restore brings back a circle and its cleared links exactly, even after a crash" {
  with_company(company => {
    expect set_targets(company.editor, company.roof, "part_of", [company.tiles]).status() == 200
    before = company.snapshot()
    entry = company.trash(company.acme)
    kill()
    start([])
    expect company.restore(entry).int_at("deleted_count") == 3
    expect company.snapshot() == before
    expect company.restore(entry).status() == 404
  })
}

test "a restore keeps what was edited in the meantime" {
  with_company(company => {
    entry = company.trash(company.roof)
    expect set_values(company.editor, company.bo, `{"name":"Bob"}`).status() == 200
    expect company.restore(entry).status() == 200
    bo = company.editor.get("/records/{company.bo}")
    expect bo.text_at("values.name") == "Bob" and bo.text_at("links.works_on.0") == company.roof
  })
}

test "a unique value that has since been taken stops the whole restore" {
  with_company(company => {
    entry = company.trash(company.acme)
    rival = company.add("project", "Tiles")
    reply = refused_restore(company, entry)
    expect refusal(reply) == "409 value_taken"
    expect reply.text_at("problems.0.record") == company.tiles
      and reply.text_at("problems.0.other") == rival

    _ = set_values(company.editor, rival, `{"name":"Slates"}`)
    expect company.restore(entry).status() == 200
  })
}

test "a restore waits for a record at the other end of a link, and says where that is" {
  with_company(company => {
    before = company.snapshot()
    entry = company.trash(company.roof)
    later = company.trash(each(company.acme, company.bo))
    reply = refused_restore(company, entry)
    expect refusal(reply) == "409 missing_record"
      and reply.text_at("problems.0.trash_entry") == later

    expect company.restore(later).status() == 200 and company.restore(entry).status() == 200
    expect company.snapshot() == before
  })
}

test "a cleared link that has been filled again stops the restore" {
  with_company(company => {
    entry = company.trash(company.roof)
    _ = set_targets(company.editor, company.bo, "works_on", [company.add("project", "Door")])
    expect refusal(refused_restore(company, entry)) == "409 too_many_targets"
  })
}

test "a target that has no room left stops the restore" {
  with_company(company => {
    expect put_link(company.admin, "client", "project", "customer", "cascade", `"max_sources":1`)
        .status()
      == 200
    entry = company.trash(company.roof)
    _ = company.add("project", "Door", "client", [company.acme])
    expect refusal(refused_restore(company, entry)) == "409 too_many_sources"
  })
}

test "a group has to fit the definitions of the day that it's restored" {
  with_company(company => {
    expect put_type(company.admin, "project", `{"name":{"kind":"text"}}`).status() == 200
    _ = set_values(company.editor, company.tiles, `{"name":"Roof"}`)
    entry = company.trash(company.roof)

    // The two that clash are both in the group.
    _ = put_type(company.admin, "project", `{"name":{"kind":"text","unique":true}}`)
    expect refusal(refused_restore(company, entry)) == "409 value_taken value_taken"

    _ = put_type(company.admin, "project", `{"name":{"kind":"text"}}`)
    _ = put_link(company.admin, "client", "project", "customer", "cascade", `"min_targets":1`)
    expect refusal(refused_restore(company, entry)) == "409 too_few_targets"
  })
}

// ## Purging

test "only an administrator purges an entry, and then it's gone for good" {
  with_company(company => {
    entry = company.trash(company.acme)
    expect company.editor.delete("/trash/{entry}").status() == 403
    expect company.admin.delete("/trash/{entry}").status() == 204
    expect company.restore(entry).status() == 404
    expect company.editor.get("/trash").int_at("entries.size") == 0
  })
}

test "a purge can't strand an older entry" {
  with_company(company => {
    older = company.trash(company.roof)
    later = company.trash(each(company.acme, company.bo))
    reply = company.admin.delete("/trash/{later}")
    expect refusal(reply) == "409 needed_for_restore"
      and reply.text_at("problems.0.trash_entry") == older
    for entry in [older, later] {
      expect company.admin.delete("/trash/{entry}").status() == 204
    }
  })
}
