import json
import server/scenarios { Reply }
import /src/company { Company, with_company }
import /src/scenes { error_of, listed, put_link, refusal, set_targets, set_values }

with scenarios

test "a preview shows each affected record with its chain of reasons, and changes nothing" {
  with_company(company => {
    before = company.snapshot()
    preview = company.preview(company.acme)
    expect listed(preview, "deleted") == ["Acme", "Roof client", "Tiles part_of client"]
    expect listed(preview, "cleared") == ["Bo works_on client"]
    expect listed(preview, "blockers") == [] and preview.json_at("can_delete") == "true"
    expect preview.json_at("cleared.0.chain.0")
      == json.object()
        .put("source", company.bo)
        .put("link", "works_on")
        .put("target", company.roof)
        .finish()
    expect company.snapshot() == before
    expect company.preview("nobody").status() == 404
  })
}

test "a preview shows a blocker that's deep in the cascade" {
  with_company(company => {
    _ = company.add("invoice", "A1", "bills", [company.tiles])
    preview = company.preview(company.acme)
    expect listed(preview, "blockers") == ["A1 bills part_of client"]
    expect preview.json_at("can_delete") == "false"
  })
}

test "a circle of cascades ends, and a blocking link from inside the group doesn't block" {
  with_company(company => {
    expect set_targets(company.editor, company.roof, "part_of", [company.tiles]).status() == 200
    expect put_link(company.admin, "needs", "project", "project", "block").status() == 201
    expect set_targets(company.editor, company.roof, "needs", [company.tiles]).status() == 200
    preview = company.preview(company.tiles)
    expect listed(preview, "deleted") == ["Tiles", "Roof part_of"]
      and listed(preview, "blockers") == []
  })
}

test "a long chain is cut, and goes on in another entry" {
  with_company(company => {
    var last = company.tiles
    for n in 1..=9 { last = company.add("project", "P{n}", "part_of", [last]) }
    preview = company.preview(company.tiles)
    expect preview.int_at("deleted.8.chain.size") == 8
      and preview.json_at("deleted.8.chain_is_cut") == "false"
    expect preview.int_at("deleted.9.chain.size") == 8
      and preview.json_at("deleted.9.chain_is_cut") == "true"
    expect preview.text_at("deleted.9.chain.7.target") == preview.text_at("deleted.1.id")
  })
}

test "a label is the start of the first text that has a value, even an empty one" {
  with_company(company => {
    fields = `{"total":{"kind":"number"},"code":{"kind":"text"},"memo":{"kind":"text"}}`
    expect scenes.put_type(company.admin, "invoice", fields).status() == 200
    expect company.admin.delete("/links/bills").status() == 204
    for (values, label) in [
      (`{"total":1}`, "null"),
      (`{"memo":"Late"}`, `"Late"`),
      (`{"code":"","memo":"Late"}`, `""`),
      ("\{\"code\":\"x{"é".repeat(50)}\"}", json.quote("x{"é".repeat(39)}")),
    ] {
      id = scenes.post_record(company.editor, "invoice", values).text_at("id")
      expect company.preview(id).json_at("deleted.0.label") == label
    }
  })
}

// ## Deleting

test "a deletion sends its preview's group to the trash, and clears the links to it" {
  with_company(company => {
    preview = company.preview(company.acme)
    deleted = company.delete("{company.acme}?fingerprint={preview.text_at("fingerprint")}")
    expect deleted.int_at("deleted_count") == 3 and deleted.int_at("cleared_count") == 1
    expect not [company.acme, company.roof, company.tiles].any(id => company.is_live(id))
    expect company.editor.get("/records/{company.bo}").json_at("links") == `{}`

    expect company.editor.get("/trash").json_at("entries.0") == deleted.body
    entry = company.editor.get("/trash/{deleted.text_at("id")}")
    expect entry.text_at("label") == "Acme"
      and entry.json_at("deleted") == preview.json_at("deleted")
    expect entry.json_at("cleared.0") == preview.json_at("cleared.0.chain.0")

    // What's in the trash can't be deleted again, edited or pointed at.
    expect company.delete(company.roof).status() == 404
    expect set_values(company.editor, company.roof, `{}`).status() == 404
    expect refusal(set_targets(company.editor, company.bo, "works_on", [company.roof]))
      == "422 missing_record"
  })
}

test "a blocked deletion changes nothing" {
  with_company(company => {
    invoice = company.add("invoice", "A1", "bills", [company.tiles])
    before = company.snapshot()
    blocked = company.delete(company.acme)
    expect refusal(blocked) == "409 blocks" and blocked.text_at("problems.0.record") == invoice
    expect company.snapshot() == before and company.editor.get("/trash").int_at("entries.size") == 0
  })
}

test "a fingerprint stops a deletion that would do more or less than its preview" {
  with_company(company => {
    fingerprint = company.preview(company.acme).text_at("fingerprint")
    match each(0..4) {
      0 => _ = company.add("project", "Door", "client", [company.acme])
      1 => _ = company.add("person", "Cy", "works_on", [company.tiles])
      2 => _ = set_targets(company.editor, company.tiles, "part_of", [])
      else => _ = put_link(company.admin, "part_of", "project", "project", "clear")
    }

    before = company.snapshot()
    expect company.delete("{company.acme}?fingerprint={fingerprint}").text_at("error")
      == "stale_preview"
    expect company.delete("{company.acme}?fingerprint=").text_at("error") == "stale_preview"
    expect company.snapshot() == before
  })
}

test "a fingerprint that's misspelled or in the wrong place stops the deletion" {
  with_company(company => {
    before = company.snapshot()
    path = "/records/{company.acme}"
    right = company.preview(company.acme).text_at("fingerprint")
    for reply in [
      company.editor.delete("{path}?fingerprnt=x"),
      company.editor.delete("{path}?Fingerprint=x"),
      company.editor.delete("{path}?{right}"),
      company.editor.delete("{path}?fingerprint={right}&dry_run=1"),
      company.editor.call("DELETE", path, `{"fingerprint": "wrong"}`),
      company.editor.call("DELETE", path, "fingerprint=wrong", :form),
      company.editor.with_header("if-match", `"wrong"`).delete(path),
    ] {
      expect error_of(reply) == "400 stray_input"
    }

    expect company.editor.delete("{path}?fingerprint={right}&fingerprint=x").status() == 400
    expect company.editor.delete("{path}?fingerprint").text_at("error") == "stale_preview"
    expect company.snapshot() == before
    expect company.editor.delete("{path}?fingerprint={right}").status() == 200
  })
}

test "a fingerprint outlasts changes that don't alter the damage" {
  with_company(company => {
    fingerprint = company.preview(company.acme).text_at("fingerprint")
    _ = company.add("customer", "Bolt")
    _ = set_values(company.editor, company.roof, `{"name":"New roof"}`)
    expect company.delete("{company.acme}?fingerprint={fingerprint}").status() == 200
  })
}
