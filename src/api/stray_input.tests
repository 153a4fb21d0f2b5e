import server/scenarios { Reply, anonymous }
import /src/roofers { with_roofers }
import /src/scenes { put_type, set_values }

with scenarios

fn is_stray(reply: Reply) -> Bool {
  reply.status() == 400 and reply.text_at("error") == "stray_input"
}

test "a purge or a restore that asks for a dry run is refused" {
  with_roofers(firm => {
    entry = firm.trash(firm.ann)
    for (method, path) in [("DELETE", "/trash/{entry}"), ("POST", "/trash/{entry}/restore")] {
      expect is_stray(firm.admin.call(method, "{path}?dry_run=1", ""))
      expect is_stray(firm.admin.call(method, path, `{"dry_run": true}`))
      expect is_stray(firm.admin.with_header("If-Match", `"x"`).call(method, path, ""))
    }

    expect firm.editor.delete("/trash/{entry}?dry_run=1").status() == 403
    expect anonymous().delete("/trash/{entry}?dry_run=1").status() == 401
    expect firm.editor.get("/trash").text_at("entries.0.id") == entry
    expect firm.restore(entry).status() == 200 and firm.targets("team") == [firm.ann, firm.bo]
  })
}

test "a dry run doesn't remove a type" {
  with_roofers(firm => {
    expect put_type(firm.admin, "spare", `{}`).status() == 201
    expect is_stray(firm.admin.delete("/types/spare?dry_run=1"))
    expect firm.admin.delete("/types/spare").status() == 204
  })
}

test "a list refuses a filter that it doesn't have" {
  with_roofers(firm => {
    expect is_stray(firm.editor.get("/types/staff/records?name=Bo"))
    page = firm.editor.get("/types/staff/records?limit=2")
    expect page.int_at("records.size") == 2
    expect [page.text_at("records.0.id"), page.text_at("records.1.id")] == [firm.ann, firm.bo]
  })
}

test "an edit refuses If-Match" {
  with_roofers(firm => {
    careful = firm.editor.with_header("If-Match", `"x"`)
    expect is_stray(set_values(careful, firm.roof, `{"title":"Gutter"}`))
    expect firm.show_roof().text_at("values.title") == "Roof"
  })
}

test "stray input is refused ahead of a 404, but not by the health check" {
  with_roofers(firm => {
    expect is_stray(firm.admin.delete("/trash/nothing?dry_run=1"))
    expect anonymous().get("/healthz?t=1").status() == 200
  })
}
