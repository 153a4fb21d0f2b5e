import server/scenarios { TestClient }
import /src/scenes { log_in, new_editor, post_record, put_type, refusal, set_values, with_server }

with scenarios

fn with_invoices(scene: fn(TestClient, TestClient)) {
  with_server(() => {
    admin = log_in("admin")
    fields =
      `{"code":{"kind":"text","required":true},"total":{"kind":"number"},"due":{"kind":"date"}}`
    expect put_type(admin, "invoice", fields).status() == 201
    scene(admin, new_editor(admin, "ann"))
  })
}

test "an edit changes only the values that it names" {
  with_invoices((_, ann) => {
    id = post_record(ann, "invoice", `{"code":"A1","total":9.50}`).text_at("id")
    expect ann.get("/records/{id}").json_at("values") == `{"code":"A1","total":9.5}`
    expect set_values(ann, id, `{"due":"2027-04-01","total":null}`).status() == 200
    expect ann.get("/records/{id}").json_at("values") == `{"code":"A1","due":"2027-04-01"}`
  })
}

test "a record that doesn't fit is refused, and nothing is saved" {
  with_invoices((_, ann) => {
    expect refusal(post_record(ann, "invoice", `{"total":1}`)) == "422 missing_value"
    expect refusal(post_record(ann, "invoice", `{"code":1,"x":1}`))
      == "422 invalid_value unknown_field"
    expect post_record(ann, "receipt", `{}`).status() == 404
    expect ann.get("/types/invoice/records").int_at("records.size") == 0

    before = post_record(ann, "invoice", `{"code":"A1"}`)
    id = before.text_at("id")
    expect refusal(set_values(ann, id, `{"total":2,"code":null}`)) == "422 missing_value"
    expect ann.get("/records/{id}").body == before.body
  })
}

test "records are listed in pages, oldest first" {
  with_invoices((_, ann) => {
    ids = ["A", "B", "C"].map(
      code => post_record(ann, "invoice", "\{\"code\":\"{code}\"}").text_at("id")
    )
    first = ann.get("/types/invoice/records?limit=2")
    expect [first.text_at("records.0.id"), first.text_at("records.1.id")] == ids[..2]
    last = ann.get("/types/invoice/records?limit=2&from={first.text_at("next")}")
    expect last.text_at("records.0.id") == ids[2] and last.json_at("next") == "null"
  })
}

test "a type can only change in ways that its records fit" {
  with_invoices((admin, ann) => {
    _ = post_record(ann, "invoice", `{"code":"A1"}`)
    expect refusal(put_type(admin, "invoice", `{}`)) == "409 unknown_field"
    expect refusal(put_type(admin, "invoice", `{"code":{"kind":"date"}}`)) == "409 invalid_value"
    needs_paid = `{"code":{"kind":"text"},"paid":{"kind":"boolean","required":true}}`
    expect refusal(put_type(admin, "invoice", needs_paid)) == "409 missing_value"
    expect put_type(admin, "invoice", `{"code":{"kind":"text"},"paid":{"kind":"boolean"}}`).status()
      == 200
  })
}
