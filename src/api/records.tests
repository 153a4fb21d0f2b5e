import tasks
import server/scenarios { Reply, TestClient }
import /src/scenes {
  error_of, log_in, new_editor, post_record, put_type, refusal, set_values, with_server,
}

with scenarios

fn with_invoices(scene: fn(TestClient, TestClient)) {
  with_server(() => {
    admin = log_in("admin")
    fields =
      `{"code":{"kind":"text","required":true},"total":{"kind":"number"},"due":{"kind":"date"}}`
    expect put_type(admin, "invoice", fields).status() == 201
    scene(admin, new_editor(admin, "ann"))
  })
}

test "an edit changes only the values that it names" {
  with_invoices((_, ann) => {
    id = post_record(ann, "invoice", `{"code":"A1","total":9.50}`).text_at("id")
    expect ann.get("/records/{id}").json_at("values") == `{"code":"A1","total":9.5}`
    expect set_values(ann, id, `{"due":"2027-04-01","total":null}`).status() == 200
    expect ann.get("/records/{id}").json_at("values") == `{"code":"A1","due":"2027-04-01"}`
  })
}

test "a record that doesn't fit is refused, and nothing is saved" {
  with_invoices((_, ann) => {
    expect refusal(post_record(ann, "invoice", `{"total":1}`)) == "422 missing_value"
    expect refusal(post_record(ann, "invoice", `{"code":1,"x":1}`))
      == "422 invalid_value unknown_field"
    expect post_record(ann, "receipt", `{}`).status() == 404
    expect ann.get("/types/invoice/records").int_at("records.size") == 0

    before = post_record(ann, "invoice", `{"code":"A1"}`)
    id = before.text_at("id")
    expect refusal(set_values(ann, id, `{"total":2,"code":null}`)) == "422 missing_value"
    expect ann.get("/records/{id}").body == before.body
  })
}

test "records are listed in pages, oldest first" {
  with_invoices((_, ann) => {
    ids = ["A", "B", "C"].map(
      code => post_record(ann, "invoice", "\{\"code\":\"{code}\"}").text_at("id")
    )
    first = ann.get("/types/invoice/records?limit=2")
    expect [first.text_at("records.0.id"), first.text_at("records.1.id")] == ids[..2]
    last = ann.get("/types/invoice/records?limit=2&from={first.text_at("next")}")
    expect last.text_at("records.0.id") == ids[2] and last.json_at("next") == "null"
  })
}

test "a page has 50 records unless it asks for 1 to 200, and a wrong `from` gives the first" {
  with_invoices((_, ann) => {
    ids = List.filled_by(51, _ => post_record(ann, "invoice", `{"code":"A1"}`).text_at("id"))
    path = "/types/invoice/records"
    first = ann.get(path)
    expect ids_in(first) == ids[..50] and ann.get("{path}?from=nonsense").body == first.body
    last = ann.get("{path}?from={first.text_at("next")}")
    expect ids_in(last) == ids[50..] and last.json_at("next") == "null"
    expect ids_in(ann.get("{path}?limit=200")) == ids
    for limit in [0, 201] {
      reply = ann.get("{path}?limit={limit}")
      expect error_of(reply) == "400 bad_request"
    }
  })
}

fn ids_in(page: Reply) -> List<Text> {
  List.filled_by(page.int_at("records.size"), at => page.text_at("records.{at}.id"))
}

test "a type can only change in ways that its records fit" {
  with_invoices((admin, ann) => {
    _ = post_record(ann, "invoice", `{"code":"A1"}`)
    expect refusal(put_type(admin, "invoice", `{}`)) == "409 unknown_field"
    expect refusal(put_type(admin, "invoice", `{"code":{"kind":"date"}}`)) == "409 invalid_value"
    needs_paid = `{"code":{"kind":"text"},"paid":{"kind":"boolean","required":true}}`
    expect refusal(put_type(admin, "invoice", needs_paid)) == "409 missing_value"
    expect put_type(admin, "invoice", `{"code":{"kind":"text"},"paid":{"kind":"boolean"}}`).status()
      == 200
  })
}

// ## Unique values

const unique_fields =
  `{"code":{"kind":"text","unique":true},"total":{"kind":"number","unique":true}}`

test "a unique value has one holder, until that record lets it go" {
  with_invoices((admin, ann) => {
    expect put_type(admin, "invoice", unique_fields).status() == 200
    first = post_record(ann, "invoice", `{"code":"A1","total":1.5}`).text_at("id")
    clash = post_record(ann, "invoice", `{"total":1.50}`)
    expect refusal(clash) == "422 value_taken" and clash.text_at("problems.0.other") == first

    // Empty fields don't clash, and nor does a record with itself or with another type's.
    for _ in 0..2 { expect post_record(ann, "invoice", `{}`).status() == 201 }
    expect set_values(ann, first, `{"code":"A1","total":2}`).status() == 200
    expect put_type(admin, "quote", unique_fields).status() == 201
    expect post_record(ann, "quote", `{"code":"A1"}`).status() == 201

    expect post_record(ann, "invoice", `{"total":1.50}`).status() == 201
  })
}

test "unique texts have to match exactly, and an empty one is a value like any other" {
  with_invoices((admin, ann) => {
    fields = `{"name":{"kind":"text","required":true,"unique":true}}`
    expect put_type(admin, "customer", fields).status() == 201
    created = ["Acme", "acme", "Acme ", ""].map(
      name => post_record(ann, "customer", "\{\"name\":\"{name}\"}")
    )
    expect created.all(reply => reply.status() == 201)

    clash = post_record(ann, "customer", `{"name":""}`)
    expect refusal(clash) == "422 value_taken"
    expect clash.text_at("problems.0.other") == created[3].text_at("id")
    expect ann.get("/records/{clash.text_at("problems.0.record")}").status() == 404
  })
}

test "a field can't be made unique while two records share a value" {
  with_invoices((admin, ann) => {
    ids = [0, 1].map(_ => post_record(ann, "invoice", `{"code":"A1"}`).text_at("id"))
    expect refusal(put_type(admin, "invoice", unique_fields)) == "409 value_taken value_taken"
    expect set_values(ann, ids[1], `{"code":"A2"}`).status() == 200
    expect put_type(admin, "invoice", unique_fields).status() == 200
  })
}

test "when three requests want the same unique value, one gets it" {
  with_invoices((admin, ann) => {
    expect put_type(admin, "invoice", unique_fields).status() == 200
    statuses = simulate(
      only: [],
      () => tasks.map_index(3, _ => post_record(ann, "invoice", `{"code":"A1"}`).status()),
    )
    expect statuses.sorted() == [201, 422, 422]
  })
}

// ## Odd input

test "an id or a name that can't exist is simply not found" {
  with_invoices((_, ann) => {
    expect ann.get("/records/{"a".repeat(9_000)}").status() == 414  // The library's limit is 4,096.
    odd = each("a".repeat(4_000), "%C3%A9", "%20")
    for path in [
      "/records/{odd}",
      "/records/{odd}/deletion",
      "/trash/{odd}",
      "/types/{odd}/records",
    ] {
      expect ann.get(path).status() == 404
    }

    expect ann.delete("/records/{odd}").status() == 404
    expect ann.post("/trash/{odd}/restore", "").status() == 404
  })
}
