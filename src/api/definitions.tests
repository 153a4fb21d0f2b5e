import server/scenarios { Reply, anonymous, fill_in_path, kill, served_routes, start, stored_rows }
import /src/company { with_company }
import /src/scenes { Scene, error_of, log_in, with_server }

with scenarios

test "a type is defined, replaced, and kept through a crash" {
  with_server(() => {
    admin = log_in("admin")
    expect admin.put("/types/tag", `{"fields":{}}`).status() == 201
    expect admin.put("/types/tag", `{"fields":{"word":{"kind":"text"}}}`).status() == 200

    kill()
    start([])
    expect admin.get("/definitions").json_at("types")
      == `{"tag":{"fields":{"word":{"kind":"text","required":false,"unique":false}}}}`
    expect anonymous().get("/definitions").status() == 401
  })
}

test "a malformed type is refused" {
  with_server(() => {
    admin = log_in("admin")
    expect admin.put("/types/Tag", `{"fields":{}}`).status() == 400
    for fields in [
      `{"Word":{"kind":"text"}}`,
      `{"word":{"kind":"color"}}`,
      `{"word":{"kind":"text","uniqe":true}}`,
      `{"word":{"kind":"text"},"word":{"kind":"date"}}`,
    ] {
      expect admin.put("/types/tag", "\{\"fields\":{fields}}").status() == 400
    }
  })
}

test "a definition can be removed only when nothing live or in the trash uses it" {
  with_company(company => {
    admin = company.admin
    expect admin.delete("/types/invoice").text_at("error") == "in_use"  // by the link `bills`
    expect admin.delete("/links/bills").status() == 204
    expect admin.delete("/types/invoice").status() == 204
    expect admin.delete("/types/invoice").status() == 404

    expect admin.delete("/links/works_on").text_at("error") == "in_use"
    entry = company.trash(company.bo)
    expect admin.delete("/links/works_on").text_at("error") == "in_use"
    expect admin.delete("/trash/{entry}").status() == 204
    expect admin.delete("/links/works_on").status() == 204

    cy = company.add("person", "Cy")
    expect admin.delete("/types/person").text_at("error") == "in_use"
    last = company.trash(cy)
    expect admin.delete("/types/person").text_at("error") == "in_use"
    expect admin.delete("/trash/{last}").status() == 204
    expect admin.delete("/types/person").status() == 204
  })
}

test "a field keeps its kind while the trash has values in it" {
  with_company(company => {
    entry = company.trash(company.acme)
    fields = each(`{}`, `{"name":{"kind":"number"}}`)
    expect scenes.put_type(company.admin, "project", fields).text_at("error") == "in_use"
    expect company.admin.delete("/trash/{entry}").status() == 204
    expect scenes.put_type(company.admin, "project", fields).status() == 200
  })
}

test "a new order of fields outlasts a crash, and decides the labels in the trash too" {
  with_server(() => {
    admin = log_in("admin")
    (code, memo) = (`"code":{"kind":"text"}`, `"memo":{"kind":"text"}`)
    expect scenes.put_type(admin, "invoice", "\{{code},{memo}}").status() == 201
    ids = [0, 1].map(
      _ => scenes.post_record(admin, "invoice", `{"code":"A1","memo":"Late"}`).text_at("id")
    )
    deleted = admin.delete("/records/{ids[0]}")
    expect deleted.text_at("label") == "A1"
    expect scenes.put_type(admin, "invoice", "\{{memo},{code}}").status() == 200

    kill()
    start([])
    expect admin.get("/records/{ids[1]}").json_at("values") == `{"memo":"Late","code":"A1"}`
    expect admin.get("/trash/{deleted.text_at("id")}").text_at("label") == "Late"
  })
}

// ## Bad names

const good_link = `{"from":"project","to":"customer","on_delete":"clear"}`

fn gives_rule_for_names(reply: Reply) -> Bool {
  error_of(reply) == "400 bad_request" and reply.text_at("message").contains("lower-case")
}

test "a bad name for a type, a link or a renamed field gets the rule for names" {
  with_company(company => {
    admin = company.admin
    before = stored_rows()
    for (path, body) in [("/types/Customer", `{"fields":{}}`), ("/links/billed-to", good_link)] {
      expect gives_rule_for_names(admin.put(path, body))
      expect anonymous().put(path, body).status() == 401
      expect company.editor.put(path, body).status() == 403
      expect admin.put("{path}?force=1", body).text_at("error") == "stray_input"
    }

    for (type_name, from) in [("customer", "Fax"), ("Customer", "name")] {
      expect gives_rule_for_names(scenes.rename(admin, type_name, from, "Phone"))
      expect scenes.rename(admin, type_name, from, "phone").status() == 404
    }

    expect admin.delete("/types/Customer").status() == 404
    expect stored_rows() == before
  })
}

test "a bad name in a type's body is reported ahead of one in its path" {
  with_server(() => {
    admin = log_in("admin")
    for (field, reported) in [("Name", "fields.Name"), ("name", "name")] {
      reply = scenes.put_type(admin, "Customer", "\{\"{field}\":\{\"kind\":\"text\"}}")
      expect gives_rule_for_names(reply) and reply.text_at("field") == reported
    }

    expect admin.get("/definitions").json_at("types") == `{}`
  })
}

// This finds the routes by itself. A name that's being given is bad input, and any other isn't
// found.
test "every route tells a name that can't be given from one that isn't there" (made_up: Text) {
  set_time_limit(5m)
  with_company(company => {
    admin = company.admin
    before = stored_rows()

    // The library refuses a path that these make ambiguous, before it looks for a route.
    odd = made_up.bytes.filter(byte => byte >= ' ' and byte is not 127 | '/' | '\\' | ';')
    spoiled =
      each("Z{odd.percent_encode()}", "z{odd.percent_encode()}-", "2nd", "_z", "z".repeat(65))
    for (method, pattern) in served_routes() {
      if not pattern.contains(":name") { continue }
      for path in fill_in_path(pattern, [spoiled, "name"]).filter(path => path.contains(spoiled)) {
        if path.size > 4_096 {
          expect admin.call(method, path, "").status() == 414
        } else if method == "PUT" {
          body = if pattern.starts_with("/links") { good_link } else { `{"fields":{}}` }
          expect gives_rule_for_names(admin.put(path, body))
        } else if pattern.ends_with("/rename") {
          expect gives_rule_for_names(admin.post(path, `{"to":"Phone"}`))
          expect admin.post(path, `{"to":"phone"}`).status() == 404
        } else {
          expect admin.call(method, path, if method == "POST" { `{}` } else { "" }).status() == 404
        }
      }
    }

    expect stored_rows() == before
  })
}
