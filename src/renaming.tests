import json { Json }
import tasks
import server/scenarios { Reply, TestClient, anonymous, kill, start, stored_rows }
import ./scenes {
  Scene, error_of, log_in, new_editor, post_record, put_link, put_type, refusal, rename,
  set_targets, set_values, with_server,
}

with scenarios

// Ann is staff, and is the manager of the customer Acme. The customer Bolt has only a name.
data Shop { admin: TestClient, editor: TestClient, ann: Text, acme: Text, bolt: Text }

Shop is Scene {
  fn as_editor(self) -> TestClient { @editor }
}

const key_text = `{"kind":"text","required":true,"unique":true}`
const plain_text = `{"kind":"text","required":false,"unique":false}`
const plain_number = `{"kind":"number","required":false,"unique":false}`

// The fields of a customer, under these names and in this order. A fourth is a plain text.
fn customer_fields(names: [Text]) -> Text {
  kinds = [key_text, plain_text, plain_number, plain_text]
  "\{{List.filled_by(names.size, at => "\"{names[at]}\":{kinds[at]}").join(",")}}"
}

fn with_shop(scene: fn(Shop)) {
  with_server(() => {
    admin = log_in("admin")
    expect put_type(admin, "customer", customer_fields(["name", "phone", "credit"])).status() == 201
    expect put_type(admin, "staff", `{"name":{"kind":"text"}}`).status() == 201
    expect put_link(admin, "manager", "customer", "staff", "clear").status() == 201

    ann = post_record(admin, "staff", `{"name":"Ann"}`).text_at("id")
    acme =
      post_record(admin, "customer", `{"name":"Acme","phone":"123","credit":10.5}`).text_at("id")
    bolt = post_record(admin, "customer", `{"name":"Bolt"}`).text_at("id")
    expect set_targets(admin, acme, "manager", [ann]).status() == 200
    scene(Shop { admin, editor: new_editor(admin, "eve"), ann, acme, bolt })
  })
}

// Renames a field of customer, which has to work.
fn Shop.rename(self, from: Str, to: Str) {
  expect rename(@admin, "customer", from, to).status() == 200
}

fn Shop.fields(self) -> Text { @editor.get("/definitions").json_at("types.customer.fields") }

fn Shop.values(self, id: Str) -> Text { @editor.get("/records/{id}").json_at("values") }

fn Shop.has_ann_as_manager(self, id: Str) -> Bool {
  @editor.get("/records/{id}").json_at("links") == "\{\"manager\":[\"{@ann}\"]}"
}

// Sums up a refusal that has one problem, as in "422 missing_value on name".
fn field_refusal(reply: Reply) -> Text {
  expect reply.text_at("error") == "invalid_record"
  "{refusal(reply)} on {reply.text_at("problems.0.field")}"
}

test "a renamed field keeps its rules, its place and its values, even after a crash" {
  with_shop(shop => {
    fields = customer_fields(["title", "phone", "credit"])
    reply = rename(shop.admin, "customer", "name", "title")
    expect reply.status() == 200 and reply.body == "\{\"fields\":{fields}}"
    if each(false, true) {
      kill()
      start([])
    }

    expect shop.fields() == fields
    expect shop.values(shop.acme) == `{"title":"Acme","phone":"123","credit":10.5}`
    expect shop.has_ann_as_manager(shop.acme)
    expect shop.values(shop.ann) == `{"name":"Ann"}`
    expect shop.editor.get("/records/{shop.acme}/deletion").text_at("deleted.0.label") == "Acme"
  })
}

test "records are judged by the new name, and the old one is unknown" {
  with_shop(shop => {
    shop.rename("name", "title")
    expect field_refusal(post_record(shop.editor, "customer", `{"title":"Acme"}`))
      == "422 value_taken on title"
    expect field_refusal(post_record(shop.editor, "customer", `{"phone":"456"}`))
      == "422 missing_value on title"
    expect field_refusal(set_values(shop.editor, shop.bolt, `{"name":"Bolt Ltd"}`))
      == "422 unknown_field on name"
    expect set_values(shop.editor, shop.bolt, `{"title":"Bolt Ltd"}`).json_at("values")
      == `{"title":"Bolt Ltd"}`
  })
}

test "a new field may have the old name, and a field may have a link's" {
  with_shop(shop => {
    shop.rename("phone", "mobile")
    expect shop.values(shop.bolt) == `{"name":"Bolt"}`

    fields = customer_fields(["name", "mobile", "credit", "phone"])
    expect put_type(shop.admin, "customer", fields).status() == 200
    expect shop.values(shop.acme) == `{"name":"Acme","mobile":"123","credit":10.5}`

    shop.rename("credit", "manager")
    expect shop.values(shop.acme) == `{"name":"Acme","mobile":"123","manager":10.5}`
    expect shop.has_ann_as_manager(shop.acme)

    shop.rename("manager", "credit")
    expect shop.has_ann_as_manager(shop.acme)
  })
}

test "two fields swap names by way of a third" {
  with_shop(shop => {
    for (from, to) in [("name", "spare"), ("phone", "name"), ("spare", "phone")] {
      shop.rename(from, to)
    }

    expect shop.fields() == customer_fields(["phone", "name", "credit"])
    expect shop.values(shop.acme) == `{"phone":"Acme","name":"123","credit":10.5}`
    expect shop.values(shop.bolt) == `{"phone":"Bolt"}`
  })
}

test "a rename that's refused, or is to the same name, changes nothing" {
  with_shop(shop => {
    before = stored_rows()
    path = "/types/customer/fields/phone/rename"
    taken = rename(shop.admin, "customer", "phone", "credit")
    expect error_of(taken) == "409 name_taken"
    for body in [`{"to":"Phone"}`, `{"to":""}`, `{}`, `{"to":null}`, `{"to":"a","force":true}`] {
      expect shop.admin.post(path, body).status() == 400
    }

    for (type_name, from) in [("customer", "fax"), ("customer", "Phone"), ("supplier", "phone")] {
      for to in ["mobile", "credit", "fax"] {
        expect rename(shop.admin, type_name, from, to).status() == 404
      }
    }

    expect rename(shop.admin, "customer", "fax", "Fax").status() == 400
    expect rename(shop.editor, "customer", "phone", "mobile").status() == 403
    expect rename(anonymous(), "customer", "phone", "mobile").status() == 401
    forced = shop.admin.post("{path}?force=1", `{"to":"mobile"}`)
    expect error_of(forced) == "400 stray_input"

    same = rename(shop.admin, "customer", "phone", "phone")
    expect same.status() == 200 and same.json_at("fields") == shop.fields()
    expect stored_rows() == before
  })
}

data Listed is Json { id: Text, values: json.RawJson, links: json.RawJson }
data Page is Json { records: List<Listed>, next: Text? }

fn Shop.customers(self) -> List<(Text, Text, Text)> {
  var found = List<(Text, Text, Text)>(), next: Text? = ""
  while next is some(from) {
    page = json.decode<Page>(@editor.get("/types/customer/records?limit=100&from={from}").body)
    found += page.records.map(record => (record.id, record.values.text(), record.links.text()))
    next = page.next
  }

  found
}

test "2,002 records keep their order, and renaming back leaves the list as it was" {
  set_time_limit(5m)
  with_shop(shop => {
    for n in 1..=2_000 {
      expect post_record(shop.editor, "customer", "\{\"name\":\"C{n}\",\"credit\":{n}}").status()
        == 201
    }

    before = shop.customers()
    shop.rename("credit", "allowance")
    after = shop.customers()
    expect after.size == 2_002
    expect after
      == before.map(((id, values, links)) => (id, values.replace("credit", "allowance"), links))
    for n in 1..=2_000 {
      expect after[n + 1].1 == "\{\"name\":\"C{n}\",\"allowance\":{n}}"
    }

    shop.rename("allowance", "credit")
    expect shop.customers() == before
  })
}

// ## The trash

test "a record in the trash keeps its label, and comes back under the new name" {
  with_shop(shop => {
    entry = shop.trash(shop.acme)
    shown = shop.editor.get("/trash/{entry}").body
    shop.rename("name", "title")
    if each(false, true) {
      kill()
      start([])
    }

    expect shop.editor.get("/trash/{entry}").body == shown
    expect shop.restore(entry).text_at("label") == "Acme"
    expect shop.values(shop.acme) == `{"title":"Acme","phone":"123","credit":10.5}`
    expect shop.has_ann_as_manager(shop.acme)
  })
}

test "a restored value goes back to its own field, though another has its old name" {
  with_shop(shop => {
    entries = [shop.trash(shop.acme), shop.trash(shop.bolt)]
    for (from, to) in [("name", "spare"), ("phone", "name"), ("spare", "phone")] {
      shop.rename(from, to)
    }

    for entry in entries { expect shop.restore(entry).status() == 200 }
    expect shop.values(shop.acme) == `{"phone":"Acme","name":"123","credit":10.5}`
    expect shop.values(shop.bolt) == `{"phone":"Bolt"}`
  })
}

test "the trash needs a renamed field, and not a new one that has the old name" {
  with_shop(shop => {
    entry = shop.trash(shop.acme)
    shop.rename("phone", "mobile")
    expect put_type(shop.admin, "customer", customer_fields(["name", "phone", "credit"]))
        .text_at("error")
      == "in_use"
    kept: List<Text> = ["name", "mobile", "credit"]
    for names in [kept + ["phone"], kept] {
      expect put_type(shop.admin, "customer", customer_fields(names)).status() == 200
    }

    expect shop.restore(entry).status() == 200
    expect shop.values(shop.acme) == `{"name":"Acme","mobile":"123","credit":10.5}`
  })
}

test "a value that has since been taken under the new name stops a restore" {
  with_shop(shop => {
    entry = shop.trash(shop.acme)
    shop.rename("name", "title")
    expect post_record(shop.editor, "customer", `{"title":"Acme"}`).status() == 201
    reply = shop.restore(entry)
    expect refusal(reply) == "409 value_taken" and reply.text_at("problems.0.field") == "title"
  })
}

test "another type's record in the same entry isn't touched, whichever name it has" {
  with_shop(shop => {
    expect put_link(shop.admin, "manager", "customer", "staff", "cascade").status() == 200
    entry = shop.trash(shop.ann)
    shop.rename("name", "title")
    shop.rename("phone", "name")
    expect shop.restore(entry).int_at("deleted_count") == 2
    expect shop.values(shop.ann) == `{"name":"Ann"}`
    expect shop.values(shop.acme) == `{"title":"Acme","name":"123","credit":10.5}`
  })
}

test "a rename spoils neither a preview's fingerprint nor a handover's restore" {
  with_shop(shop => {
    bo = post_record(shop.editor, "staff", `{"name":"Bo"}`).text_at("id")
    fingerprint =
      shop.editor.get("/records/{shop.ann}/deletion?hand_to={bo}").text_at("fingerprint")
    expect rename(shop.admin, "staff", "name", "nickname").status() == 200
    entry = shop.trash("{shop.ann}?hand_to={bo}&fingerprint={fingerprint}")
    expect rename(shop.admin, "staff", "nickname", "alias").status() == 200
    expect shop.restore(entry).int_at("moved_count") == 1
    expect shop.values(shop.ann) == `{"alias":"Ann"}` and shop.has_ann_as_manager(shop.acme)
  })
}

// ## Races and failures

test "an edit by the old name that races a rename is either refused, or renamed with the rest" {
  with_shop(shop => {
    replies = simulate(only: [], () => tasks.map_index(2, turn => {
      if turn == 0 {
        rename(shop.admin, "customer", "phone", "mobile")
      } else {
        set_values(shop.editor, shop.bolt, `{"phone":"456"}`)
      }
    }))

    expect replies[0].status() == 200
    if replies[1].status() == 200 {
      expect shop.values(shop.bolt) == `{"name":"Bolt","mobile":"456"}`
    } else {
      expect field_refusal(replies[1]) == "422 unknown_field on phone"
      expect shop.values(shop.bolt) == `{"name":"Bolt"}`
    }
  })
}

test "a rename reaches a record that's on its way to the trash, and one that's on its way back" {
  with_shop(shop => {
    entry = shop.trash(shop.bolt)
    replies = simulate(only: [], () => tasks.map_index(3, turn => match turn {
      0 => shop.editor.delete("/records/{shop.acme}")
      1 => rename(shop.admin, "customer", "name", "title")
      else => shop.restore(entry)
    }))

    expect replies.all(reply => reply.status() == 200)
    expect shop.restore(replies[0].text_at("id")).status() == 200
    expect shop.values(shop.acme) == `{"title":"Acme","phone":"123","credit":10.5}`
    expect shop.values(shop.bolt) == `{"title":"Bolt"}`
  })
}

test "of two renames that want one name, one wins" {
  with_shop(shop => {
    fields = ["name", "phone"]
    statuses = simulate(
      only: [],
      () => tasks.map_index(
        2,
        turn => rename(shop.admin, "customer", fields[turn], "key").status(),
      ),
    )

    expect statuses.sorted() == [200, 409]
    expect shop.values(shop.acme)
      == if statuses[0] == 200 {
        `{"key":"Acme","phone":"123","credit":10.5}`
      } else {
        `{"name":"Acme","key":"123","credit":10.5}`
      }
  })
}

test "whatever fails, a rename is saved whole or not at all, and a retry doesn't repeat it" {
  with_shop(shop => {
    entry = shop.trash(shop.bolt)
    careful = shop.admin.with_header("idempotency-key", "once")
    reply = simulate(() => rename(careful, "customer", "name", "title"))

    is_saved = shop.fields().contains("title")
    expect is_saved or reply.end is not :status(200)
    name = if is_saved { "title" } else { "name" }
    expect shop.fields() == customer_fields([name, "phone", "credit"])
    expect shop.values(shop.acme) == "\{\"{name}\":\"Acme\",\"phone\":\"123\",\"credit\":10.5}"
    expect shop.restore(entry).status() == 200
    expect shop.values(shop.bolt) == "\{\"{name}\":\"Bolt\"}"

    expect rename(careful, "customer", "name", "title").status() == 200
    expect shop.values(shop.bolt) == `{"title":"Bolt"}`
  })
}
