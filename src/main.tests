// These tests run the real server on a simulated network, disk and clock.
import server/scenarios { anonymous, kill, start }
import ./scenes { add_editor, log_in, new_editor, with_server }

// ## Accounts

test "an editor reads definitions, but can't change them or the accounts" with scenarios {
  with_server(() => {
    ann = new_editor(log_in("admin"), "ann")
    expect ann.get("/definitions").status() == 200
    expect ann.put("/types/tag", `{"fields":{}}`).status() == 403
    expect add_editor(ann, "bo").status() == 403
  })
}

test "a removed editor is shut out, and the administrator can't be removed" with scenarios {
  with_server(() => {
    admin = log_in("admin")
    ann = new_editor(admin, "ann")
    listed = admin.get("/members")
    expect admin.delete("/members/{listed.text_at("members.0.id")}").status() == 403
    expect admin.delete("/members/{listed.text_at("members.1.id")}").status() == 204
    expect ann.get("/definitions").status() == 401
  })
}

test "an editor replaces the password that they were given" with scenarios {
  with_server(() => {
    ann = new_editor(log_in("admin"), "ann")
    expect ann.post("/password", `{"old_password":"ann password","password":"only ann knows"}`)
        .status()
      == 200
    expect anonymous().post("/login", `{"name":"ann","password":"ann password"}`).status() == 401
    expect anonymous().post("/login", `{"name":"ann","password":"only ann knows"}`).status() == 200
  })
}

// ## Definitions

test "a type is defined, replaced, and kept through a crash" with scenarios {
  with_server(() => {
    admin = log_in("admin")
    expect admin.put("/types/tag", `{"fields":{}}`).status() == 201
    expect admin.put("/types/tag", `{"fields":{"word":{"kind":"text"}}}`).status() == 200

    kill()
    start([])
    expect admin.get("/definitions").json_at("types")
      == `{"tag":{"fields":{"word":{"kind":"text","required":false,"unique":false}}}}`
    expect anonymous().get("/definitions").status() == 401
  })
}

test "a malformed type is refused" with scenarios {
  with_server(() => {
    admin = log_in("admin")
    expect admin.put("/types/Tag", `{"fields":{}}`).status() == 404
    for fields in [
      `{"Word":{"kind":"text"}}`,
      `{"word":{"kind":"color"}}`,
      `{"word":{"kind":"text","uniqe":true}}`,
      `{"word":{"kind":"text"},"word":{"kind":"date"}}`,
    ] {
      expect admin.put("/types/tag", "\{\"fields\":{fields}}").status() == 400
    }
  })
}
