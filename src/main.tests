// These tests run the real server on a simulated network, disk and clock.
import server/scenarios { Reply, TestClient, anonymous, as_user, kill, start }

fn with_server(scenario: fn()) {
  scenarios.run(main, settings: ["ADMIN_NAME=admin", "ADMIN_PASSWORD=admin password"], scenario)
}

fn log_in(name: Str) -> TestClient {
  as_user(name)
    .with_login(anonymous().post("/login", "name={name}&password={name}+password", :form))
}

test "a type is defined, replaced, and kept through a crash" with scenarios {
  with_server(() => {
    admin = log_in("admin")
    expect admin.put("/types/tag", `{"fields":{}}`).status() == 201
    expect admin.put("/types/tag", `{"fields":{"word":{"kind":"text"}}}`).status() == 200

    kill()
    start([])
    expect admin.get("/definitions").json_at("types")
      == `{"tag":{"fields":{"word":{"kind":"text","required":false,"unique":false}}}}`
    expect anonymous().get("/definitions").status() == 401
  })
}

test "a malformed type is refused" with scenarios {
  with_server(() => {
    admin = log_in("admin")
    expect admin.put("/types/Tag", `{"fields":{}}`).status() == 404
    for fields in [
      `{"Word":{"kind":"text"}}`,
      `{"word":{"kind":"color"}}`,
      `{"word":{"kind":"text","uniqe":true}}`,
      `{"word":{"kind":"text"},"word":{"kind":"date"}}`,
    ] {
      expect admin.put("/types/tag", "\{\"fields\":{fields}}").status() == 400
    }
  })
}
