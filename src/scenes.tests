// Helpers for the tests that run the real server on a simulated network, disk and clock.
import json
import server/scenarios { Reply, TestClient, anonymous, as_user }
import ./main

pub fn with_server(scenario: fn()) {
  scenarios.run(
    main.main,
    settings: ["ADMIN_NAME=admin", "ADMIN_PASSWORD=admin password"],
    scenario,
  )
}

// The people and records that a test starts with. A file has to import this to call its methods.
pub trait Scene { as_editor(self) -> TestClient }

// Deletes a record, and returns the id of its entry in the trash.
pub fn Scene.trash(self, id: Str) -> Text { @as_editor().delete("/records/{id}").text_at("id") }

pub fn Scene.restore(self, entry: Str) -> Reply { @as_editor().post("/trash/{entry}/restore", "") }

pub fn log_in(name: Str) -> TestClient {
  as_user(name)
    .with_login(anonymous().post("/login", "name={name}&password={name}+password", :form))
}

pub fn add_editor(admin: TestClient, name: Str) -> Reply {
  admin.post(
    "/members",
    json.object().put("name", name).put("password", "{name} password").finish(),
  )
}

pub fn new_editor(admin: TestClient, name: Str) -> TestClient {
  expect add_editor(admin, name).status() == 201
  log_in(name)
}

pub fn put_type(admin: TestClient, name: Str, fields: Str) -> Reply {
  admin.put("/types/{name}", "\{\"fields\":{fields}}")
}

pub fn rename(admin: TestClient, type_name: Str, from: Str, to: Str) -> Reply {
  admin.post("/types/{type_name}/fields/{from}/rename", json.object().put("to", to).finish())
}

pub fn post_record(client: TestClient, type_name: Str, values: Str) -> Reply {
  client.post("/types/{type_name}/records", "\{\"values\":{values}}")
}

pub fn set_values(client: TestClient, id: Str, values: Str) -> Reply {
  client.patch("/records/{id}", "\{\"values\":{values}}")
}

// `rest` is any more of the definition's JSON, such as `"max_targets":1`.
pub fn put_link(
  admin: TestClient,
  name: Str,
  from: Str,
  to: Str,
  on_delete: Str,
  rest: Str = "",
) -> Reply {
  more = if rest.is_empty() { "" } else { ",{rest}" }
  admin.put(
    "/links/{name}",
    "\{\"from\":\"{from}\",\"to\":\"{to}\",\"on_delete\":\"{on_delete}\"{more}}",
  )
}

pub fn links_body(name: Str, targets: [Text]) -> Text {
  json.object().object("links", json.object().put(name, targets)).finish()
}

pub fn set_targets(client: TestClient, id: Str, name: Str, targets: [Text]) -> Reply {
  client.patch("/records/{id}", links_body(name, targets))
}

// ## Reading replies

// Sums up a refusal by its error, as in "409 blocked".
pub fn error_of(reply: Reply) -> Text { "{reply.status()} {reply.text_at("error")}" }

// Sums up a refusal by its problems, as in "422 missing_value".
pub fn refusal(reply: Reply) -> Text {
  var words: List<Text> = ["{reply.status()}"]
  for at in 0..reply.int_at("problems.size") { words.push(reply.text_at("problems.{at}.problem")) }
  words.join(" ")
}

// Sums up one of a preview's lists as each record's label and the links of its chain.
pub fn listed(preview: Reply, list: Str) -> List<Text> {
  List.filled_by(preview.int_at("{list}.size"), at => {
    var words: List<Text> = [preview.text_at("{list}.{at}.label")]
    for step in 0..preview.int_at("{list}.{at}.chain.size") {
      words.push(preview.text_at("{list}.{at}.chain.{step}.link"))
    }

    words.join(" ")
  })
}
