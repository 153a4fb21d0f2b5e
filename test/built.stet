// Helpers for the scripts that run the built server.
import exec
import json { Json }
import settings
import tasks
import web

data Session is Json { token: Text }

pub data Saved { id: Text }
pub Saved is Json

// Starts the server, and waits until it says that it's ready.
pub fn start() -> exec.Child {
  program = settings.program("PROGRAM") else panic("PROGRAM isn't set")
  options = exec.Start {
    output: :pipe,
    error: :discard,
    overrides: exec.any_environment(),
    settings: [
      exec.EnvVar { name: "ADMIN_NAME", value: "admin" },
      exec.EnvVar { name: "ADMIN_PASSWORD", value: "a long password" },
    ],
  }

  :started(server) = exec.start(program, options) else panic("the server didn't start")
  if Exec.stream(server, :output)?.next() is none { panic("the server didn't start") }
  server
}

pub fn log_in(name: Str = "admin") -> web.Client {
  url = settings.url("URL") else panic("URL isn't set")
  var api = web.Client { site: web.site(url), timeout: 120s }
  body = json.object().put("name", name).put("password", "a long password").finish()
  token = api.post_json<Session>("/login", body).token
  api.auth = web.bearer_from_secret(copy token, url)
  api
}

// Runs `work`, and `meanwhile` a moment later. Then it pauses the server, so that even on a fast
// machine they overlap for longer than the 10 s after which the store lets a waiting change go
// first.
pub fn overlap<E>(server: exec.Child, work: fn() fails E, meanwhile: concurrent fn() fails E) {
  _ = tasks.all(work, () => {
    _ = tasks.sleep(200ms)
    _ = tasks.all(meanwhile, () => {
      _ = tasks.sleep(200ms)
      if Exec.signal(server, :stop, false) is not :done { panic("the server wasn't paused") }
      _ = tasks.sleep(11s)
      if Exec.signal(server, :cont, false) is not :done { panic("the server wasn't resumed") }
    })
  })
}

// Each of the type's fields is unique, and of this kind.
pub fn put_unique_type(api: web.Client, name: Str, kind: Str, field_names: [Text]) {
  var fields = json.object()
  for field in field_names {
    fields = fields.object(field, json.object().put("kind", kind).put("unique", true))
  }

  body = json.object().object("fields", fields).finish()
  _ = api.request("/types/{name}", web.Request { method: "PUT", body: :json(body) })
}

// Returns the new records' ids. `body` is given each one's number.
pub fn add_records(
  api: web.Client,
  type_name: Str,
  count: Size,
  body: concurrent fn(Int) -> Text,
) -> List<Text> {
  tasks.map_index(
    count,
    max_tasks: 50,
    n => api.post_json<Saved>("/types/{type_name}/records", body(n)).id,
  )
}

pub fn put_link(api: web.Client, name: Str, definition: Str) {
  _ = api.request("/links/{name}", web.Request {
    method: "PUT",
    body: :bytes("application/json", definition),
  })
}

pub fn set_targets(api: web.Client, id: Str, link: Str, targets: [Text]) {
  edit_targets(api, id, "links", link, targets)
}

// `list` is "links", "add_links" or "remove_links".
pub fn edit_targets(api: web.Client, id: Str, list: Str, link: Str, targets: [Text]) {
  body = json.object().object(list, json.object().put(link, targets)).finish()
  _ = api.request("/records/{id}", web.Request { method: "PATCH", body: :json(body) })
}
