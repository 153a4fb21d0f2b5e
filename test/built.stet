// Helpers for the scripts that run the built server. A script runs in an empty folder, with the
// program's path in PROGRAM, a free port in PORT, and its address in URL. A request that fails ends
// it.
import exec
import json { Json }
import settings
import tasks
import web

data Session is Json { token: Text }

pub data Saved { id: Text }
pub Saved is Json

// ## The server

// Starts the server, and waits until it says that it's ready.
pub fn start() -> exec.Child {
  program = settings.program("PROGRAM") else panic("PROGRAM isn't set")
  options = exec.Start {
    output: :pipe,
    error: :discard,
    overrides: exec.any_environment(),
    settings: [
      exec.EnvVar { name: "ADMIN_NAME", value: "admin" },
      exec.EnvVar { name: "ADMIN_PASSWORD", value: "a long password" },
    ],
  }

  :started(server) = exec.start(program, options) else panic("the server didn't start")
  if Exec.stream(server, :output)?.next() is none { panic("the server didn't start") }
  server
}

pub fn kill(server: exec.Child) { _ = exec.stop(server, :kill, 0s) }

pub fn kill_and_restart(edit server: exec.Child) {
  kill(server)
  server = start()
}

pub fn log_in(name: Str = "admin") -> web.Client {
  url = settings.url("URL") else panic("URL isn't set")
  var api = web.Client { site: web.site(url), timeout: 120s }
  body = json.object().put("name", name).put("password", "a long password").finish()
  token = api.post_json<Session>("/login", body).token
  api.auth = web.bearer_from_secret(copy token, url)
  api
}

// Runs `work`, and `meanwhile` a moment later. Then it pauses the server, so that even on a fast
// machine they overlap for longer than the 10 s after which the store lets a waiting change go
// first.
pub fn overlap<E>(server: exec.Child, work: fn() fails E, meanwhile: concurrent fn() fails E) {
  _ = tasks.all(work, () => {
    _ = tasks.sleep(200ms)
    _ = tasks.all(meanwhile, () => {
      _ = tasks.sleep(200ms)
      if Exec.signal(server, :stop, false) is not :done { panic("the server wasn't paused") }
      _ = tasks.sleep(11s)
      if Exec.signal(server, :cont, false) is not :done { panic("the server wasn't resumed") }
    })
  })
}

// ## Any request

fn send_json(api: web.Client, method: Str, path: Url, body: Text) {
  _ = api.request(path, web.Request { method, body: :json(body) })
}

// Returns the reply's body.
pub fn delete(api: web.Client, path: Url) -> List<u8> {
  api.request(path, web.Request { method: "DELETE" }).body
}

// Like `get_json`, with room for the largest preview.
pub fn get_large<T: Json + Owned>(api: web.Client, path: Url) -> T {
  json.decode<T>(api.request(path, web.Request { max_body: 100 << 20 }).body)
}

data Refusal is Json { error: Text }

// `wanted` is the status and the error, as in "409 blocked".
pub fn expect_refusal(
  api: web.Client,
  method: Str,
  path: Url,
  wanted: Str,
  body: web.Body = :empty,
) {
  :response(reply) = api.send(path, web.Request { method, body }) else panic("no reply")
  got = "{reply.status} {json.try_decode<Refusal>(reply.body.utf8_lossy())?.error else ""}"
  if got != wanted { panic("a request got {got}, and not {wanted}") }
}

// ## Definitions

pub data Field { kind: Text = "text", required: Bool = false, unique: Bool = false }
pub Field is Json

pub fn put_type(api: web.Client, name: Str, fields: Map<Text, Field> = Map()) {
  send_json(api, "PUT", "/types/{name}", json.object().put("fields", fields).finish())
}

// Each of the type's fields is unique, and of this kind.
pub fn put_unique_type(api: web.Client, name: Str, kind: Str, field_names: [Text]) {
  put_type(api, name, Map.of(field_names, field => (copy field, Field { kind, unique: true })))
}

pub fn put_link(api: web.Client, name: Str, definition: Str) {
  send_json(api, "PUT", "/links/{name}", definition)
}

// ## Records

// Returns the new record's id.
pub fn add_record(api: web.Client, type_name: Str, body: Text = `{}`) -> Text {
  api.post_json<Saved>("/types/{type_name}/records", body).id
}

// Returns the new records' ids. `body` is given each one's number.
pub fn add_records(
  api: web.Client,
  type_name: Str,
  count: Size,
  body: concurrent fn(Int) -> Text,
) -> List<Text> {
  tasks.map_index(count, max_tasks: 50, n => add_record(api, type_name, body(n)))
}

// The body of a record that has just this link.
pub fn pointing_at(link: Str, target: Str) -> Text {
  json.object().object("links", json.object().put(link, ["{target}"])).finish()
}

pub fn edit_record(api: web.Client, id: Str, body: Text) {
  send_json(api, "PATCH", "/records/{id}", body)
}

pub fn set_text(api: web.Client, id: Str, field: Str, text: Str) {
  edit_record(api, id, json.object().object("values", json.object().put(field, text)).finish())
}

pub fn set_targets(api: web.Client, id: Str, link: Str, targets: [Text]) {
  edit_targets(api, id, "links", link, targets)
}

// Sends them in as many requests as it takes.
pub fn add_targets(api: web.Client, id: Str, link: Str, targets: [Text]) {
  for some_targets in targets.chunks(7_000) {
    edit_targets(api, id, "add_links", link, some_targets)
  }
}

// `list` is "links", "add_links" or "remove_links".
pub fn edit_targets(api: web.Client, id: Str, list: Str, link: Str, targets: [Text]) {
  edit_record(api, id, json.object().object(list, json.object().put(link, targets)).finish())
}

data Page is Json { records: List<json.RawJson>, next: Text? }

// Goes through every page, and returns each record's JSON.
pub fn list_records(api: web.Client, type_name: Str) -> List<Text> {
  var records = List<Text>(), next: Text? = ""
  while next is some(from) {
    page = api.get_json<Page>("/types/{type_name}/records?limit=200&from={from}")
    records += page.records.map(record => json.encode(record))
    next = page.next
  }

  records
}

// ## The trash

// Makes the deletion that's at this path, and returns its entry's id.
pub fn trash(api: web.Client, path: Url) -> Text { json.decode<Saved>(delete(api, path)).id }

pub fn restore(api: web.Client, entry: Str) { _ = api.post("/trash/{entry}/restore", :empty) }
