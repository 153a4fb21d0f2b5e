// Makes a large restore, a large rename and the emptying of a wide link on the built server, each
// while someone else edits a customer and someone logs in. All of it has to be there after a kill.
//
// It takes a few minutes, so the gate leaves it out. After `stet build`, run it like this:
//   PROGRAM=$PWD/tmp/main DATA=$(mktemp -d) PORT=8099 URL=http://127.0.0.1:8099 \
//     stet run slow/long_work.stet
import error
import exec
import json { Json }
import tasks
import web
import /test/built {
  Saved, add_records, edit_targets, log_in, put_link, put_unique_type, set_targets, start,
}

data Shown is Json { values: Map<Text, json.Tree>, links: Map<Text, List<Text>> }
data Page is Json { records: List<json.RawJson>, next: Text? }

fn listing(api: web.Client, type_name: Str) -> List<Text> {
  var records = List<Text>(), next: Text? = ""
  while next is some(from) {
    page = api.get_json<Page>("/types/{type_name}/records?limit=200&from={from}")
    records += page.records.map(record => json.encode(record))
    next = page.next
  }

  records
}

// Runs `work` while Bolt is given a new name and someone logs in, and then kills and restarts.
fn run_among_others(
  edit server: exec.Child,
  api: web.Client,
  name: Str,
  work: fn() fails error.Error,
) {
  bolt = api.post_json<Saved>("/types/customer/records", `{}`).id
  body = json.object().object("values", json.object().put("name", name)).finish()
  built.overlap(server, work, () => {
    _ = tasks.all(
      () => api.request("/records/{bolt}", web.Request { method: "PATCH", body: :json(body) }),
      () => log_in().request("/definitions", web.Request {}),
    )
  })

  _ = exec.stop(server, :kill, 0s)
  server = start()
  if api.get_json<Shown>("/records/{bolt}").values.get("name")?.json() != json.quote(name) {
    panic("the other edit was lost")
  }
}

fn check_restore(edit server: exec.Child, api: web.Client) {
  type_name = "t".repeat(64)
  fields = List.filled_by(100, n => "f{n}".pad_end(64, 'x'))
  put_unique_type(api, type_name, "number", fields)
  put_link(api, "of", "\{\"from\":\"{type_name}\",\"to\":\"customer\",\"on_delete\":\"cascade\"}")
  acme = api.post_json<Saved>("/types/customer/records", `{}`).id
  _ = add_records(
    api,
    type_name,
    2_490,
    n => json.object()
      .put("values", Map.of(fields, field => (copy field, n)))
      .object("links", json.object().put("of", [acme]))
      .finish(),
  )

  before = listing(api, type_name)
  entry = json.decode<Saved>(api.request("/records/{acme}", web.Request { method: "DELETE" }).body)
  run_among_others(
    edit server,
    api,
    "Bolt 1",
    () => _ = api.post("/trash/{entry.id}/restore", :empty),
  )
  if listing(api, type_name) != before { panic("the group didn't come back as it was") }
}

fn check_rename(edit server: exec.Child, api: web.Client) {
  fields = List.filled_by(7, n => "f{n}")
  put_unique_type(api, "invoice", "text", fields)
  _ = add_records(api, "invoice", 100_000, n => {
    json.object().put("values", Map.of(fields, field => (copy field, "{n}"))).finish()
  })

  wanted = listing(api, "invoice").map(record => record.replace(`"f0"`, `"code"`))
  run_among_others(edit server, api, "Bolt 2", () => {
    _ = api.post("/types/invoice/fields/f0/rename", :json(`{"to":"code"}`))
  })

  if listing(api, "invoice") != wanted { panic("the field wasn't renamed") }
}

fn check_emptying(edit server: exec.Child, api: web.Client) {
  put_unique_type(api, "node", "text", [])
  put_link(api, "watches", `{"from":"node","to":"node","on_delete":"clear"}`)
  watcher = api.post_json<Saved>("/types/node/records", `{}`).id
  for targets in add_records(api, "node", 150_000, _ => `{}`).chunks(7_000) {
    edit_targets(api, watcher, "add_links", "watches", targets)
  }

  run_among_others(edit server, api, "Bolt 3", () => set_targets(api, watcher, "watches", []))
  if not api.get_json<Shown>("/records/{watcher}").links.is_empty() {
    panic("the link wasn't emptied")
  }
}

fn main() {
  var server = start()
  api = log_in()
  put_unique_type(api, "customer", "text", ["name"])
  check_restore(edit server, api)
  check_rename(edit server, api)
  check_emptying(edit server, api)
  _ = exec.stop(server, :kill, 0s)
}
