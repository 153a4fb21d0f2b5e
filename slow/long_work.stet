// Makes a large restore, a large rename and the emptying of a wide link on the built server, each
// while someone else edits a customer and someone logs in. All of it has to be there after a kill.
//
// It takes a few minutes, so the gate leaves it out. After `stet build`, run it like this:
//   PROGRAM=$PWD/tmp/main DATA=$(mktemp -d) PORT=8099 URL=http://127.0.0.1:8099 \
//     stet run slow/long_work.stet
import error
import exec
import json { Json }
import tasks
import web
import /test/built {
  add_record, add_records, add_targets, kill, kill_and_restart, list_records, log_in, put_link,
  put_type, put_unique_type, restore, set_targets, set_text, start, trash,
}

data Shown is Json { values: Map<Text, json.Tree>, links: Map<Text, List<Text>> }

// Runs `work` while Bolt is given a new name and someone logs in, and then kills and restarts.
fn run_among_others(
  edit server: exec.Child,
  api: web.Client,
  name: Str,
  work: fn() fails error.Error,
) {
  bolt = add_record(api, "customer")
  built.overlap(server, work, () => {
    _ = tasks.all(
      () => set_text(api, bolt, "name", name),
      () => log_in().request("/definitions", web.Request {}),
    )
  })

  kill_and_restart(edit server)
  if api.get_json<Shown>("/records/{bolt}").values.get("name")?.json() != json.quote(name) {
    panic("the other edit was lost")
  }
}

fn check_restore(edit server: exec.Child, api: web.Client) {
  type_name = "t".repeat(64)
  fields = List.filled_by(100, n => "f{n}".pad_end(64, 'x'))
  put_unique_type(api, type_name, "number", fields)
  put_link(api, "of", "\{\"from\":\"{type_name}\",\"to\":\"customer\",\"on_delete\":\"cascade\"}")
  acme = add_record(api, "customer")
  _ = add_records(
    api,
    type_name,
    2_490,
    n => json.object()
      .put("values", Map.of(fields, field => (copy field, n)))
      .object("links", json.object().put("of", [acme]))
      .finish(),
  )

  before = list_records(api, type_name)
  entry = trash(api, "/records/{acme}")
  run_among_others(edit server, api, "Bolt 1", () => restore(api, entry))
  if list_records(api, type_name) != before { panic("the group didn't come back as it was") }
}

fn check_rename(edit server: exec.Child, api: web.Client) {
  fields = List.filled_by(7, n => "f{n}")
  put_unique_type(api, "invoice", "text", fields)
  _ = add_records(api, "invoice", 100_000, n => {
    json.object().put("values", Map.of(fields, field => (copy field, "{n}"))).finish()
  })

  wanted = list_records(api, "invoice").map(record => record.replace(`"f0"`, `"code"`))
  run_among_others(edit server, api, "Bolt 2", () => {
    _ = api.post("/types/invoice/fields/f0/rename", :json(`{"to":"code"}`))
  })

  if list_records(api, "invoice") != wanted { panic("the field wasn't renamed") }
}

fn check_emptying(edit server: exec.Child, api: web.Client) {
  put_type(api, "node")
  put_link(api, "watches", `{"from":"node","to":"node","on_delete":"clear"}`)
  watcher = add_record(api, "node")
  add_targets(api, watcher, "watches", add_records(api, "node", 150_000, _ => `{}`))
  run_among_others(edit server, api, "Bolt 3", () => set_targets(api, watcher, "watches", []))
  if not api.get_json<Shown>("/records/{watcher}").links.is_empty() {
    panic("the link wasn't emptied")
  }
}

fn main() {
  var server = start()
  api = log_in()
  put_unique_type(api, "customer", "text", ["name"])
  check_restore(edit server, api)
  check_rename(edit server, api)
  check_emptying(edit server, api)
  kill(server)
}
