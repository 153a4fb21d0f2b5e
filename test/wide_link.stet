// A link can come to have far more targets than fit in a request, by edits that add them or by
// restores. It has to be possible to take one off, and to empty it.
import exec
import json { Json }
import tasks
import web
import ./built { Saved, edit_targets, log_in, put_link, set_targets, start }

const group_count = 9
const group_size = 7_000
const client_count = 50

// Returns the ids of new records that cascade from `root`.
fn add_group(api: web.Client, root: Str, size: Size) -> List<Text> {
  body = json.object().object("links", json.object().put("parent", ["{root}"])).finish()
  batches = tasks.map_index(client_count, _ => {
    List.filled_by(size / client_count, _ => api.post_json<Saved>("/types/node/records", body).id)
  })

  batches.flat_map(ids => ids)
}

data Shown is Json { links: Map<Text, List<Text>> }

fn watched(api: web.Client, id: Str) -> List<Text> {
  reply = api.request("/records/{id}", web.Request { max_body: 100 << 20 })
  json.decode<Shown>(reply.body).links.get("watches") else []
}

fn check_removing_one(api: web.Client) {
  watcher = api.post_json<Saved>("/types/node/records", `{}`).id
  first = List.filled_by(2, _ => api.post_json<Saved>("/types/node/records", `{}`).id)
  set_targets(api, watcher, "watches", first)

  more = add_group(api, watcher, 10_000).sorted()
  for half in more.chunks(5_000) { edit_targets(api, watcher, "add_links", "watches", half) }
  if watched(api, watcher).size != 10_002 { panic("the targets weren't added") }

  edit_targets(api, watcher, "remove_links", "watches", first[1..])
  if watched(api, watcher) != [first[0]] + more { panic("the wrong targets were removed") }
}

fn check_emptying(api: web.Client) {
  watcher = api.post_json<Saved>("/types/node/records", `{}`).id
  entries = List.filled_by(group_count, _ => {
    root = api.post_json<Saved>("/types/node/records", `{}`).id
    set_targets(api, watcher, "watches", add_group(api, root, group_size))
    json.decode<Saved>(api.request("/records/{root}", web.Request { method: "DELETE" }).body).id
  })

  for entry in entries { _ = api.post("/trash/{entry}/restore", :empty) }
  if watched(api, watcher).size != group_count * group_size { panic("links weren't restored") }

  set_targets(api, watcher, "watches", [])
  if watched(api, watcher).size != 0 { panic("the link wasn't emptied") }
}

fn main() {
  server = start()
  api = log_in()
  _ = api.request("/types/node", web.Request { method: "PUT", body: :json(`{"fields":{}}`) })
  put_link(api, "parent", `{"from":"node","to":"node","on_delete":"cascade"}`)
  put_link(api, "watches", `{"from":"node","to":"node","on_delete":"clear"}`)

  check_removing_one(api)
  check_emptying(api)
  _ = exec.stop(server, :kill, 0s)
}
