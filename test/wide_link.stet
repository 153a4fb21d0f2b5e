// A restore adds its cleared links to those that a record has by then. So a link can come to have
// far more targets than fit in a request, and then can only be emptied all at once.
import exec
import json { Json }
import tasks
import web
import ./built { Saved, log_in, put_link, set_targets, start }

const group_count = 9
const group_size = 7_000
const client_count = 50

// Returns the ids of new records that cascade from `root`.
fn add_group(api: web.Client, root: Str) -> List<Text> {
  body = json.object().object("links", json.object().put("parent", ["{root}"])).finish()
  batches = tasks.map_index(client_count, _ => {
    List.filled_by(
      group_size / client_count,
      _ => api.post_json<Saved>("/types/node/records", body).id,
    )
  })

  batches.flat_map(ids => ids)
}

data Shown is Json { links: Map<Text, List<Text>> }

fn count_targets(api: web.Client, id: Str) -> Int {
  reply = api.request("/records/{id}", web.Request { max_body: 100 << 20 })
  json.decode<Shown>(reply.body).links.values().sum(targets => targets.size)
}

fn main() {
  server = start()
  api = log_in()
  _ = api.request("/types/node", web.Request { method: "PUT", body: :json(`{"fields":{}}`) })
  put_link(api, "parent", `{"from":"node","to":"node","on_delete":"cascade"}`)
  put_link(api, "watches", `{"from":"node","to":"node","on_delete":"clear"}`)

  watcher = api.post_json<Saved>("/types/node/records", `{}`).id
  entries = List.filled_by(group_count, _ => {
    root = api.post_json<Saved>("/types/node/records", `{}`).id
    set_targets(api, watcher, "watches", add_group(api, root))
    json.decode<Saved>(api.request("/records/{root}", web.Request { method: "DELETE" }).body).id
  })

  for entry in entries { _ = api.post("/trash/{entry}/restore", :empty) }
  if count_targets(api, watcher) != group_count * group_size { panic("links weren't restored") }

  set_targets(api, watcher, "watches", [])
  if count_targets(api, watcher) != 0 { panic("the link wasn't emptied") }
  _ = exec.stop(server, :kill, 0s)
}
