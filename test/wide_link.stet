// A link can come to have far more targets than fit in a request, by edits that add them or by
// restores. It has to be possible to take one off, and to empty it.
import json { Json }
import web
import ./built {
  add_record, add_records, add_targets, edit_targets, get_large, kill, log_in, pointing_at,
  put_link, put_type, restore, set_targets, start, trash,
}

const group_count = 9
const group_size = 7_000

data Shown is Json { links: Map<Text, List<Text>> }

fn watched(api: web.Client, id: Str) -> List<Text> {
  get_large<Shown>(api, "/records/{id}").links.get("watches") else []
}

fn check_removing_one(api: web.Client) {
  watcher = add_record(api, "node")
  first = List.filled_by(2, _ => add_record(api, "node"))
  set_targets(api, watcher, "watches", first)

  more = add_records(api, "node", 10_000, _ => pointing_at("parent", watcher)).sorted()
  add_targets(api, watcher, "watches", more)
  if watched(api, watcher).size != 10_002 { panic("the targets weren't added") }

  edit_targets(api, watcher, "remove_links", "watches", first[1..])
  if watched(api, watcher) != [first[0]] + more { panic("the wrong targets were removed") }
}

fn check_emptying(api: web.Client) {
  watcher = add_record(api, "node")
  entries = List.filled_by(group_count, _ => {
    root = add_record(api, "node")
    group = add_records(api, "node", group_size, _ => pointing_at("parent", root))
    set_targets(api, watcher, "watches", group)
    trash(api, "/records/{root}")
  })

  for entry in entries { restore(api, entry) }
  if watched(api, watcher).size != group_count * group_size { panic("links weren't restored") }

  set_targets(api, watcher, "watches", [])
  if watched(api, watcher).size != 0 { panic("the link wasn't emptied") }
}

fn main() {
  server = start()
  api = log_in()
  put_type(api, "node")
  put_link(api, "parent", `{"from":"node","to":"node","on_delete":"cascade"}`)
  put_link(api, "watches", `{"from":"node","to":"node","on_delete":"clear"}`)

  check_removing_one(api)
  check_emptying(api)
  kill(server)
}
