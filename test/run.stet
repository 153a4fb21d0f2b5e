// Takes the largest group that's allowed through the built server: it's previewed, deleted, kept
// through a kill, refused by stricter definitions, and restored, by when its type has many more
// links.
import exec
import json { Json }
import tasks
import unix
import web
import ./built {
  Field, Saved, add_record, delete, expect_refusal, get_large, kill_and_restart, log_in, put_link,
  put_type, restore, set_targets, start, trash,
}

data Preview is Json { fingerprint: Text, deleted: List<Saved> }

// With the root, these make 25,000 records, each with one link, and nearly 25 MB of values.
const chain_count = 39
const chain_length = 641
const field_count = 9

// The limit on a deletion doesn't count these, so they mustn't slow its restore.
const unused_link_count = 2_000

fn put_node_type(api: web.Client, required_count: Size) {
  unique = List.filled_by(field_count, n => ("f{n}", Field { unique: true }))
  required = List.filled_by(required_count, n => ("r{n}", Field { required: true }))
  put_type(api, "node", Map.of_pairs(unique + required))
}

fn define(api: web.Client) {
  parent = `{"from":"node","to":"node","on_delete":"cascade","max_targets":1,"max_sources":99}`
  watches = `{"from":"node","to":"node","on_delete":"clear","max_sources":1}`
  put_node_type(api, required_count: 0)
  put_link(api, "parent", parent)
  put_link(api, "watches", watches)
}

// Returns the ids of a chain of records that hangs from `root`.
fn add_chain(api: web.Client, chain: Int, root: Str) -> List<Text> {
  var ids = List<Text>(), parent = "{root}"
  for position in 0..chain_length {
    var values = Map<Text, Text>()
    for n in 0..field_count {
      values["f{n}"] = (chain * chain_length + position).zero_pad(11)
    }

    body =
      json.object().put("values", values).object("links", json.object().put("parent", [parent]))
    parent = add_record(api, "node", body.finish())
    ids.push(parent)
  }

  ids
}

fn preview(api: web.Client, id: Str) -> Preview {
  get_large<Preview>(api, "/records/{id}/deletion")
}

// Gives each record in the trash hundreds of problems, and then takes them away again.
fn check_refused_restore(api: web.Client, entry: Str) {
  needed = `{"from":"node","to":"node","on_delete":"block","min_targets":1}`
  put_node_type(api, required_count: 100 - field_count)
  for n in 0..200 { put_link(api, "needed{n}", needed) }
  expect_refusal(api, "POST", "/trash/{entry}/restore", "409 cannot_restore")

  put_node_type(api, required_count: 0)
  for n in 0..200 { _ = delete(api, "/links/needed{n}") }
}

fn main() {
  var server = start()
  api = log_in()
  define(api)

  root = add_record(api, "node")
  ids = tasks.map_index(chain_count, chain => add_chain(api, chain, root)).flat_map(chain => chain)
  set_targets(api, root, "parent", ids.last_items(1))  // This closes a circle.

  // About as many targets as fit in a request. They take the group over its limit.
  watcher = add_record(api, "node")
  set_targets(api, watcher, "watches", ids[..7_400])
  expect_refusal(api, "DELETE", "/records/{root}", "422 too_large")
  set_targets(api, watcher, "watches", [])

  before = preview(api, root)
  if before.deleted.size != 25_000 { panic("the preview has the wrong records") }
  entry = trash(api, "/records/{root}?fingerprint={before.fingerprint}")
  kill_and_restart(edit server)

  // The stricter definitions would be refused while this record is live.
  _ = trash(api, "/records/{watcher}")
  check_refused_restore(api, entry)
  for n in 0..unused_link_count {
    put_link(api, "unused{n}", `{"from":"node","to":"node","on_delete":"clear","max_targets":1}`)
  }

  restore(api, entry)
  if preview(api, root) != before { panic("the group didn't come back as it was") }

  // On Windows, :term is a kill.
  stopped = exec.stop(server, :term, 10s)
  if stopped is not :exited(0) and Process.system() is not :windows {
    panic("the server didn't stop cleanly")
  }
}
