// For the scripts which show that each kind of long write succeeds while every kind of write is
// sent beside it, and that those do too. A try takes 12 seconds, so they're spread over three
// scripts.
import error
import exec
import json { Json }
import tasks
import web
import ./built {
  Saved, add_record, add_records, delete, edit_record, kill, log_in, put_link, put_type,
  put_unique_type, restore, start, trash,
}

// Enough that the work is still going on when the server is paused.
const record_count = 20_000

pub data Office { server: exec.Child, api: web.Client }

pub fn Office.open() -> Office {
  server = start()
  api = log_in()
  put_type(api, "note")
  put_unique_type(api, "node", "text", ["a", "b", "c"])
  put_link(api, "parent", `{"from":"node","to":"node","on_delete":"cascade"}`)
  Office { server, api }
}

pub fn Office.add_children(self, parent: Str) -> List<Text> {
  add_records(
    @api,
    "node",
    record_count,
    n => json
      .object()
      .object("values", json.object().put("a", "{n}").put("b", "{n}").put("c", "{n}"))
      .object("links", json.object().put("parent", ["{parent}"]))
      .finish(),
  )
}

// Returns the member's id.
fn Office.hire(self, name: Str) -> Text {
  body = json.object().put("name", name).put("password", "a long password").finish()
  @api.post_json<Saved>("/members", body).id
}

const new_password = `{"old_password":"a long password","password":"another password"}`

// Runs `work` beside one request to each route that writes. A failure of any of them ends the
// script.
pub fn Office.among_others(self, tag: Str, work: fn() fails error.Error | json.Error) {
  notes = List.filled_by(2, _ => add_record(@api, "note"))
  entries = List.filled_by(2, _ => trash(@api, "/records/{add_record(@api, "note")}"))
  members = List.filled_by(3, n => @hire("{tag}{n}"))
  editors = List.filled_by(2, n => log_in("{tag}{n}"))
  link = `{"from":"note","to":"note","on_delete":"clear"}`
  put_link(@api, "old_{tag}", link)
  for name in ["old", "renamed"] { put_unique_type(@api, "{name}_{tag}", "text", ["a"]) }

  built.overlap(@server, work, () => tasks.each_index(15, n => match n {
    0 => _ = log_in()
    1 => _ = editors[0].post("/logout", :empty)
    2 => _ = editors[1].post("/password", :json(new_password))
    3 => _ = @hire("new_{tag}")
    4 => _ = delete(@api, "/members/{members[2]}")
    5 => put_type(@api, "new_{tag}")
    6 => put_link(@api, "new_{tag}", link)
    7 => _ = @api.post("/types/renamed_{tag}/fields/a/rename", :json(`{"to":"b"}`))
    8 => _ = delete(@api, "/types/old_{tag}")
    9 => _ = delete(@api, "/links/old_{tag}")
    10 => _ = add_record(@api, "note")
    11 => edit_record(@api, notes[0], `{}`)
    12 => _ = trash(@api, "/records/{notes[1]}")
    13 => restore(@api, entries[0])
    else => _ = delete(@api, "/trash/{entries[1]}")
  }))
}

pub fn Office.close(self) { kill(@server) }
