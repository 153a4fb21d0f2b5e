// Four staff and the project Roof, for the tests of teams. Roof's `team` is Ann and Bo, and clears.
// Its `lead` is Di, blocks, and always has one target.
import json
import server/scenarios { Reply, TestClient }
import ./scenes { log_in, new_editor, post_record, put_link, put_type, with_server }

pub data Roofers {
  admin: TestClient,
  editor: TestClient,
  roof: Text,
  ann: Text,
  bo: Text,
  cy: Text,
  di: Text,
}

pub fn with_roofers(scene: fn(Roofers)) {
  with_server(() => {
    admin = log_in("admin")
    just_one = `"min_targets":1,"max_targets":1`
    expect put_type(admin, "staff", `{"name":{"kind":"text"}}`).status() == 201
    expect put_type(admin, "project", `{"title":{"kind":"text"}}`).status() == 201
    expect put_link(admin, "team", "project", "staff", "clear").status() == 201
    expect put_link(admin, "lead", "project", "staff", "block", just_one).status() == 201

    (ann, bo, cy, di) =
      (hire(admin, "Ann"), hire(admin, "Bo"), hire(admin, "Cy"), hire(admin, "Di"))
    body = json
      .object()
      .object("values", json.object().put("title", "Roof"))
      .object("links", json.object().put("team", [ann, bo]).put("lead", [di]))
    roof = admin.post("/types/project/records", body.finish()).text_at("id")
    scene(Roofers { admin, editor: new_editor(admin, "eve"), roof, ann, bo, cy, di })
  })
}

fn hire(admin: TestClient, name: Str) -> Text {
  post_record(admin, "staff", json.object().put("name", name).finish()).text_at("id")
}

pub fn Roofers.show_roof(self) -> Reply { @editor.get("/records/{@roof}") }

// The targets of one of Roof's links, which mustn't be empty.
pub fn Roofers.targets(self, link: Str) -> List<Text> {
  json.decode<List<Text>>(@show_roof().json_at("links.{link}"))
}

// Deletes a record, and returns the id of its entry in the trash.
pub fn Roofers.trash(self, id: Str) -> Text { @editor.delete("/records/{id}").text_at("id") }

pub fn Roofers.restore(self, entry: Str) -> Reply { @editor.post("/trash/{entry}/restore", "") }
