// A firm with four staff, for the tests of teams and handovers.
import json
import server/scenarios { Reply, TestClient }
import ./scenes {
  Scene, log_in, new_editor, post_record, put_link, put_type, set_targets, with_server,
}

pub data Roofers {
  admin: TestClient,
  editor: TestClient,
  roof: Text,
  ann: Text,
  bo: Text,
  cy: Text,
  di: Text,
}

pub Roofers is Scene {
  fn as_editor(self) -> TestClient { @editor }
}

// The one project is Roof. Its `team` is Ann and Bo, and clears. Its `lead` is Di, blocks, and
// always has one target.
pub fn with_roofers(scene: fn(Roofers)) {
  with_server(() => {
    admin = log_in("admin")
    just_one = `"min_targets":1,"max_targets":1`
    expect put_type(admin, "staff", `{"name":{"kind":"text"}}`).status() == 201
    expect put_type(admin, "project", `{"title":{"kind":"text"}}`).status() == 201
    expect put_link(admin, "team", "project", "staff", "clear").status() == 201
    expect put_link(admin, "lead", "project", "staff", "block", just_one).status() == 201

    (ann, bo, cy, di) =
      (hire(admin, "Ann"), hire(admin, "Bo"), hire(admin, "Cy"), hire(admin, "Di"))
    body = json
      .object()
      .object("values", json.object().put("title", "Roof"))
      .object("links", json.object().put("team", [ann, bo]).put("lead", [di]))
    roof = admin.post("/types/project/records", body.finish()).text_at("id")
    scene(Roofers { admin, editor: new_editor(admin, "eve"), roof, ann, bo, cy, di })
  })
}

// Also gives the scene the id of Wall, whose lead is Di, and whose team is Ann and Cy. Here Ann is
// Roof's lead and its `sponsor`, which cascades. Her `boss` is Di, and clears.
pub fn with_two_projects(scene: fn(Roofers, Text)) {
  with_roofers(firm => {
    expect put_link(firm.admin, "sponsor", "project", "staff", "cascade").status() == 201
    expect put_link(firm.admin, "boss", "staff", "staff", "clear").status() == 201

    wall = firm.add_project("Wall", lead: firm.di)
    firm.set(wall, "team", [firm.ann, firm.cy])
    firm.set(firm.roof, "lead", [firm.ann])
    firm.set(firm.roof, "sponsor", [firm.ann])
    firm.set(firm.ann, "boss", [firm.di])
    scene(firm, wall)
  })
}

fn hire(admin: TestClient, name: Str) -> Text {
  post_record(admin, "staff", json.object().put("name", name).finish()).text_at("id")
}

pub fn Roofers.add_project(self, title: Str, lead: Str) -> Text {
  body = json
    .object()
    .object("values", json.object().put("title", title))
    .object("links", json.object().put("lead", ["{lead}"]))
  @editor.post("/types/project/records", body.finish()).text_at("id")
}

pub fn Roofers.set(self, id: Str, link: Str, targets: [Text]) {
  expect set_targets(@editor, id, link, targets).status() == 200
}

pub fn Roofers.targets(self, id: Str, link: Str) -> List<Text> {
  links = json.decode<Map<Text, List<Text>>>(@editor.get("/records/{id}").json_at("links"))
  links.get(link) else []
}

pub fn Roofers.show_roof(self) -> Reply { @editor.get("/records/{@roof}") }

pub fn Roofers.roof_targets(self, link: Str) -> List<Text> { @targets(@roof, link) }

// The live records with their values and links, and the trash.
pub fn Roofers.snapshot(self) -> List<Text> {
  ["/types/staff/records", "/types/project/records", "/trash"].map(path => @editor.get(path).body)
}

pub fn Roofers.preview(self, id: Str, heir: Str) -> Reply {
  @editor.get("/records/{id}/deletion?hand_to={heir}")
}

// `rest` is any more of the query, such as "&fingerprint=x".
pub fn Roofers.hand_over(self, id: Str, heir: Str, rest: Str = "") -> Reply {
  @editor.delete("/records/{id}?hand_to={heir}{rest}")
}

pub fn Roofers.purge(self, entry: Str) -> Reply { @admin.delete("/trash/{entry}") }
