// Four staff and two projects, for the tests of handovers. `team` and `boss` clear, `sponsor`
// cascades, and `lead` blocks and always has one target. Ann's boss is Di. Roof has the lead Ann,
// the team Ann and Bo, and the sponsor Ann. Wall has the lead Di, and the team Ann and Cy.
import json
import server/scenarios { Reply, TestClient }
import ./roofers { with_roofers }
import ./scenes { put_link, set_targets }

pub data Builders {
  admin: TestClient,
  editor: TestClient,
  roof: Text,
  wall: Text = "",
  ann: Text,
  bo: Text,
  cy: Text,
  di: Text,
}

pub fn with_builders(scene: fn(Builders)) {
  with_roofers(start => {
    roofers.Roofers { admin, editor, roof, ann, bo, cy, di } = start
    expect put_link(admin, "sponsor", "project", "staff", "cascade").status() == 201
    expect put_link(admin, "boss", "staff", "staff", "clear").status() == 201

    var firm = Builders { admin, editor, roof, ann, bo, cy, di }
    firm.wall = firm.add_project("Wall", lead: di)
    firm.set(firm.wall, "team", [ann, cy])
    firm.set(roof, "lead", [ann])
    firm.set(roof, "sponsor", [ann])
    firm.set(ann, "boss", [di])
    scene(firm)
  })
}

pub fn Builders.add_project(self, title: Str, lead: Str) -> Text {
  body = json
    .object()
    .object("values", json.object().put("title", title))
    .object("links", json.object().put("lead", ["{lead}"]))
  @editor.post("/types/project/records", body.finish()).text_at("id")
}

pub fn Builders.set(self, id: Str, link: Str, targets: [Text]) {
  expect set_targets(@editor, id, link, targets).status() == 200
}

pub fn Builders.targets(self, id: Str, link: Str) -> List<Text> {
  links = json.decode<Map<Text, List<Text>>>(@editor.get("/records/{id}").json_at("links"))
  links.get(link) else []
}

// The live records with their values and links, and the trash.
pub fn Builders.snapshot(self) -> List<Text> {
  ["/types/staff/records", "/types/project/records", "/trash"].map(path => @editor.get(path).body)
}

pub fn Builders.preview(self, id: Str, heir: Str) -> Reply {
  @editor.get("/records/{id}/deletion?hand_to={heir}")
}

// `rest` is any more of the query, such as "&fingerprint=x".
pub fn Builders.hand_over(self, id: Str, heir: Str, rest: Str = "") -> Reply {
  @editor.delete("/records/{id}?hand_to={heir}{rest}")
}

pub fn Builders.restore(self, entry: Str) -> Reply { @editor.post("/trash/{entry}/restore", "") }

pub fn Builders.purge(self, entry: Str) -> Reply { @admin.delete("/trash/{entry}") }

// The targets of the four links that have Ann at the start.
pub fn Builders.anns_places(self) -> List<List<Text>> {
  ["lead", "team", "sponsor"].map(link => @targets(@roof, link)) + [@targets(@wall, "team")]
}
