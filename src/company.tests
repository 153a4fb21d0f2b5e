// A small company for the tests of deleting and restoring. The customer Acme is the client of the
// project Roof, which has Tiles as a part, and which the person Bo works on.
import json
import server/scenarios { Reply, TestClient }
import ./scenes { Scene, log_in, new_editor, put_link, put_type, with_server }

pub data Company {
  admin: TestClient,
  editor: TestClient,
  acme: Text = "",
  roof: Text = "",
  tiles: Text = "",
  bo: Text = "",
}

pub Company is Scene {
  fn as_editor(self) -> TestClient { @editor }
}

const type_names: List<Text> = ["customer", "project", "invoice", "person"]

pub fn with_company(scene: fn(Company)) {
  with_server(() => {
    admin = log_in("admin")
    for name in type_names {
      expect put_type(admin, name, `{"name":{"kind":"text","unique":true}}`).status() == 201
    }

    expect put_link(admin, "client", "project", "customer", "cascade", `"max_targets":1`).status()
      == 201
    expect put_link(admin, "part_of", "project", "project", "cascade").status() == 201
    expect put_link(admin, "bills", "invoice", "project", "block", `"min_targets":1`).status()
      == 201
    expect put_link(admin, "works_on", "person", "project", "clear", `"max_targets":1`).status()
      == 201

    var company = Company { admin, editor: new_editor(admin, "ann") }
    company.acme = company.add("customer", "Acme")
    company.roof = company.add("project", "Roof", "client", [company.acme])
    company.tiles = company.add("project", "Tiles", "part_of", [company.roof])
    company.bo = company.add("person", "Bo", "works_on", [company.roof])
    scene(company)
  })
}

// Returns the new record's id.
pub fn Company.add(self, type_name: Str, name: Str, link: Str = "", targets: [Text] = []) -> Text {
  links = if link.is_empty() { json.object() } else { json.object().put(link, targets) }
  body = json.object().object("values", json.object().put("name", name)).object("links", links)
  @editor.post("/types/{type_name}/records", body.finish()).text_at("id")
}

// Every live record, with its values and links.
pub fn Company.snapshot(self) -> List<Text> {
  type_names.map(name => @editor.get("/types/{name}/records").json_at("records"))
}

pub fn Company.preview(self, id: Str) -> Reply { @editor.get("/records/{id}/deletion") }

pub fn Company.delete(self, id: Str) -> Reply { @editor.delete("/records/{id}") }

pub fn Company.is_live(self, id: Str) -> Bool { @editor.get("/records/{id}").status() == 200 }
