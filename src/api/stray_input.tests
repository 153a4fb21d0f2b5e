import server/scenarios { Reply, TestClient, anonymous, fill_in_path, served_routes, stored_rows }
import /src/roofers { Roofers, with_roofers }
import /src/scenes { Scene, error_of, put_link, put_type, set_values }

with scenarios

const stray_input = "400 stray_input"

test "a purge or a restore that asks for a dry run is refused" {
  with_roofers(firm => {
    entry = firm.trash(firm.ann)
    for (method, path) in [("DELETE", "/trash/{entry}"), ("POST", "/trash/{entry}/restore")] {
      expect error_of(firm.admin.call(method, "{path}?dry_run=1", "")) == stray_input
      expect error_of(firm.admin.call(method, path, `{"dry_run": true}`)) == stray_input
      expect error_of(firm.admin.with_header("If-Match", `"x"`).call(method, path, ""))
        == stray_input
    }

    expect firm.editor.delete("/trash/{entry}?dry_run=1").status() == 403
    expect anonymous().delete("/trash/{entry}?dry_run=1").status() == 401
    expect firm.editor.get("/trash").text_at("entries.0.id") == entry
    expect firm.restore(entry).status() == 200 and firm.roof_targets("team") == [firm.ann, firm.bo]
  })
}

test "a dry run doesn't remove a type" {
  with_roofers(firm => {
    expect put_type(firm.admin, "spare", `{}`).status() == 201
    expect error_of(firm.admin.delete("/types/spare?dry_run=1")) == stray_input
    expect firm.admin.delete("/types/spare").status() == 204
  })
}

test "a list refuses a filter that it doesn't have" {
  with_roofers(firm => {
    expect error_of(firm.editor.get("/types/staff/records?name=Bo")) == stray_input
    page = firm.editor.get("/types/staff/records?limit=2")
    expect page.int_at("records.size") == 2
    expect [page.text_at("records.0.id"), page.text_at("records.1.id")] == [firm.ann, firm.bo]
  })
}

test "each list takes `from` and `limit`" {
  with_roofers(firm => {
    for path in ["/types/staff/records", "/records/{firm.bo}/incoming", "/trash"] {
      expect firm.editor.get("{path}?from=&limit=2").status() == 200
    }
  })
}

test "HEAD takes the same query as GET" {
  with_roofers(firm => {
    expect firm.editor.call("HEAD", "/trash?limit=2", "").status() == 200
    expect firm.editor.call("HEAD", "/trash?name=Bo", "").status() == 400
  })
}

test "an edit refuses If-Match" {
  with_roofers(firm => {
    careful = firm.editor.with_header("If-Match", `"x"`)
    expect error_of(set_values(careful, firm.roof, `{"title":"Gutter"}`)) == stray_input
    expect firm.show_roof().text_at("values.title") == "Roof"
  })
}

test "a write that's meant only to create, or only for an old record, is refused" {
  with_roofers(firm => {
    before = stored_rows()
    for (client, status) in [(firm.admin, 400), (anonymous(), 401)] {
      put = put_link(
        client.with_header("If-None-Match", "*"),
        "lead",
        "project",
        "staff",
        "cascade",
      )
      deleted = client.with_header("If-Unmodified-Since", "Sat, 01 Jan 2000 00:00:00 GMT")
        .delete("/records/{firm.cy}")
      expect [put, deleted].all(
        reply => reply.status() == status and (status == 401 or error_of(reply) == stray_input)
      )
    }

    expect stored_rows() == before
    expect firm.admin.get("/definitions").text_at("links.lead.on_delete") == "block"
    expect firm.admin.get("/records/{firm.cy}").status() == 200
  })
}

test "stray input is refused ahead of a 404, but not by the health check" {
  with_roofers(firm => {
    expect error_of(firm.admin.delete("/trash/nothing?dry_run=1")) == stray_input
    expect anonymous().get("/healthz?t=1").status() == 200
  })
}

test "logging in and out ignore stray input, and other routes ignore the rest of a request" {
  with_roofers(firm => {
    path = "/records/{firm.roof}"
    (name, value) = (each(conditions), each(`"x"`, "*", "Sat, 01 Jan 2000 00:00:00 GMT"))
    careful = firm.editor.with_header(name, value)
    expect careful.call("GET", path, `{}`).status() == 200
    expect careful.get("/definitions").status() == 200
    expect firm.editor.with_header("X-Dry-Run", "1").patch("{path}?", `{}`).status() == 200
    expect firm.editor.get("/nowhere?t=1").status() == 404

    stranger = anonymous().with_header(name, value)
    expect stranger.post("/login?t=1", `{"name":"eve","password":"eve password"}`).status() == 200
    expect careful.post("/logout?t=1", `{}`).status() == 204
  })
}

// ## Every route

// These tests find the routes by themselves. One takes no input unless it's given some here.
data Route { method: Text, pattern: Text }

fn strict_routes() -> List<Route> {
  routes = served_routes().map(((method, pattern)) => Route { method, pattern })
  expect routes.has(Route { method: "DELETE", pattern: "/trash/:id" })
  routes.filter(route => route.pattern is not "/healthz" | "/login" | "/logout")
}

fn Route.takes_name(self, name: Str) -> Bool {
  match "{@method} {@pattern}" {
    "GET /trash" | "GET /types/:name/records" | "GET /records/:id/incoming" =>
      name is "from" | "limit"
    "GET /records/:id/deletion" => name == "hand_to"
    "DELETE /records/:id" => name is "fingerprint" | "hand_to"
    else => false
  }
}

// HTTP's other two conditions, If-Modified-Since and If-Range, mean nothing on a write.
const conditions: List<Text> = ["If-Match", "If-None-Match", "if-unmodified-since"]

type Stray = query(Text) | body(Text) | condition(Text, Text)

fn Route.strays(self, made_up: Str) -> List<Stray> {
  var strays = List<Stray>()
  for name in [made_up, "from", "limit", "fingerprint", "hand_to", "Limit"] {
    if not @takes_name(name) { strays.push(:query("{name.percent_encode()}=1")) }
  }

  strays += [:query("dry_run"), :query("limit=1&fingerprint=1"), :query("limit=none&dry_run=")]
  if @method != "GET" {
    values: List<Text> = [
      `"x"`,
      "*",
      " ",
      "Sat, 01 Jan 2000 00:00:00 GMT",
      " {made_up.percent_encode()}",  // The test client sends no header for an empty value.
    ]
    for name in conditions { strays += values.map(value => Stray.condition(name, value)) }
  }

  if @method == "DELETE" or @pattern.ends_with("/restore") {
    strays += [:body(`{}`), :body(" {made_up}")]
  }

  strays
}

fn Stray.send(self, client: TestClient, method: Str, path: Str) -> Reply {
  match self {
    :query(query) => client.call(method, "{path}?{query}", "")
    :body(body) => client.call(method, path, body)
    :condition(name, value) => client.with_header(name, value).call(method, path, "")
  }
}

// For a path's parameter: one of each thing that a write could remove, and two that aren't there.
fn path_values(firm: Roofers) -> List<Text> {
  expect put_type(firm.admin, "spare", `{}`).status() == 201
  expect put_link(firm.admin, "spare", "staff", "staff", "clear").status() == 201
  member = firm.admin.get("/members").text_at("members.1.id")
  ["spare", member, firm.cy, firm.trash(firm.ann), "nothing", "Not-a-name"]
}

test "every route refuses what it doesn't take, and changes nothing" (made_up: Text) {
  set_time_limit(5m)
  with_roofers(firm => {
    values = path_values(firm)
    before = stored_rows()
    for route in strict_routes() {
      for path in fill_in_path(route.pattern, values) {
        for stray in route.strays(made_up) {
          expect error_of(stray.send(firm.admin, route.method, path)) == stray_input
        }
      }
    }

    expect stored_rows() == before
  })
}

test "every route answers 401 and 403 ahead of stray input" {
  with_roofers(firm => {
    for route in strict_routes() {
      path = fill_in_path(route.pattern, ["nothing"])[0]
      is_forbidden = firm.editor.call(route.method, path, "").status() == 403
      for stray in route.strays("dry_run") {
        expect stray.send(anonymous(), route.method, path).status() == 401
        reply = stray.send(firm.editor, route.method, path)
        expect if is_forbidden { reply.status() == 403 } else { error_of(reply) == stray_input }
      }
    }
  })
}
