// Takes the largest handover that's allowed through the built server: it's refused for lack of
// room, previewed, carried out, kept through a kill, and restored.
//
// It can take over a minute, so the gate leaves it out. After `stet build`, run it like this:
//   PROGRAM=$PWD/tmp/main DATA=$(mktemp -d) PORT=8099 URL=http://127.0.0.1:8099 \
//     stet run slow/handover.stet
import exec
import json { Json }
import tasks
import web
import /test/built { Saved, log_in, put_link, set_targets, start }

data Preview is Json { fingerprint: Text, moved: List<Saved>, problems: List<json.Tree> }

// With the chosen record, these reach the limit.
const source_count = 49_999
const client_count = 50

// With all three limits, each link that moves has to be counted at both of its ends.
fn put_lead(api: web.Client, max_sources: Int) {
  definition = json.object()
    .put("from", "project")
    .put("to", "staff")
    .put("on_delete", "block")
    .put("min_targets", 1)
    .put("max_targets", 1)
    .put("max_sources", max_sources)
  put_link(api, "lead", definition.finish())
}

fn add_projects(api: web.Client, lead: Str, count: Size) -> List<Text> {
  body = json.object().object("links", json.object().put("lead", ["{lead}"])).finish()
  batches = tasks.map_index(client_count, _ => {
    List.filled_by(
      count / client_count,
      _ => api.post_json<Saved>("/types/project/records", body).id,
    )
  })

  batches.flat_map(ids => ids)
}

fn preview(api: web.Client, id: Str, heir: Str) -> Preview {
  json.decode<Preview>(
    api.request("/records/{id}/deletion?hand_to={heir}", web.Request { max_body: 100 << 20 }).body
  )
}

fn check_refused(api: web.Client, id: Str, heir: Str, code: Str) {
  :response(refusal) = api.send("/records/{id}?hand_to={heir}", web.Request { method: "DELETE" })
    else panic("no reply")
  if not refusal.body.contains(code) { panic("a handover wasn't refused as it should be") }
}

fn main() {
  var server = start()
  api = log_in()
  for name in ["staff", "project"] {
    _ = api.request("/types/{name}", web.Request { method: "PUT", body: :json(`{"fields":{}}`) })
  }

  put_lead(api, max_sources: source_count + 1)
  ann = api.post_json<Saved>("/types/staff/records", `{}`).id
  bo = api.post_json<Saved>("/types/staff/records", `{}`).id
  projects = add_projects(api, ann, source_count + 1)
  check_refused(api, ann, "nothing", "invalid_heir")
  check_refused(api, ann, bo, "too_large")

  set_targets(api, projects[0], "lead", [bo])
  put_lead(api, max_sources: source_count)
  if preview(api, ann, bo).problems.size != 100 { panic("the preview has the wrong problems") }
  check_refused(api, ann, bo, "cannot_hand_over")

  put_lead(api, max_sources: source_count + 1)
  before = preview(api, ann, bo)
  if before.moved.size != source_count { panic("the preview has the wrong links") }
  deleted = api.request(
    "/records/{ann}?hand_to={bo}&fingerprint={before.fingerprint}",
    web.Request { method: "DELETE" },
  )

  _ = exec.stop(server, :kill, 0s)
  server = start()
  _ = api.post("/trash/{json.decode<Saved>(deleted.body).id}/restore", :empty)
  if preview(api, ann, bo) != before { panic("the links didn't come back as they were") }
  _ = exec.stop(server, :kill, 0s)
}
