// Takes the largest handover that's allowed through the built server: it's refused for lack of
// room, previewed, carried out, kept through a kill, and restored.
//
// It can take over a minute, so the gate leaves it out. After `stet build`, run it like this:
//   PROGRAM=$PWD/tmp/main DATA=$(mktemp -d) PORT=8099 URL=http://127.0.0.1:8099 \
//     stet run slow/handover.stet
import json { Json }
import web
import /test/built {
  Saved, add_record, add_records, expect_refusal, get_large, kill, kill_and_restart, log_in,
  pointing_at, put_link, put_type, restore, set_targets, start, trash,
}

data Preview is Json { fingerprint: Text, moved: List<Saved>, problems: List<json.Tree> }

// With the chosen record, these reach the limit.
const source_count = 49_999

// With all three limits, each link that moves has to be counted at both of its ends.
fn put_lead(api: web.Client, max_sources: Int) {
  definition = json.object()
    .put("from", "project")
    .put("to", "staff")
    .put("on_delete", "block")
    .put("min_targets", 1)
    .put("max_targets", 1)
    .put("max_sources", max_sources)
  put_link(api, "lead", definition.finish())
}

fn preview(api: web.Client, id: Str, heir: Str) -> Preview {
  get_large<Preview>(api, "/records/{id}/deletion?hand_to={heir}")
}

fn main() {
  var server = start()
  api = log_in()
  for name in ["staff", "project"] { put_type(api, name) }
  put_lead(api, max_sources: source_count + 1)
  ann = add_record(api, "staff")
  bo = add_record(api, "staff")
  projects = add_records(api, "project", source_count + 1, _ => pointing_at("lead", ann))
  expect_refusal(api, "DELETE", "/records/{ann}?hand_to=nothing", "422 invalid_heir")
  expect_refusal(api, "DELETE", "/records/{ann}?hand_to={bo}", "422 too_large")

  set_targets(api, projects[0], "lead", [bo])
  put_lead(api, max_sources: source_count)
  if preview(api, ann, bo).problems.size != 100 { panic("the preview has the wrong problems") }
  expect_refusal(api, "DELETE", "/records/{ann}?hand_to={bo}", "409 cannot_hand_over")

  put_lead(api, max_sources: source_count + 1)
  before = preview(api, ann, bo)
  if before.moved.size != source_count { panic("the preview has the wrong links") }
  entry = trash(api, "/records/{ann}?hand_to={bo}&fingerprint={before.fingerprint}")

  kill_and_restart(edit server)
  restore(api, entry)
  if preview(api, ann, bo) != before { panic("the links didn't come back as they were") }
  kill(server)
}
