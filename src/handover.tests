import json
import random
import tasks
import server/scenarios { Reply, kill, move_clock, start, stored_rows }
import ./roofers { Roofers, with_roofers, with_two_projects }
import ./samples { stamp }
import ./schema
import ./state { Record }
import ./trash
import ./scenes { Scene, error_of, links_body, listed, put_link, refusal, set_values }

with scenarios

fn problems_of(reply: Reply) -> List<Problem> {
  json.decode<List<Problem>>(reply.json_at("problems"))
}

fn limit_leads(firm: Roofers, max_sources: Int) {
  rest = "\"min_targets\":1,\"max_targets\":1,\"max_sources\":{max_sources}"
  expect put_link(firm.admin, "lead", "project", "staff", "block", rest).status() == 200
}

// The targets of the four links that have Ann at the start.
fn Roofers.anns_places(self, wall: Str) -> List<List<Text>> {
  ["lead", "team", "sponsor"].map(link => @roof_targets(link)) + [@targets(wall, "team")]
}

// ## Previewing

test "a handover's preview lists each link that would move, and changes nothing" {
  with_two_projects((firm, wall) => {
    before = firm.snapshot()
    preview = firm.preview(firm.ann, firm.bo)
    expect preview.json_at("can_delete") == "true" and listed(preview, "deleted") == ["Ann"]
    for list in ["cleared", "blockers", "problems"] { expect preview.json_at(list) == "[]" }
    expect listed(preview, "moved") == ["Roof lead", "Roof sponsor", "Roof team", "Wall team"]
    expect List.filled_by(4, at => preview.json_at("moved.{at}.had_heir"))
      == ["false", "false", "true", "false"]
    expect preview.json_at("moved.3")
      == json.object()
        .put("id", wall)
        .put("type", "project")
        .put("label", "Wall")
        .put("chain", [Link { source: wall, name: "team", target: firm.ann }])
        .put("chain_is_cut", false)
        .put("had_heir", false)
        .finish()
    expect firm.snapshot() == before
  })
}

test "a plain preview has no moves or problems" {
  with_two_projects((firm, _) => {
    preview = firm.editor.get("/records/{firm.ann}/deletion")
    expect listed(preview, "deleted") == ["Ann", "Roof sponsor"]
    expect listed(preview, "cleared") == ["Wall team"]
    expect preview.json_at("moved") == "[]" and preview.json_at("problems") == "[]"
  })
}

test "a preview shows both a link from the heir that blocks, and what wouldn't fit" {
  with_two_projects((firm, _) => {
    limit_leads(firm, 1)
    crowded = Problem {
      problem: :too_many_sources,
      record: firm.roof,
      link: "lead",
      other: firm.di,
    }

    preview = firm.preview(firm.ann, firm.di)
    expect preview.json_at("can_delete") == "false" and problems_of(preview) == [crowded]

    expect put_link(firm.admin, "boss", "staff", "staff", "block").status() == 200
    firm.set(firm.di, "boss", [firm.ann])
    blocked = firm.preview(firm.ann, firm.di)
    expect listed(blocked, "blockers") == ["Di boss"] and problems_of(blocked) == [crowded]
  })
}

test "the heir has to be another live record of the same type" {
  with_two_projects((firm, _) => {
    plain = firm.editor.delete("/records/{firm.cy}")
    expect plain.json_at("handed_to") == "null" and plain.int_at("moved_count") == 0
    before = firm.snapshot()
    for heir in [firm.ann, firm.roof, firm.cy, "nothing", "", "%00", "x".repeat(5_000)] {
      expect error_of(firm.preview(firm.ann, heir)) == "422 invalid_heir"
      expect error_of(firm.hand_over(firm.ann, heir)) == "422 invalid_heir"
    }

    // A query that can't be read names no heir, and gets 400 as it does on any route.
    for unreadable in ["%FF", "{firm.bo}&hand_to={firm.di}"] {
      expect error_of(firm.preview(firm.ann, unreadable)) == "400 bad_request"
      expect error_of(firm.hand_over(firm.ann, unreadable)) == "400 bad_request"
    }

    expect firm.preview("nothing", "nothing").status() == 404
    expect firm.hand_over("nothing", "nothing").status() == 404
    expect firm.snapshot() == before
  })
}

// ## Handing over

fn confirming(preview: Reply) -> Text { "&fingerprint={preview.text_at("fingerprint")}" }

fn counts(entry: Reply) -> List<Int> {
  ["deleted_count", "cleared_count", "moved_count"].map(name => entry.int_at(name))
}

test "a handover moves each link to the heir, and its restore takes them back, even after a crash" {
  with_two_projects((firm, wall) => {
    before = firm.snapshot()
    handed = firm.hand_over(firm.ann, firm.bo, confirming(firm.preview(firm.ann, firm.bo)))
    expect handed.text_at("handed_to") == firm.bo and counts(handed) == [1, 0, 4]
    expect firm.anns_places(wall) == [[firm.bo], [firm.bo], [firm.bo], [firm.bo, firm.cy]]
    expect firm.targets(firm.bo, "boss").is_empty()

    kill()
    start([])
    entry = handed.text_at("id")
    expect firm.editor.get("/trash").json_at("entries.0") == handed.body
    shown = firm.editor.get("/trash/{entry}")
    expect shown.int_at("moved.size") == 4 and shown.json_at("moved.3.had_heir") == "false"
    expect shown.json_at("moved.2")
      == json.object()
        .put("source", firm.roof)
        .put("link", "team")
        .put("target", firm.ann)
        .put("had_heir", true)
        .finish()
    expect firm.restore(entry).body == handed.body and firm.snapshot() == before
  })
}

test "a fingerprint covers the heir, and whether each source had it" {
  with_two_projects((firm, wall) => {
    for_bo = confirming(firm.preview(firm.ann, firm.bo))
    plain = confirming(firm.editor.get("/records/{firm.ann}/deletion"))
    expect error_of(firm.hand_over(firm.ann, firm.cy, for_bo)) == "409 stale_preview"
    expect error_of(firm.editor.delete("/records/{firm.ann}?{for_bo[1..]}")) == "409 stale_preview"
    expect error_of(firm.hand_over(firm.ann, firm.bo, plain)) == "409 stale_preview"

    expect set_values(firm.editor, wall, `{"title":"Fence"}`).status() == 200
    expect confirming(firm.preview(firm.ann, firm.bo)) == for_bo
    firm.set(wall, "team", [firm.ann, firm.bo, firm.cy])
    expect error_of(firm.hand_over(firm.ann, firm.bo, for_bo)) == "409 stale_preview"
  })
}

test "a handover that moves nothing still has a fingerprint of its own" {
  with_two_projects((firm, wall) => {
    plain = confirming(firm.editor.get("/records/{firm.roof}/deletion"))
    expect error_of(firm.hand_over(firm.roof, wall, plain)) == "409 stale_preview"
  })
}

test "a handover whose end result wouldn't fit is refused, ahead of a stale fingerprint" {
  with_two_projects((firm, wall) => {
    limit_leads(firm, 1)
    firm.set(firm.roof, "sponsor", [firm.ann, firm.bo])
    firm.set(wall, "sponsor", [firm.cy, firm.di])
    expect put_link(firm.admin, "sponsor", "project", "staff", "cascade", `"min_targets":2`)
        .status()
      == 200
    before = firm.snapshot()
    rest = each("", "&fingerprint=wrong")

    crowded = firm.hand_over(firm.ann, firm.di, rest)
    expect error_of(crowded) == "409 cannot_hand_over"
    expect problems_of(crowded) == problems_of(firm.preview(firm.ann, firm.di))
    short = firm.hand_over(firm.ann, firm.bo, rest)
    expect error_of(short) == "409 cannot_hand_over"
    expect problems_of(short)
      == [Problem { problem: :too_few_targets, record: firm.roof, link: "sponsor" }]
    expect firm.snapshot() == before

    expect firm.hand_over(firm.ann, firm.cy).status() == 200
    expect firm.targets(firm.roof, "sponsor") == [firm.bo, firm.cy]
  })
}

test "the chosen record's own link to the heir makes room for one that moves" {
  with_two_projects((firm, _) => {
    firm.set(firm.cy, "boss", [firm.ann])
    expect put_link(firm.admin, "boss", "staff", "staff", "clear", `"max_sources":1`).status()
      == 200
    before = firm.snapshot()
    entry = firm.hand_over(firm.ann, firm.di).text_at("id")
    expect firm.targets(firm.cy, "boss") == [firm.di]
    expect firm.restore(entry).status() == 200 and firm.snapshot() == before
  })
}

test "a link from the heir is cleared or blocks, and one from the record itself goes with it" {
  with_two_projects((firm, wall) => {
    for id in [firm.bo, firm.cy] { firm.set(id, "boss", [firm.ann]) }
    firm.set(firm.ann, "boss", [firm.ann, firm.di])
    before = firm.snapshot()
    handed = firm.hand_over(firm.ann, firm.bo)
    expect counts(handed) == [1, 1, 5]
    expect firm.targets(firm.bo, "boss").is_empty() and firm.targets(firm.cy, "boss") == [firm.bo]
    expect firm.restore(handed.text_at("id")).status() == 200 and firm.snapshot() == before

    expect put_link(firm.admin, "boss", "staff", "staff", each("block", "cascade")).status() == 200
    expect error_of(firm.hand_over(firm.ann, firm.bo)) == "409 blocked"
    preview = firm.preview(firm.ann, firm.bo)
    expect listed(preview, "blockers") == ["Bo boss"] and preview.json_at("can_delete") == "false"
    expect firm.snapshot() == before

    // A blocker comes ahead of what wouldn't fit.
    firm.set(wall, "lead", [firm.bo])
    limit_leads(firm, 1)
    expect error_of(firm.hand_over(firm.ann, firm.bo, "&fingerprint=wrong")) == "409 blocked"
  })
}

// ## Restoring and purging

test "a restore is judged by its end result, and the heir keeps the links that were made since" {
  with_two_projects((firm, wall) => {
    roof = firm.editor.get("/records/{firm.roof}").body
    entry = firm.hand_over(firm.ann, firm.bo).text_at("id")
    firm.set(firm.roof, "lead", [firm.cy])
    firm.set(wall, "team", [firm.cy, firm.di])
    shed = firm.add_project("Shed", lead: firm.bo)
    before = firm.snapshot()
    refused = firm.restore(entry)
    expect error_of(refused) == "409 cannot_restore" and firm.snapshot() == before
    expect problems_of(refused)
      == [Problem { problem: :too_many_targets, record: firm.roof, link: "lead" }]

    firm.set(firm.roof, "lead", [firm.bo])
    expect firm.restore(entry).status() == 200
    expect firm.editor.get("/records/{firm.roof}").body == roof
    expect firm.targets(wall, "team") == [firm.ann, firm.cy, firm.di]
    expect firm.targets(shed, "lead") == [firm.bo]
  })
}

test "a chain of handovers is restored newest first, and purged oldest first" {
  with_two_projects((firm, wall) => {
    before = firm.snapshot()
    for is_purged in [false, true] {
      first = firm.hand_over(firm.ann, firm.bo).text_at("id")
      second = firm.hand_over(firm.bo, firm.cy).text_at("id")
      expect firm.anns_places(wall).all(targets => targets == [firm.cy])
      refused = firm.restore(first)
      expect error_of(refused) == "409 cannot_restore"
      expect problems_of(refused) == [
        Problem { problem: :missing_record, record: firm.ann, other: firm.bo, trash_entry: second },
      ]
      expect error_of(firm.purge(second)) == "409 cannot_purge"

      if is_purged {
        expect firm.purge(first).status() == 204 and firm.purge(second).status() == 204
        expect firm.anns_places(wall).all(targets => targets == [firm.cy])
      } else {
        expect firm.restore(second).status() == 200 and firm.restore(first).status() == 200
        expect firm.snapshot() == before
      }
    }
  })
}

test "a restore waits for a moved link's source, and for an heir that got no link" {
  with_two_projects((firm, wall) => {
    before = firm.snapshot()
    (id, heir) = each((firm.ann, firm.bo), (firm.roof, wall))
    entry = firm.hand_over(id, heir).text_at("id")
    later = firm.editor.delete("/records/{wall}").text_at("id")
    refused = firm.restore(entry)
    expect refusal(refused) == "409 missing_record"
    expect refused.text_at("problems.0.trash_entry") == later
    expect error_of(firm.purge(later)) == "409 cannot_purge"

    expect firm.restore(later).status() == 200 and firm.restore(entry).status() == 200
    expect firm.snapshot() == before
  })
}

test "two handovers to one heir are undone newest first, with 2,000 more projects" {
  set_time_limit(5m)
  with_two_projects((firm, wall) => {
    more = List.filled_by(2_000, n => firm.add_project("P{n}", lead: firm.ann))
    before = firm.snapshot()
    first = firm.hand_over(firm.ann, firm.di)
    second = firm.hand_over(firm.cy, firm.di)
    expect first.int_at("moved_count") == 2_004 and second.int_at("moved_count") == 1
    expect firm.targets(wall, "team") == [firm.di]

    expect refusal(firm.restore(first.text_at("id"))) == "409 needed_by_handover"
    expect firm.restore(second.text_at("id")).status() == 200
    expect firm.targets(wall, "team") == [firm.cy, firm.di]
    expect firm.restore(first.text_at("id")).status() == 200 and firm.snapshot() == before
    expect more.all(id => firm.targets(id, "lead") == [firm.ann])
  })
}

// ## Two handovers to one heir

// These start from Roof's team of Ann and Bo, who have no other place.
fn Roofers.hand_to_di(self, id: Str) -> Text { @hand_over(id, @di).text_at("id") }

// Restores the entry, and returns Roof's team.
fn Roofers.team_after_restoring(self, entry: Str) -> List<Text> {
  expect @restore(entry).status() == 200
  @roof_targets("team")
}

fn Roofers.expect_reused(self, entry: Str, by: Str) {
  before = stored_rows()
  refused = @restore(entry)
  expect error_of(refused) == "409 cannot_restore" and stored_rows() == before
  expect refused.int_at("problems.size") == 1
  expect refused.json_at("problems.0")
    == json.object()
      .put("problem", "needed_by_handover")
      .put("record", @roof)
      .put("link", "team")
      .put("other", @di)
      .put("trash_entry", by)
      .finish()
}

test "a restore is refused while a later handover reuses a link that it would remove" {
  with_roofers(firm => {
    (anns, bos) = (firm.hand_to_di(firm.ann), firm.hand_to_di(firm.bo))
    if each(false, true) {
      kill()
      start([])
    }

    firm.expect_reused(anns, by: bos)
    expect firm.roof_targets("team") == [firm.di]
    expect firm.editor.get("/trash").int_at("entries.size") == 2
    expect firm.team_after_restoring(bos) == [firm.bo, firm.di]
    expect firm.team_after_restoring(anns) == [firm.ann, firm.bo]
    _ = firm.hand_to_di(firm.bo)
    expect firm.roof_targets("team") == [firm.ann, firm.di]
  })
}

test "a link that a later handover reuses is listed ahead of a restore's other problems" {
  with_roofers(firm => {
    expect scenes.put_type(firm.admin, "staff", `{"name":{"kind":"text","unique":true}}`).status()
      == 200
    (anns, bos) = (firm.hand_to_di(firm.ann), firm.hand_to_di(firm.bo))
    rival = scenes.post_record(firm.editor, "staff", `{"name":"Ann"}`).text_at("id")
    refused = firm.restore(anns)
    expect error_of(refused) == "409 cannot_restore"
    expect problems_of(refused) == [
      Problem {
        problem: :needed_by_handover,
        record: firm.roof,
        link: "team",
        other: firm.di,
        trash_entry: bos,
      },
      Problem { problem: :value_taken, record: firm.ann, field: "name", other: rival },
    ]
  })
}

test "the refusal names the newest such handover, and one that's purged no longer counts" {
  with_roofers(firm => {
    firm.set(firm.roof, "team", [firm.ann, firm.bo, firm.cy])
    (anns, bos, cys) =
      (firm.hand_to_di(firm.ann), firm.hand_to_di(firm.bo), firm.hand_to_di(firm.cy))
    firm.expect_reused(anns, by: cys)
    expect firm.team_after_restoring(bos) == [firm.bo, firm.di]
    expect firm.purge(cys).status() == 204
    expect firm.team_after_restoring(anns) == [firm.ann, firm.bo]
  })
}

test "a link that's already gone doesn't stop a restore, unless it has been made again" {
  with_roofers(firm => {
    (anns, bos) = (firm.hand_to_di(firm.ann), firm.hand_to_di(firm.bo))
    firm.set(firm.roof, "team", [])
    firm.set(firm.roof, "team", [firm.di])
    firm.expect_reused(anns, by: bos)
    firm.set(firm.roof, "team", [])
    expect firm.team_after_restoring(anns) == [firm.ann]
  })
}

test "an earlier handover that reused the link doesn't stop a restore" {
  with_roofers(firm => {
    firm.set(firm.roof, "team", [firm.ann, firm.bo, firm.di])
    _ = firm.hand_to_di(firm.bo)
    expect firm.roof_targets("team") == [firm.ann, firm.di]
    firm.set(firm.roof, "team", [firm.ann])
    anns = firm.hand_to_di(firm.ann)
    expect firm.roof_targets("team") == [firm.di]
    expect firm.team_after_restoring(anns) == [firm.ann]
  })
}

test "a handover is still the later one if the clock was set back before it" {
  with_roofers(firm => {
    anns = firm.hand_to_di(firm.ann)
    kill()
    move_clock(-24h)
    start([])
    firm.expect_reused(anns, by: firm.hand_to_di(firm.bo))
  })
}

test "of a restore and a second handover to its heir, neither undoes the other" {
  with_roofers(firm => {
    anns = firm.hand_to_di(firm.ann)
    statuses = simulate(only: [], () => tasks.map_index(2, turn => if turn == 0 {
      firm.restore(anns).status()
    } else {
      firm.admin.delete("/records/{firm.bo}?hand_to={firm.di}").status()
    }))

    expect statuses == [200, 200] or statuses == [409, 200]
    expect firm.roof_targets("team")
      == if statuses[0] == 200 { [firm.ann, firm.di] } else { [firm.di] }
  })
}

// This is about the harm, and doesn't know which restores are refused.
test "whatever is handed over or restored, someone has each place on the team" (seed: Int) {
  var rng = random.new(seed), state = State {}
  state.types.put("staff", schema.RecordType { fields: Map() })
  state.link_types.put("team", schema.LinkType { from: "staff", to: "staff", on_delete: :clear })
  for id in ["roof", "0", "1", "2", "3", "4"] {
    state.records.put(id, Record { type_name: "staff", values: Map() })
  }

  places: List<Text> = ["0", "1", "2"]
  state.add_links(places.map(target => Link { source: "roof", name: "team", target }))
  for turn in 0..40 {
    person = "{rng.below(5)}"
    (if state.trash_entry_of(person) is some(entry) {
      trash.restore(edit state, entry)
    } else {
      trash.delete(edit state, person, none, turn.zero_pad(2), stamp, heir: "{rng.below(5)}")
    }) catch _ {}

    team = Set.of(state.links_from("roof").map(link => copy link.target))
    expect team == Set.of(places.map(place => holder_of(state, place)))
  }

  // There's always a way back.
  for entry in state.trash.all().reversed().keys() { trash.restore(edit state, entry) }
  expect state.links_from("roof").map(link => copy link.target) == places
}

fn holder_of(state: State, place: Text) -> Text {
  entry = state.trash_entry_of(place) else return place
  holder_of(state, state.entry(entry).group.heir else panic("every entry is a handover"))
}

// ## Races and failures

test "of two records that are handed to each other at once, one stays and has every link" {
  with_two_projects((firm, wall) => {
    pair = [firm.ann, firm.di]
    statuses = simulate(
      only: [],
      () => tasks.map_index(2, turn => firm.hand_over(pair[turn], pair[1 - turn]).status()),
    )

    expect statuses.sorted() == [200, 422]
    heir = if statuses[0] == 200 { firm.di } else { firm.ann }
    expect [firm.roof, wall].all(id => firm.targets(id, "lead") == [heir])
  })
}

test "a link that's made during a handover is either refused, or moved with the rest" {
  with_two_projects((firm, _) => {
    replies = simulate(only: [], () => tasks.map_index(2, turn => {
      if turn == 0 {
        firm.hand_over(firm.ann, firm.bo)
      } else {
        firm.admin.post("/types/project/records", links_body("lead", [firm.ann]))
      }
    }))

    if replies[1].status() == 201 {
      expect counts(replies[0]) == [1, 0, 5]
      expect firm.targets(replies[1].text_at("id"), "lead") == [firm.bo]
    } else {
      expect counts(replies[0]) == [1, 0, 4] and refusal(replies[1]) == "422 missing_record"
    }
  })
}

test "whatever fails, a handover is saved whole or not at all, and a retry doesn't repeat it" {
  with_two_projects((firm, wall) => {
    before = firm.snapshot()
    careful = Roofers { ..firm, editor: firm.editor.with_header("idempotency-key", "once") }
    reply = simulate(() => careful.hand_over(firm.ann, firm.bo))

    if firm.editor.get("/trash").int_at("entries.size") == 1 {
      expect firm.anns_places(wall) == [[firm.bo], [firm.bo], [firm.bo], [firm.bo, firm.cy]]
    } else {
      expect firm.snapshot() == before and reply.end is not :status(200)
    }

    entry = careful.hand_over(firm.ann, firm.bo).text_at("id")
    expect firm.restore(entry).status() == 200 and firm.snapshot() == before
  })
}

test "whatever fails, a handover's restore is saved whole or not at all" {
  with_two_projects((firm, _) => {
    before = firm.snapshot()
    entry = firm.hand_over(firm.ann, firm.bo).text_at("id")
    handed = firm.snapshot()
    reply = simulate(() => firm.restore(entry))

    is_saved = firm.editor.get("/trash").int_at("entries.size") == 0
    expect is_saved or reply.end is not :status(200)
    expect firm.snapshot() == if is_saved { before } else { handed }
  })
}
