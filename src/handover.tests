import json
import server/scenarios { Reply }
import ./builders { Builders, with_builders }
import ./scenes { put_link, set_values }

with scenarios

// Sums up one of a preview's lists as each record's label, and its link if it has one.
fn listed(preview: Reply, list: Str) -> List<Text> {
  List.filled_by(preview.int_at("{list}.size"), at => {
    links = List.filled_by(
      preview.int_at("{list}.{at}.chain.size"),
      step => preview.text_at("{list}.{at}.chain.{step}.link"),
    )
    ([preview.text_at("{list}.{at}.label")] + links).join(" ")
  })
}

// Sums up a refusal, as in "409 blocked".
fn code(reply: Reply) -> Text { "{reply.status()} {reply.text_at("error")}" }

fn problems_of(reply: Reply) -> List<Problem> {
  json.decode<List<Problem>>(reply.json_at("problems"))
}

fn limit_leads(firm: Builders, max_sources: Int) {
  rest = "\"min_targets\":1,\"max_targets\":1,\"max_sources\":{max_sources}"
  expect put_link(firm.admin, "lead", "project", "staff", "block", rest).status() == 200
}

// ## Previewing

test "a handover's preview lists each link that would move, and changes nothing" {
  with_builders(firm => {
    before = firm.snapshot()
    preview = firm.preview(firm.ann, firm.bo)
    expect preview.json_at("can_delete") == "true" and listed(preview, "deleted") == ["Ann"]
    for list in ["cleared", "blockers", "problems"] { expect preview.json_at(list) == "[]" }
    expect listed(preview, "moved") == ["Roof lead", "Roof sponsor", "Roof team", "Wall team"]
    expect List.filled_by(4, at => preview.json_at("moved.{at}.had_heir"))
      == ["false", "false", "true", "false"]
    expect preview.json_at("moved.3")
      == json.object()
        .put("id", firm.wall)
        .put("type", "project")
        .put("label", "Wall")
        .put("chain", [Link { source: firm.wall, name: "team", target: firm.ann }])
        .put("chain_is_cut", false)
        .put("had_heir", false)
        .finish()
    expect firm.snapshot() == before
  })
}

test "a plain preview has no moves or problems" {
  with_builders(firm => {
    preview = firm.editor.get("/records/{firm.ann}/deletion")
    expect listed(preview, "deleted") == ["Ann", "Roof sponsor"]
    expect listed(preview, "cleared") == ["Wall team"]
    expect preview.json_at("moved") == "[]" and preview.json_at("problems") == "[]"
  })
}

test "a preview shows both a link from the heir that blocks, and what wouldn't fit" {
  with_builders(firm => {
    limit_leads(firm, 1)
    crowded = Problem {
      problem: :too_many_sources,
      record: firm.roof,
      link: "lead",
      other: firm.di,
    }

    preview = firm.preview(firm.ann, firm.di)
    expect preview.json_at("can_delete") == "false" and problems_of(preview) == [crowded]

    expect put_link(firm.admin, "boss", "staff", "staff", "block").status() == 200
    firm.set(firm.di, "boss", [firm.ann])
    blocked = firm.preview(firm.ann, firm.di)
    expect listed(blocked, "blockers") == ["Di boss"] and problems_of(blocked) == [crowded]
  })
}

test "the heir has to be another live record of the same type" {
  with_builders(firm => {
    expect firm.editor.delete("/records/{firm.cy}").status() == 200
    before = firm.snapshot()
    for heir in [firm.ann, firm.roof, firm.cy, "nothing", "", "%00", "x".repeat(5_000)] {
      expect code(firm.preview(firm.ann, heir)) == "422 invalid_heir"
    }

    // A query that can't be read names no heir, and gets 400 as it does on any route.
    for unreadable in ["%FF", "{firm.bo}&hand_to={firm.di}"] {
      expect code(firm.preview(firm.ann, unreadable)) == "400 bad_request"
    }

    expect firm.preview("nothing", "nothing").status() == 404
    expect firm.snapshot() == before
  })
}
