import json
import server/scenarios { Reply }
import /src/company { Company, with_company }
import /src/scenes { put_link, set_targets }

with scenarios

// Sums up one of a preview's lists as each record's label and the links of its chain.
fn summary(preview: Reply, list: Str) -> List<Text> {
  List.filled_by(preview.int_at("{list}.size"), at => {
    var words: List<Text> = [preview.text_at("{list}.{at}.label")]
    for step in 0..preview.int_at("{list}.{at}.chain.size") {
      words.push(preview.text_at("{list}.{at}.chain.{step}.link"))
    }

    words.join(" ")
  })
}

test "a preview shows each affected record with its chain of reasons, and changes nothing" {
  with_company(company => {
    before = company.snapshot()
    preview = company.preview(company.acme)
    expect summary(preview, "deleted") == ["Acme", "Roof client", "Tiles part_of client"]
    expect summary(preview, "cleared") == ["Bo works_on client"]
    expect summary(preview, "blockers") == [] and preview.json_at("can_delete") == "true"
    expect preview.json_at("cleared.0.chain.0")
      == json.object()
        .put("source", company.bo)
        .put("link", "works_on")
        .put("target", company.roof)
        .finish()
    expect company.snapshot() == before
    expect company.preview("nobody").status() == 404
  })
}

test "a preview shows a blocker that's deep in the cascade" {
  with_company(company => {
    _ = company.add("invoice", "A1", "bills", [company.tiles])
    preview = company.preview(company.acme)
    expect summary(preview, "blockers") == ["A1 bills part_of client"]
    expect preview.json_at("can_delete") == "false"
  })
}

test "a circle of cascades ends, and a blocking link from inside the group doesn't block" {
  with_company(company => {
    expect set_targets(company.editor, company.roof, "part_of", [company.tiles]).status() == 200
    expect put_link(company.admin, "needs", "project", "project", "block").status() == 201
    expect set_targets(company.editor, company.roof, "needs", [company.tiles]).status() == 200
    preview = company.preview(company.tiles)
    expect summary(preview, "deleted") == ["Tiles", "Roof part_of"]
      and summary(preview, "blockers") == []
  })
}

test "a long chain is cut, and goes on in another entry" {
  with_company(company => {
    var last = company.tiles
    for n in 1..=9 { last = company.add("project", "P{n}", "part_of", [last]) }
    preview = company.preview(company.tiles)
    expect preview.int_at("deleted.8.chain.size") == 8
      and preview.json_at("deleted.8.chain_is_cut") == "false"
    expect preview.int_at("deleted.9.chain.size") == 8
      and preview.json_at("deleted.9.chain_is_cut") == "true"
    expect preview.text_at("deleted.9.chain.7.target") == preview.text_at("deleted.1.id")
  })
}
