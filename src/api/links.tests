import json
import tasks
import server/scenarios { Reply, TestClient }
import /src/roofers { Roofers, with_roofers }
import /src/scenes {
  Scene, error_of, links_body, log_in, post_record, put_link, put_type, refusal, set_targets,
  with_server,
}

with scenarios

// Gives the scene two projects and two people.
fn with_projects(scene: fn(TestClient, [Text], [Text])) {
  with_server(() => {
    admin = log_in("admin")
    for name in ["project", "person"] { expect put_type(admin, name, `{}`).status() == 201 }
    expect put_link(admin, "team", "project", "person", "block").status() == 201
    projects = [0, 1].map(_ => post_record(admin, "project", `{}`).text_at("id"))
    people = [0, 1].map(_ => post_record(admin, "person", `{}`).text_at("id"))
    scene(admin, projects, people)
  })
}

test "a link's targets are a set, which an edit replaces" {
  with_projects((admin, projects, people) => {
    repeated = set_targets(admin, projects[0], "team", [people[1], people[0], people[1]])
    expect repeated.json_at("links.team") == json.encode(people)
    expect set_targets(admin, projects[0], "team", people[1..]).json_at("links.team")
      == json.encode(people[1..])
    expect set_targets(admin, projects[0], "team", []).json_at("links") == `{}`
  })
}

test "a record lists the links that point at it" {
  with_projects((admin, projects, people) => {
    for project in projects { _ = set_targets(admin, project, "team", people[..1]) }
    first = admin.get("/records/{people[0]}/incoming?limit=1")
    last = admin.get("/records/{people[0]}/incoming?from={first.text_at("next")}")
    expect [first.text_at("links.0.source"), last.text_at("links.0.source")] == projects
    expect admin.get("/records/{people[1]}/incoming").body == `{"links":[],"next":null}`
  })
}

test "a link can only point from its own type at a live record of its other type" {
  with_projects((admin, projects, people) => {
    expect refusal(set_targets(admin, projects[0], "team", ["nobody"])) == "422 missing_record"
    expect refusal(set_targets(admin, projects[0], "team", projects[1..])) == "422 wrong_type"
    expect refusal(set_targets(admin, people[0], "team", people[1..])) == "422 unknown_link"
    expect refusal(set_targets(admin, projects[0], "crew", [])) == "422 unknown_link"
    expect admin.get("/records/{projects[0]}").json_at("links") == `{}`
  })
}

test "a link limits how many records take part at each end" {
  with_projects((admin, projects, people) => {
    expect put_link(admin, "team", "project", "person", "block", `"max_targets":1,"max_sources":1`)
        .status()
      == 200
    expect refusal(set_targets(admin, projects[0], "team", people)) == "422 too_many_targets"
    expect set_targets(admin, projects[0], "team", people[..1]).status() == 200
    expect refusal(set_targets(admin, projects[1], "team", people[..1])) == "422 too_many_sources"
    expect set_targets(admin, projects[1], "team", people[1..]).status() == 200

    expect put_link(admin, "team", "project", "person", "block", `"min_targets":1`).status() == 200
    expect refusal(set_targets(admin, projects[0], "team", [])) == "422 too_few_targets"
    expect refusal(post_record(admin, "project", `{}`)) == "422 too_few_targets"
    expect admin.post("/types/project/records", links_body("team", people)).status() == 201
  })
}

test "a link type can only change in ways that its records fit" {
  with_projects((admin, projects, people) => {
    _ = set_targets(admin, projects[0], "team", people)
    expect refusal(put_link(admin, "team", "project", "person", "block", `"min_targets":1`))
      == "409 too_few_targets"
    expect refusal(put_link(admin, "team", "project", "person", "block", `"max_targets":1`))
      == "409 too_many_targets"
    _ = set_targets(admin, projects[1], "team", people[..1])
    expect refusal(put_link(admin, "team", "project", "person", "block", `"max_sources":1`))
      == "409 too_many_sources too_many_sources"
    expect put_link(admin, "team", "project", "project", "block").text_at("error") == "fixed_types"
  })
}

test "a link type that makes no sense is refused" {
  with_projects((admin, _, _) => {
    expect put_link(admin, "lead", "project", "robot", "block").text_at("error") == "unknown_type"
    expect put_link(admin, "lead", "project", "person", "clear", `"min_targets":1`).status() == 400
    expect put_link(admin, "lead", "project", "person", "block", `"min_targets":2,"max_targets":1`)
        .status()
      == 400
    expect put_link(admin, "lead", "project", "person", "block", `"max_sources":0`).status() == 400
  })
}

// ## Adding and removing targets

// In `body`, the names of the staff stand for their ids.
fn edit_roof(firm: Roofers, body: Str) -> Reply {
  var sent: Text = body
  for (name, id) in [("Ann", firm.ann), ("Bo", firm.bo), ("Cy", firm.cy), ("Di", firm.di)] {
    sent = sent.replace(name, json.quote(id))
  }

  firm.editor.patch("/records/{firm.roof}", sent)
}

test "adding or removing a target doesn't undo a restore" {
  with_roofers(firm => {
    entry = firm.trash(firm.ann)
    expect edit_roof(firm, `{"remove_links": {"team": [Ann]}}`).status() == 200
    expect firm.roof_targets("team") == [firm.bo]

    expect firm.restore(entry).status() == 200
    for _ in 0..2 {
      expect edit_roof(firm, `{"add_links": {"team": [Cy]}}`).status() == 200
      expect firm.roof_targets("team") == [firm.ann, firm.bo, firm.cy]
    }

    expect edit_roof(firm, `{"remove_links": {"team": [Bo, Bo, Di, "nobody"]}}`).status() == 200
    expect firm.roof_targets("team") == [firm.ann, firm.cy]
      and firm.roof_targets("lead") == [firm.di]
  })
}

test "an edit is judged by its end result, and saved whole or not at all" {
  with_roofers(firm => {
    before = firm.show_roof().body
    crowded =
      edit_roof(firm, `{"values": {"title": "Gutter"}, "add_links": {"team": [Cy], "lead": [Cy]}}`)
    expect refusal(crowded) == "422 too_many_targets"
    expect crowded.text_at("error") == "invalid_record"
      and crowded.text_at("problems.0.link") == "lead"
    expect refusal(edit_roof(firm, `{"remove_links": {"lead": [Di]}}`)) == "422 too_few_targets"
    expect firm.show_roof().body == before

    swapped = edit_roof(firm, `{"add_links": {"lead": [Cy]}, "remove_links": {"lead": [Di]}}`)
    expect swapped.status() == 200 and firm.roof_targets("lead") == [firm.cy]
  })
}

test "an edit that contradicts itself is refused" {
  with_roofers(firm => {
    before = firm.show_roof().body
    for body in [
      `{"links": {"team": [Ann]}, "add_links": {"team": [Cy]}}`,
      `{"links": {"team": []}, "remove_links": {"team": []}}`,
      `{"add_links": {"team": [Cy]}, "remove_links": {"team": [Cy]}}`,
      `{"add_links": {"crew": [Di, Cy]}, "remove_links": {"crew": [Cy, Bo]}}`,
    ] {
      reply = edit_roof(firm, body)
      expect error_of(reply) == "400 conflicting_edit"
    }

    expect firm.show_roof().body == before

    // An id may be added to one link and removed from another.
    moved =
      `{"add_links": {"team": [Di], "lead": [Bo]}, "remove_links": {"team": [Bo], "lead": [Di]}}`
    expect edit_roof(firm, moved).status() == 200
    expect firm.roof_targets("team") == [firm.ann, firm.di]
      and firm.roof_targets("lead") == [firm.bo]
  })
}

test "adding and removing need a link of the record's type, and adding needs a target that fits" {
  with_roofers(firm => {
    for list in ["add_links", "remove_links"] {
      expect refusal(edit_roof(firm, "\{\"{list}\": \{\"crew\": []}}")) == "422 unknown_link"
      expect refusal(firm.editor.patch("/records/{firm.bo}", "\{\"{list}\": \{\"team\": []}}"))
        == "422 unknown_link"
    }

    expect refusal(edit_roof(firm, "\{\"add_links\": \{\"team\": [\"{firm.roof}\"]}}"))
      == "422 wrong_type"

    entry = firm.trash(firm.cy)
    reply = edit_roof(firm, `{"add_links": {"team": [Cy]}}`)
    expect refusal(reply) == "422 missing_record"
      and reply.text_at("problems.0.trash_entry") == entry
  })
}

test "a new record can't add or remove targets" {
  with_roofers(firm => {
    for body in [`{"add_links": {}}`, `{"remove_links": {}}`] {
      expect firm.editor.post("/types/staff/records", body).status() == 400
    }
  })
}

test "a restore and edits of other targets at the same time all take effect" {
  with_roofers(firm => {
    entry = firm.trash(firm.ann)
    statuses = simulate(only: [], () => tasks.map_index(4, turn => match turn {
      0 => firm.restore(entry).status()
      1 => edit_roof(firm, `{"remove_links": {"team": [Bo]}}`).status()
      2 => edit_roof(firm, `{"add_links": {"team": [Cy]}}`).status()
      else => edit_roof(firm, `{"add_links": {"team": [Di]}}`).status()
    }))

    expect statuses == [200, 200, 200, 200]
      and firm.roof_targets("team") == [firm.ann, firm.cy, firm.di]
  })
}

test "whatever fails, an edit with values and all three lists is saved whole or not at all" {
  with_roofers(firm => {
    before = firm.show_roof().body
    body = """
      \{"values": \{"title": "Gutter"}, "links": \{"lead": [Bo]},
       "add_links": \{"team": [Cy]}, "remove_links": \{"team": [Bo]}}
      """
    reply = simulate(() => edit_roof(firm, body))

    if firm.show_roof().text_at("values.title") == "Gutter" {
      expect firm.roof_targets("team") == [firm.ann, firm.cy]
        and firm.roof_targets("lead") == [firm.bo]
    } else {
      expect firm.show_roof().body == before and reply.end is not :status(200..=499)
    }
  })
}
