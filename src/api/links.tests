import json
import server/scenarios { TestClient }
import /src/scenes {
  links_body, log_in, post_record, put_link, put_type, refusal, set_targets, with_server,
}

with scenarios

// Gives the scene two projects and two people.
fn with_projects(scene: fn(TestClient, [Text], [Text])) {
  with_server(() => {
    admin = log_in("admin")
    for name in ["project", "person"] { expect put_type(admin, name, `{}`).status() == 201 }
    expect put_link(admin, "team", "project", "person", "block").status() == 201
    projects = [0, 1].map(_ => post_record(admin, "project", `{}`).text_at("id"))
    people = [0, 1].map(_ => post_record(admin, "person", `{}`).text_at("id"))
    scene(admin, projects, people)
  })
}

test "a link's targets are a set, which an edit replaces" {
  with_projects((admin, projects, people) => {
    repeated = set_targets(admin, projects[0], "team", [people[1], people[0], people[1]])
    expect repeated.json_at("links.team") == json.encode(people)
    expect set_targets(admin, projects[0], "team", people[1..]).json_at("links.team")
      == json.encode(people[1..])
    expect set_targets(admin, projects[0], "team", []).json_at("links") == `{}`
  })
}

test "a record lists the links that point at it" {
  with_projects((admin, projects, people) => {
    for project in projects { _ = set_targets(admin, project, "team", people[..1]) }
    first = admin.get("/records/{people[0]}/incoming?limit=1")
    last = admin.get("/records/{people[0]}/incoming?from={first.text_at("next")}")
    expect [first.text_at("links.0.source"), last.text_at("links.0.source")] == projects
    expect admin.get("/records/{people[1]}/incoming").body == `{"links":[],"next":null}`
  })
}

test "a link can only point from its own type at a live record of its other type" {
  with_projects((admin, projects, people) => {
    expect refusal(set_targets(admin, projects[0], "team", ["nobody"])) == "422 missing_record"
    expect refusal(set_targets(admin, projects[0], "team", projects[1..])) == "422 wrong_type"
    expect refusal(set_targets(admin, people[0], "team", people[1..])) == "422 unknown_link"
    expect refusal(set_targets(admin, projects[0], "crew", [])) == "422 unknown_link"
    expect admin.get("/records/{projects[0]}").json_at("links") == `{}`
  })
}

test "a link limits how many records take part at each end" {
  with_projects((admin, projects, people) => {
    expect put_link(admin, "team", "project", "person", "block", `"max_targets":1,"max_sources":1`)
        .status()
      == 200
    expect refusal(set_targets(admin, projects[0], "team", people)) == "422 too_many_targets"
    expect set_targets(admin, projects[0], "team", people[..1]).status() == 200
    expect refusal(set_targets(admin, projects[1], "team", people[..1])) == "422 too_many_sources"
    expect set_targets(admin, projects[1], "team", people[1..]).status() == 200

    expect put_link(admin, "team", "project", "person", "block", `"min_targets":1`).status() == 200
    expect refusal(set_targets(admin, projects[0], "team", [])) == "422 too_few_targets"
    expect refusal(post_record(admin, "project", `{}`)) == "422 too_few_targets"
    expect admin.post("/types/project/records", links_body("team", people)).status() == 201
  })
}

test "a link type can only change in ways that its records fit" {
  with_projects((admin, projects, people) => {
    _ = set_targets(admin, projects[0], "team", people)
    expect refusal(put_link(admin, "team", "project", "person", "block", `"min_targets":1`))
      == "409 too_few_targets"
    expect refusal(put_link(admin, "team", "project", "person", "block", `"max_targets":1`))
      == "409 too_many_targets"
    _ = set_targets(admin, projects[1], "team", people[..1])
    expect refusal(put_link(admin, "team", "project", "person", "block", `"max_sources":1`))
      == "409 too_many_sources too_many_sources"
    expect put_link(admin, "team", "project", "project", "block").text_at("error") == "fixed_types"
  })
}

test "a link type that makes no sense is refused" {
  with_projects((admin, _, _) => {
    expect put_link(admin, "lead", "project", "robot", "block").text_at("error") == "unknown_type"
    expect put_link(admin, "lead", "project", "person", "clear", `"min_targets":1`).status() == 400
    expect put_link(admin, "lead", "project", "person", "block", `"min_targets":2,"max_targets":1`)
        .status()
      == 400
    expect put_link(admin, "lead", "project", "person", "block", `"max_sources":0`).status() == 400
  })
}
