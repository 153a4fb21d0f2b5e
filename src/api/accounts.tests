import random
import tasks
import server/scenarios {
  Reply, TestClient, anonymous, fill_in_path, kill, move_clock, served_routes, start,
}
import /src/scenes { error_of, new_editor, post_record, put_type, with_server }

with scenarios

fn restart_as(name: Str, clock_change: Duration = 0s) {
  kill()
  if clock_change != 0s { move_clock(clock_change) }
  start(["ADMIN_NAME={name}", "ADMIN_PASSWORD={name} password"])
}

fn try_login(name: Str) -> Reply {
  anonymous().post("/login", "name={name}&password={name}+password", :form)
}

fn id_of(name: Str) -> Text { try_login(name).text_at("id") }

// ## Editors

test "an editor reads definitions, but can't change them or the accounts" {
  with_server(() => {
    ann = new_editor(scenes.log_in("admin"), "ann")
    expect ann.get("/definitions").status() == 200
    expect ann.put("/types/tag", `{"fields":{}}`).status() == 403
    expect scenes.add_editor(ann, "bo").status() == 403
  })
}

test "a removed editor is shut out, and an administrator can't remove themselves" {
  with_server(() => {
    admin = scenes.log_in("admin")
    ann = new_editor(admin, "ann")
    listed = admin.get("/members")
    expect admin.delete("/members/{listed.text_at("members.0.id")}").status() == 403
    expect admin.delete("/members/{listed.text_at("members.1.id")}").status() == 204
    expect ann.get("/definitions").status() == 401
  })
}

test "an editor replaces the password that they were given" {
  with_server(() => {
    ann = new_editor(scenes.log_in("admin"), "ann")
    expect ann.post("/password", `{"old_password":"ann password","password":"only ann knows"}`)
        .status()
      == 200
    expect anonymous().post("/login", `{"name":"ann","password":"ann password"}`).status() == 401
    expect anonymous().post("/login", `{"name":"ann","password":"only ann knows"}`).status() == 200
  })
}

// ## Administrators

test "a new administrator shuts out the old one, whose deletions stay" {
  with_server(() => {
    admin = scenes.log_in("admin")
    expect put_type(admin, "note", `{}`).status() == 201
    entry = admin.delete("/records/{post_record(admin, "note", `{}`).text_at("id")}").text_at("id")

    restart_as("boss")
    boss = scenes.log_in("boss")
    expect error_of(admin.delete("/members/{id_of("boss")}")) == "403 outranked"
    expect error_of(boss.delete("/members/{id_of("boss")}")) == "403 outranked"
    expect boss.delete("/members/{id_of("admin")}").status() == 204
    expect admin.get("/definitions").status() == 401 and try_login("admin").status() == 401

    restart_as("admin")
    expect admin.get("/definitions").status() == 401 and try_login("admin").status() == 401
    expect boss.get("/trash/{entry}").text_at("deleted_by_name") == "admin"
    expect boss.delete("/trash/{entry}").status() == 204
  })
}

test "ADMIN_PASSWORD counts only when its name is new" {
  with_server(() => {
    kill()
    start(["ADMIN_PASSWORD=another password"])
    expect anonymous().post("/login", "name=admin&password=another+password", :form).status() == 401
    expect try_login("admin").status() == 200
  })
}

// ## Any team

// A team lists these in the order that they were added.
data Person { name: Text, id: Text, client: TestClient, is_admin: Bool, is_removed: Bool = false }

fn person(name: Str, is_admin: Bool) -> Person {
  Person { name, id: id_of(name), client: scenes.log_in(name), is_admin }
}

fn removal_status(team: [Person], by: Size, whom: Size) -> Int {
  if team[by].is_removed { return 401 }
  if not team[by].is_admin { return 403 }
  if team[whom].is_removed { return 404 }
  if team[whom].is_admin and whom >= by { 403 } else { 204 }
}

fn expect_shut_out(gone: Person) {
  expect try_login(gone.name).status() == 401
  for (method, pattern) in served_routes() {
    if pattern is "/healthz" | "/login" { continue }
    expect gone.client.call(method, fill_in_path(pattern, ["x"])[0], "").status() == 401
  }
}

test "whoever removes whom, a removed member can do nothing and an administrator remains" (
  seed: Int,
) {
  set_time_limit(5m)
  var rng = random.new(seed)
  with_server(() => {
    var team: List<Person> = [person("admin", is_admin: true)]
    for turn in 0..24 {
      // Neither the names nor the clock are in the order that members are added.
      name = "{rng.below(100)}x{turn}"
      (by, whom) = (rng.below(team.size), rng.below(team.size))
      match rng.below(8) {
        0 | 1 => {
          restart_as("n{name}", clock_change: 1h * (rng.below(5) - 3))
          team.push(person("n{name}", is_admin: true))
        }
        2 => if scenes.add_editor(team[by].client, "n{name}").status() == 201 {
          team.push(person("n{name}", is_admin: false))
        }
        3 => if team[by].is_admin { restart_as(team[by].name) }
        else => {
          status = team[by].client.delete("/members/{team[whom].id}").status()
          expect status == removal_status(team, by, whom)
          if status == 204 { team[whom].is_removed = true }
        }
      }

      expect team.any(member => member.client.get("/members").status() == 200)
    }

    for member in team.filter(member => member.is_removed) { expect_shut_out(member) }
  })
}

test "of three administrators who all remove each other at once, just the newest remains" {
  with_server(() => {
    team = ["admin", "boss", "chief"].map(name => {
      restart_as(name)
      person(name, is_admin: true)
    })

    statuses = simulate(only: [], () => tasks.map_index(9, turn => {
      team[turn / 3].client.delete("/members/{team[turn % 3].id}").status()
    }))

    expect statuses.count(status => status == 204) == 2
    expect team[2].client.get("/members").int_at("members.size") == 1
    for member in team[..2] { expect_shut_out(member) }
  })
}
