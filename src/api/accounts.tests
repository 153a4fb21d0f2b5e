import tasks
import server/scenarios { Reply, anonymous, kill, start }
import /src/scenes { post_record, put_type, with_server }

with scenarios

fn restart_as(name: Str) {
  kill()
  start(["ADMIN_NAME={name}", "ADMIN_PASSWORD={name} password"])
}

fn try_login(name: Str) -> Reply {
  anonymous().post("/login", "name={name}&password={name}+password", :form)
}

fn id_of(name: Str) -> Text { try_login(name).text_at("id") }

fn is_outranked(reply: Reply) -> Bool {
  reply.status() == 403 and reply.text_at("error") == "outranked"
}

test "a new administrator shuts out the old one, whose deletions stay" {
  with_server(() => {
    admin = scenes.log_in("admin")
    expect put_type(admin, "note", `{}`).status() == 201
    entry = admin.delete("/records/{post_record(admin, "note", `{}`).text_at("id")}").text_at("id")

    restart_as("boss")
    boss = scenes.log_in("boss")
    expect is_outranked(admin.delete("/members/{id_of("boss")}"))
    expect is_outranked(boss.delete("/members/{id_of("boss")}"))
    expect boss.delete("/members/{id_of("admin")}").status() == 204
    expect admin.get("/definitions").status() == 401 and try_login("admin").status() == 401

    restart_as("admin")
    expect admin.get("/definitions").status() == 401 and try_login("admin").status() == 401
    expect boss.get("/trash/{entry}").text_at("deleted_by_name") == "admin"
    expect boss.delete("/trash/{entry}").status() == 204
  })
}

test "ADMIN_PASSWORD counts only when its name is new" {
  with_server(() => {
    kill()
    start(["ADMIN_PASSWORD=another password"])
    expect anonymous().post("/login", "name=admin&password=another+password", :form).status() == 401
    expect try_login("admin").status() == 200
  })
}
