import server/scenarios { anonymous, becomes_true, kill, start, stored_rows }
import ./studio { give_role, log_in, new_team, sign_up, with_server }

test "only the admin adds a game" with scenarios {
  with_server(() => {
    body = `{"title":"Nocny Kurier"}`
    expect anonymous().post("/games", body).status() == 401
    expect sign_up("ola").post("/games", body).status() == 403

    admin = log_in("admin")
    expect admin.post("/games", body).text_at("title") == "Nocny Kurier"
    expect admin.post("/games", `{"title":""}`).status() == 400
  })
}

test "a producer decides who is on the team, and only they see the game" with scenarios {
  with_server(() => {
    team = new_team("kurier")
    ola = sign_up("ola")
    expect ola.get("/games").int_at("games.size") == 0
    expect give_role(ola, team.path, "ola", "producer").status() == 404
    expect give_role(team.designer, team.path, "ola", "writer").status() == 403
    expect give_role(team.producer, team.path, "nobody", "writer").status() == 400
    expect give_role(log_in("admin"), "/games/missing", "ola", "writer").status() == 404

    id = give_role(team.producer, team.path, "ola", "writer").text_at("id")
    expect ola.get("/games").text_at("games.0.title") == "kurier"
    expect team.producer.get("{team.path}/team").int_at("team.size") == 5

    expect team.producer.delete("{team.path}/team/{id}").status() == 204
    expect team.producer.delete("{team.path}/team/{id}").status() == 404
    expect ola.get("/games").int_at("games.size") == 0
  })
}

test "a deleted account loses its seat, and the admin can replace the last producer"
    with scenarios {
  with_server(() => {
    team = new_team("kurier")
    expect team.producer.delete("/me").status() == 204
    expect becomes_true(1m, () => stored_rows("seats").size == 3)

    expect give_role(log_in("admin"), team.path, "kurier-writer", "producer").status() == 200
    expect team.writer.get("{team.path}/team").int_at("team.size") == 3
  })
}

test "an admin is replaced by starting with a new name, and deleting the old account"
    with scenarios {
  with_server(() => {
    draft = "{new_team("kurier").path}/draft"
    stolen = log_in("admin")

    // A new password alone changes nothing.
    kill()
    start(["ADMIN_PASSWORD=boss password"])
    expect log_in("admin").get(draft).status() == 200

    kill()
    start(["ADMIN_NAME=boss", "ADMIN_PASSWORD=boss password"])
    expect log_in("boss").get(draft).status() == 200 and stolen.get(draft).status() == 200

    expect log_in("admin").delete("/me").status() == 204
    expect stolen.get(draft).status() == 401
    expect sign_up("admin").get(draft).status() == 404
  })
}
