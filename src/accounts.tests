import json
import server/scenarios { anonymous, as_user, kill, Reply, start, wait }
import ./studio { give_role, new_team, sign_up, with_server }

fn enter(path: Str, name: Str) -> Reply {
  anonymous()
    .post(path, json.object().put("name", name).put("password", "a long password").finish())
}

test "an email address is refused at once, and both refusals say why" with scenarios {
  with_server(() => {
    team = new_team("kurier")
    for name in ["anna@studio.example", "anna@", "anna @ qa", "anna@{"x".repeat(64)}.example"] {
      joined = enter("/join", name)
      expect joined.status() == 400 and joined.text_at("error") == "bad_name"
      expect joined.text_at("message").contains("email")
      expect enter("/login", name).status() == 401

      added = give_role(team.producer, team.path, name, "writer")
      expect added.status() == 400 and added.text_at("message").contains("email")
    }

    for name in ["anna", "@anna", "@anna@studio.example"] {
      expect give_role(team.producer, team.path, name, "writer").text_at("message")
        == "name: isn't anyone's account"
      expect enter("/join", name).status() == 200
      expect give_role(team.producer, team.path, name, "writer").status() == 200
    }
  })
}

test "joining without a name is a bad_name too" with scenarios {
  body = each(`{}`, `[]`, `{"name":1,"password":"a long password"}`)
  with_server(() => {
    expect anonymous().post("/join", body).text_at("error") == "bad_name"
  })
}

test "the admin's name may be an email address" with scenarios {
  boss = "boss@studio.example"
  with_server(() => {
    kill()
    start(["ADMIN_NAME={boss}", "ADMIN_PASSWORD=a long password"])
    admin = as_user("boss").with_login(enter("/login", boss))
    game = admin.post("/games", `{"title":"Nocny Kurier"}`).text_at("id")
    expect give_role(admin, "/games/{game}", boss, "writer").status() == 200
    expect enter("/join", boss).text_at("error") == "bad_name"
  })
}

const pieces: List<Text> = [
  "Anna",
  "@",
  "studio.example",
  "＠",
  " ",
  "/",
  "İ",
  "z\u{307}",
  "\u{200b}",
]

test "whoever can join can be added to a team" with scenarios {
  first = each(pieces)
  endings = pieces + pieces.flat_map(second => pieces.map(third => second + third))
  with_server(() => {
    team = new_team("kurier")
    for name in [first] + endings.map(ending => first + ending) {
      joined = enter("/join", name)
      if joined.status() == 200 {
        expect (name, give_role(team.producer, team.path, name, "writer").status()) == (name, 200)
        expect as_user("writer").with_login(joined).get("{team.path}/draft").status() == 200
      } else {
        expect joined.status() == 400 and joined.text_at("error") == "bad_name"
      }
    }
  })
}

test "logging out ends only that session, and the health check needs none" with scenarios {
  with_server(() => {
    (first, second) = (studio.log_in("admin"), studio.log_in("admin"))
    expect second.post("/logout", "").status() == 204
    expect second.get("/games").status() == 401 and first.get("/games").status() == 200
    expect anonymous().get("/healthz").status() == 200
  })
}

test "deleting an account needs its password ten minutes after logging in" with scenarios {
  with_server(() => {
    ola = sign_up("ola")
    wait(11m)
    expect ola.delete("/me").status() == 403
    expect ola.call("DELETE", "/me", `{"password":"ola password"}`).status() == 204
  })
}
