// These tests find every route by themselves, including any that's added later.
import json
import server/access_test { Customer }
import server/request_search
import server/scenarios { anonymous, checkpoint, served_routes, TestClient }
import server/two_worlds
import ./layouts { Layout }
import ./samples { drive_by_draft, polish, ready_draft }
import ./studio { give_role, log_in, new_team, ready_team, sign_up, Team, with_server }

// One game, with a release, a build's key and a person in each role.
fn set_up_game(name: Str) -> Customer {
  team = new_team(name)
  (build, _) = team.new_build("{name}-build")
  (old_build, old_key) = team.new_build("{name}-old-build", ["ps5", "xbox"])
  spare = sign_up("{name}-spare")
  spare_id = give_role(team.producer, team.path, "{name}-spare", "producer").text_at("id")

  var draft = drive_by_draft()
  draft.script.prompts[0].text = "\{fire} at {name}"
  var translation = polish()
  translation.prompts[0].source = draft.script.prompts[0].text
  translation.prompts[0].text = "\{fire} do {name}"

  // These only work once, so they come last, where the others can try them first.
  alone = Team { ..team, designer: team.producer, writer: team.producer }
  alone.save_sample(draft)
  expect alone.save_layout(0, "spare", Layout { buttons: ["A"], bindings: [] }).status() == 200
  expect team.producer.delete("{team.path}/draft/layouts/spare?based_on=5").status() == 200
  expect alone.save_translation(0, "pl", translation).status() == 200
  expect alone.save_translation(0, "de", translation).status() == 200
  expect alone.remove_translation(8, "de").status() == 200
  expect team.release(9).status() == 201

  released = "/games/:game/editions/* /games/:game/releases/*"
  translations = "/games/:game/draft/translations/*"
  Customer {
    people: [team.producer, team.designer, team.writer, team.support, build],
    staff: [log_in("admin")],
    staff_only: ["POST /games"],
    refused: [
      (team.designer, "/games/:game/* except /games/:game/draft/* {released}"),
      (team.designer, "PUT /games/:game/draft/script"),
      (team.designer, "PUT DELETE {translations}"),
      (team.designer, "POST /games/:game/releases"),
      (team.writer, "/games/:game/* except /games/:game/draft/* {released}"),
      (
        team.writer,
        "POST PUT DELETE /games/:game/* except /games/:game/draft/script {translations}",
      ),
      (team.support, "/games/:game/* except {released}"),
      (team.support, "POST /games/:game/releases"),
      (build, "/games/* except {released}"),
      (build, "POST /games/:game/releases"),
    ],
    leavers: [
      (spare, team.producer.new_request("DELETE", "{team.path}/team/{spare_id}", "")),
      (old_build, team.producer.new_request("DELETE", "{team.path}/keys/{old_key}", "")),
    ],
  }
}

test "each route keeps games apart, and each role to its own work" with scenarios {
  set_time_limit(10m)

  // Accounts belong to the studio, so a producer may add someone who also works on another game.
  access_test.run(with_server, set_up_game, [:shared_input("POST /games/:game/team", "name")])
}

test "no sequence of requests breaks a rule" (seed: request_search.Seed) with scenarios {
  set_time_limit(5m)
  request_search.run(with_server, seed, set_up_game)
}

test "only those who work on a draft can tell that it has changed" with scenarios {
  set_time_limit(5m)
  two_worlds.run(with_server, worlds => {
    team = ready_team("kurier")
    expect team.release(4).status() == 201

    var script = ready_draft().script
    script.prompts[0].text = `{fire} at the secret boss`
    outsiders = [team.support, team.new_build("retail").0, sign_up("ola"), anonymous()]
    _ = worlds.secretly(owner: team.writer, outsiders, () => team.save_script(4, script))

    for outsider in outsiders { try_to_write(outsider, team) }
  })
}

// The outsiders try every word and id of the scene in every input, so it has as few as it can.
test "nobody outside a game's team can tell that it has been released" with scenarios {
  set_time_limit(5m)
  two_worlds.run(with_server, worlds => {
    (admin, rival) = (log_in("admin"), sign_up("ola"))
    (ours, theirs) = (run_by(admin, admin), run_by(rival, admin))
    expect give_role(admin, theirs.path, "ola", "producer").status() == 200
    expect ours.save_layout(0, "ps5", Layout { buttons: [], bindings: [] }).status() == 200
    outsiders = [rival, theirs.new_build("retail").0, anonymous()]
    _ = worlds.secretly(owner: admin, outsiders, () => ours.release(1))

    for outsider in outsiders { try_to_write(outsider, ours) }
  })
}

test "no route tells a key that lists platforms which others there are" with scenarios {
  set_time_limit(5m)
  two_worlds.run(with_server, worlds => {
    admin = log_in("admin")
    (team, layout) = (run_by(admin, admin), Layout { buttons: [], bindings: [] })
    expect team.save_layout(0, "ps5", layout).status() == 200
    (retail, _) = team.new_build("retail", ["ps5"])
    _ = worlds.secretly_either(
      owner: admin,
      outsiders: [retail],
      () => team.save_layout(0, "xbox", layout),
      () => team.save_layout(0, "wii", layout),
    )

    expect team.release(2).status() == 201
    worlds.also_get(["{team.path}/editions/xbox", "{team.path}/releases/2/editions/xbox"])

    try_to_write(retail, team)
  })
}

// two_worlds can't make these requests up by itself.
fn try_to_write(outsider: TestClient, team: Team) {
  _ = outsider.put("{team.path}/draft/script", `{"based_on":0,"prompts":[]}`)
  translation = `{"based_on":0,"wording":{"tap":"Press","hold":"Hold"},"prompts":[]}`
  _ = outsider.put("{team.path}/draft/translations/und", translation)
}

// A new game, on which one person does every job.
fn run_by(person: TestClient, admin: TestClient) -> Team {
  path = "/games/{admin.post("/games", `{"title":"Port"}`).text_at("id")}"
  Team { path, producer: person, designer: person, writer: person, support: person }
}

// The route's path for this team's game, with `secret` for anything but a member or a platform.
// The audit log is meant to show those two, and the game.
fn path_with(secret: Str, pattern: Str, team: Team) -> Text {
  steps = pattern.split('/').map(step => match step {
    ":member" | ":platform" => copy "ps5"
    else => if step.starts_with(":") and step != ":game" { copy secret } else { copy step }
  })

  steps.join("/").replace("/games/:game", team.path)
}

test "no route logs a key, a token or a password, even one that's sent by mistake" with scenarios {
  with_server(() => {
    since = checkpoint()
    team = ready_team("kurier")
    key = team.producer.post("{team.path}/keys", `{"label":"retail"}`).text_at("key")
    password = "correct-horse-battery"
    token = anonymous().post("/join", "name=ola&password={password}", :form).text_at("token")
    secret = each(key, token, password)

    callers = [team.producer, sign_up("jan"), team.new_build("qa").0, anonymous()]
    for (method, pattern) in served_routes() {
      if pattern is "/logout" | "/me" { continue }  // These would sign the callers out.

      path = path_with(secret, pattern, team)
      for caller in callers {
        sender = caller.with_header("idempotency-key", secret)
        _ = sender.call(method, "{path}?based_on={secret}&from={secret}", "")
        for field in [secret, "name", "label", "password"] {
          _ = sender.call(method, path, json.object().put(field, secret).finish())
        }
      }
    }

    expect since.was_logged(team.path.trim_prefix("/games/"))
    expect since.places_reached(secret) == []
  })
}
