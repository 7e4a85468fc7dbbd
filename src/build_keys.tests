import tasks
import server/scenarios { as_user, checkpoint, kill, start, wait }
import ./samples { bilingual_shooting_draft, drive_by_draft }
import ./studio { ready_team, with_server }

test "a build's key fetches its own game's editions and nothing else, until it's revoked"
    with scenarios {
  with_server(() => {
    (team, other) = (ready_team("kurier"), ready_team("rycerz"))
    expect team.release(4).status() == 201 and other.release(4).status() == 201
    (build, id) = team.new_build("retail")

    expect build.get("{team.path}/editions/ps5").text_at("prompts.0.text") == "Press R2 to shoot"
    expect build.get("{team.path}/releases/4/editions/xbox").status() == 200
    expect build.get("{other.path}/editions/ps5").status() == 404
    expect build.get("{team.path}/draft").status() == 401

    expect team.producer.get("{team.path}/keys").text_at("keys.0.label") == "retail"
    expect other.producer.delete("{other.path}/keys/{id}").status() == 404
    expect team.producer.delete("{team.path}/keys/{id}").status() == 204
    expect build.get("{team.path}/editions/ps5").status() == 401
  })
}

test "only a producer makes a key, and an old session needs the password" with scenarios {
  with_server(() => {
    team = ready_team("kurier")
    keys = "{team.path}/keys"
    expect team.designer.post(keys, `{"label":"qa"}`).status() == 403

    wait(11m)
    expect team.producer.post(keys, `{"label":"qa"}`).status() == 403
    expect team.producer.post(keys, `{"label":"qa","password":"kurier-producer password"}`).status()
      == 201
  })
}

test "a key outlasts the producer who made it" with scenarios {
  with_server(() => {
    team = ready_team("kurier")
    expect team.release(4).status() == 201
    (build, _) = team.new_build("retail")
    expect team.producer.delete("/me").status() == 204
    expect build.get("{team.path}/editions/ps5").status() == 200
  })
}

test "the log has the id of a revoked key, but not a key that's sent in its place" with scenarios {
  with_server(() => {
    team = ready_team("kurier")
    made = team.producer.post("{team.path}/keys", `{"label":"retail"}`)
    (id, key) = (made.text_at("id"), made.text_at("key"))
    since = checkpoint()
    expect team.producer.delete("{team.path}/keys/{key}").status() == 404
    expect team.producer.delete("{team.path}/keys/{id}").status() == 204
    expect since.was_logged(id) and not since.was_logged(key)
  })
}

test "a key may list 1 to 8 distinct platforms, which the list of keys shows" with scenarios {
  with_server(() => {
    team = ready_team("kurier")
    keys = "{team.path}/keys"
    bad_label = team.producer.post(keys, `{"label":""}`)
    for listed in [`[]`, `["ps5","ps5"]`, `["PS5"]`, `["a","b","c","d","e","f","g","h","i"]`] {
      reply = team.producer.post(keys, `{"label":"qa","platforms":` + listed + `}`)
      expect reply.status() == 400 and reply.text_at("error") == bad_label.text_at("error")
      expect reply.text_at("field").starts_with("platforms")
    }

    eight = `["ps5","b","c","d","e","f","g","a"]`
    made = team.producer.post(keys, `{"label":"retail","platforms":` + eight + `}`)
    _ = team.new_build("qa")
    shown = team.producer.get(keys)
    expect made.json_at("platforms") == eight and shown.json_at("keys.0.platforms") == eight
    expect shown.int_at("keys.size") == 2 and not shown.json_at("keys.1").contains("platforms")
  })
}

test "a key whose platforms are null lists none, and gets a language only by its exact name"
    with scenarios {
  with_server(() => {
    team = ready_team("kurier", bilingual_shooting_draft())
    expect team.release(4).status() == 201
    made = team.producer.post("{team.path}/keys", `{"label":"qa","platforms":null}`)
    expect made.status() == 201 and not made.contains("platforms")

    build = as_user("qa").with_login(made, token_at: "key")
    expect build.get("{team.path}/editions/ps5?language=pl").text_at("prompts.1.text")
      == "Przytrzymaj L1 + Naciśnij Cross, aby strzelić."

    untranslated = build.get("{team.path}/editions/ps5?language=pl-pl")
    expect untranslated.text_at("language") == "und"
    expect untranslated.text_at("prompts.1.text") == "Hold L1 + Press Cross to shoot."
  })
}

test "the key in a PS5 build doesn't reveal another port, even after a restart" with scenarios {
  with_server(() => {
    team = ready_team("kurier", drive_by_draft())
    expect team.release(4).status() == 201
    expect team.designer.delete("{team.path}/draft/layouts/ps5?based_on=2").status() == 200
    expect team.release(5).status() == 201
    (retail, qa) = (team.new_build("retail", ["ps5"]).0, team.new_build("qa").0)
    if each(false, true) {
      kill()
      start([])
    }

    expect retail.get("{team.path}/editions/ps5").int_at("revision") == 4
    for editions in ["{team.path}/editions", "{team.path}/releases/4/editions"] {
      (hidden, missing) = (retail.get("{editions}/xbox"), retail.get("{editions}/wii"))
      expect hidden.status() == 404 and hidden.body == missing.body
      expect qa.get("{editions}/xbox").status() == 200
    }

    page = retail.get("{team.path}/releases?limit=1")
    expect page.int_at("releases.0.revision") == 4 and page.json_at("next") == "null"
    expect page.json_at("releases.0.platforms") == `["ps5"]`

    all = qa.get("{team.path}/releases")
    expect all.json_at("releases.0.platforms") == `["xbox"]`
    expect all.json_at("releases.1.platforms") == `["ps5","xbox"]`
  })
}

test "a key that's being revoked doesn't read more than it could" with scenarios {
  with_server(() => {
    team = ready_team("kurier")
    expect team.release(4).status() == 201
    (retail, id) = team.new_build("retail", ["ps5"])
    (revoked, fetched) = simulate(
      only: [],
      () => tasks.all(
        () => team.producer.delete("{team.path}/keys/{id}").status(),
        () => retail.get("{team.path}/editions/xbox").status(),
      ),
    )

    expect revoked == 204 and fetched is 401 | 404
  })
}
