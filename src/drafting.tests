import tasks
import server/scenarios { power_loss, start }
import ./samples { bilingual_draft, city, drive_by_draft, polish, polish_json, ready_draft }
import ./studio { new_team, ready_team, Team, with_server }

fn pad(button: Text) -> Layout { Layout { buttons: [button], bindings: [] } }

test "a draft reads back as it was saved, after a power failure" with scenarios {
  with_server(() => {
    team = ready_team("kurier")
    power_loss()
    start([])

    draft = json.decode<DraftResponse>(team.writer.get("{team.path}/draft").body)
    saved = ready_draft()
    expect draft.revision == 4
      and draft.situations == saved.situations
      and draft.script == saved.script
    expect draft.layouts.values() == saved.platforms.map(platform => platform.layout)
  })
}

test "each role edits only its own parts" with scenarios {
  with_server(() => {
    team = new_team("kurier")
    swapped = Team { ..team, designer: team.writer, writer: team.designer }
    expect swapped.save_situations(0, city).status() == 403
    expect swapped.save_layout(0, "ps5", pad("R2")).status() == 403
    expect swapped.save_script(0, Script {}).status() == 403
    expect team.support.get("{team.path}/draft").status() == 403

    alone = Team { ..team, designer: team.producer, writer: team.producer }
    expect alone.save_layout(0, "ps5", pad("R2")).status() == 200
    expect alone.save_script(0, Script {}).status() == 200
  })
}

test "an edit from an old copy is refused, even of a layout that has been removed" with scenarios {
  with_server(() => {
    team = ready_team("kurier")
    expect team.save_situations(0, []).text_at("error") == "edited_since"
    expect team.save_script(3, Script {}).text_at("error") == "edited_since"
    expect team.save_script(each(-1, 5), Script {}).status() == 400

    ps5 = "{team.path}/draft/layouts/ps5"
    expect team.designer.delete("{ps5}?based_on=1").text_at("error") == "edited_since"
    expect team.designer.delete("{ps5}?based_on=2").int_at("revision") == 5
    expect team.designer.delete("{ps5}?based_on=5").status() == 404
    for based_on in [0, 2, 4] {
      expect team.save_layout(based_on, "ps5", pad("R2")).text_at("error") == "edited_since"
    }

    expect team.save_layout(5, "ps5", pad("R2")).int_at("revision") == 6
  })
}

test "the revision from saving one part doesn't overwrite a colleague's edit of another"
    with scenarios {
  with_server(() => {
    team = ready_team("kurier", drive_by_draft())
    (draft, xbox) = ("{team.path}/draft", "{team.path}/draft/layouts/xbox")
    colleague = Team { ..team, designer: team.producer }
    expect colleague.save_layout(3, "xbox", pad("B")).int_at("revision") == 5
    expect team.save_layout(2, "ps5", pad("R2")).int_at("revision") == 6

    saved = team.designer.get(draft).body
    for based_on in [3, 4, 6] {
      for reply in [
        team.save_layout(based_on, "xbox", pad("A")),
        team.designer.delete("{xbox}?based_on={based_on}"),
      ] {
        expect reply.status() == 409 and reply.text_at("error") == "edited_since"
      }
    }

    expect team.save_layout(99, "xbox", pad("A")).status() == 400
    expect team.designer.delete("{xbox}?based_on=99").status() == 400
    expect team.designer.get(draft).body == saved
  })
}

fn versions_of(team: Team) -> Text { team.writer.get("{team.path}/draft").json_at("versions") }

test "a draft shows each part's version, even that of a removed layout" with scenarios {
  with_server(() => {
    team = ready_team("kurier", drive_by_draft())
    expect versions_of(team)
      == `{"situations":1,"layouts":{"ps5":2,"xbox":3},"script":4,"translations":{}}`
    expect versions_of(new_team("empty"))
      == `{"situations":0,"layouts":{},"script":0,"translations":{}}`

    expect team.save_layout(3, "xbox", pad("B")).int_at("revision") == 5
    expect team.save_layout(2, "ps5", pad("R2")).int_at("revision") == 6
    expect team.designer.delete("{team.path}/draft/layouts/xbox?based_on=5").int_at("revision") == 7
    expect versions_of(team)
      == `{"situations":1,"layouts":{"ps5":6,"xbox":7},"script":4,"translations":{}}`

    expect team.save_layout(7, "xbox", pad("A")).int_at("revision") == 8
    expect team.designer.get("{team.path}/draft").text_at("layouts.xbox.buttons.0") == "A"
  })
}

test "of two edits at once to one part, one is saved, and another part's is too" with scenarios {
  with_server(() => {
    team = new_team("kurier")
    replies = simulate(only: [], () => tasks.map_index(3, i => {
      if i == 2 { team.save_script(0, Script {}) } else { team.save_layout(0, "ps5", pad("R{i}")) }
    }))

    statuses = replies.map(reply => reply.status())
    expect statuses == [200, 409, 200] or statuses == [409, 200, 200]
    draft = team.designer.get("{team.path}/draft")
    expect draft.text_at("layouts.ps5.buttons.0") == if statuses[0] == 200 { "R0" } else { "R1" }
  })
}

test "a game has at most eight platforms" with scenarios {
  with_server(() => {
    team = new_team("kurier")
    for i in 0..8 {
      expect team.save_layout(0, "pad{i}", pad("A")).status() == 200
    }

    expect team.save_layout(0, "pad8", pad("A")).text_at("error") == "too_many_platforms"
    expect team.save_layout(1, "pad0", pad("B")).int_at("revision") == 9
  })
}

test "a part that makes no sense by itself is refused, with the field and the reason"
    with scenarios {
  with_server(() => {
    team = new_team("kurier")
    body = `{"based_on":0,"prompts":[{"id":"p","situation":"driving","text":"Press X"}]}`
    reply = team.writer.put("{team.path}/draft/script", body)
    expect reply.status() == 400 and reply.text_at("field") == "prompts[0].text"
    expect reply.contains("must name 1 to 8 actions")
  })
}

test "a translation is a writer's part, with its own version" with scenarios {
  with_server(() => {
    team = ready_team("kurier", bilingual_draft())
    draft = "{team.path}/draft"
    expect team.writer.get(draft).json_at("versions.translations") == `{"pl":5}`

    for (writer, status) in [
      (team.designer, 403),
      (team.support, 403),
      (new_team("rycerz").writer, 404),
    ] {
      expect Team { ..team, writer }.save_translation(5, "pl", polish()).status() == status
      expect Team { ..team, writer }.remove_translation(5, "pl").status() == status
    }

    expect team.writer.put("{draft}/translations/pl", `{"based_on":5,"prompts":[]}`).status() == 400
    expect team.save_translation(0, "PL", polish()).status() == 404
    for reply in [team.save_translation(4, "pl", polish()), team.remove_translation(4, "pl")] {
      expect reply.status() == 409 and reply.text_at("error") == "edited_since"
    }

    expect team.save_translation(0, "de", polish()).int_at("revision") == 6
    expect team.remove_translation(5, "pl").int_at("revision") == 7
    expect team.remove_translation(7, "pl").status() == 404
    power_loss()
    start([])

    expect team.writer.get(draft).json_at("versions.translations") == `{"de":6,"pl":7}`
    shown = polish_json.replace(`"Przytrzymaj"`, `"Przytrzymaj","join":" + "`)
    expect team.writer.get(draft).json_at("translations") == `{"de":` + shown + `}`
    expect team.save_translation(0, "pl", polish()).text_at("error") == "edited_since"
    expect team.save_translation(7, "pl", polish()).int_at("revision") == 8
  })
}

test "a game has at most twelve translations, even if two are added at once" with scenarios {
  with_server(() => {
    team = new_team("kurier")
    for i in 0..11 {
      expect team.save_translation(0, "old{i}", polish()).status() == 200
    }

    replies = simulate(
      only: [],
      () => tasks.map_index(2, i => team.save_translation(0, "new{i}", polish())),
    )
    expect replies.filter(reply => reply.status() != 200) is [refused]
      and refused.status() == 409
      and refused.text_at("error") == "too_many_translations"

    expect team.save_translation(1, "old0", polish()).int_at("revision") == 13
    expect team.remove_translation(13, "old0").status() == 200
    expect team.save_translation(0, "last", polish()).status() == 200
  })
}

// A JSON object with this many members, each of which has this value.
fn object_of(count: Size, value: Str) -> Text {
  "\{" + List.filled_by(count, i => "\"n{i}\":{value}").join(",") + "}"
}

fn status_of_translation(team: Team, prompts: [Text], names: Str = `{}`) -> Int {
  listed = "[{prompts.join(",")}]"
  team.save_translation(0, "pl", polish(), prompts: listed, button_names: names).status()
}

fn translated(id: Str, source: Str = `{fire}`, text: Str = `{fire}`) -> Text {
  json.object().put("id", id).put("source", source).put("text", text).finish()
}

test "a translation has the script's limits, and its own for buttons' names" with scenarios {
  with_server(() => {
    team = new_team("kurier")
    for text in ["Fire", "\{fire", "\{fire}".repeat(9), "\{fire}".pad_end(1_001, '!')] {
      expect status_of_translation(team, [translated("p", source: text)]) == 400
      expect status_of_translation(team, [translated("p", text: text)]) == 400
    }

    expect status_of_translation(team, [translated("p"), translated("p")]) == 400
    expect status_of_translation(team, List.filled_by(1_001, i => translated("p{i}"))) == 400

    longest = "ż".repeat(24)
    refused: List<Text> = [
      object_of(9, `{}`),
      object_of(1, object_of(65, `"X"`)),
      object_of(1, object_of(1, json.quote("{longest}x"))),
      `{"ps5":{"Cross":"X + O"}}`,
      `{"ps5":{"Cross":" X"}}`,
      `{"ps5":{"Cross":""}}`,
      `{"ps5":{"L1+R1":"X"}}`,
      `{"ps5":{"Cross":"X","Cross":"O"}}`,
      `{"PS5":{}}`,
    ]

    for names in refused {
      expect (names, status_of_translation(team, [], names)) == (names, 400)
    }

    most = object_of(8, object_of(64, json.quote(longest)))
    expect status_of_translation(team, List.filled_by(1_000, i => translated("p{i}")), most) == 200
  })
}
