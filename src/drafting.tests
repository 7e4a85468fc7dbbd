import tasks
import server/scenarios { power_loss, start }
import ./samples { city, drive_by_draft, ready_draft }
import ./studio { new_team, ready_team, Team, with_server }

fn pad(button: Text) -> Layout { Layout { buttons: [button], bindings: [] } }

test "a draft reads back as it was saved, after a power failure" with scenarios {
  with_server(() => {
    team = ready_team("kurier")
    power_loss()
    start([])

    draft = json.decode<DraftResponse>(team.writer.get("{team.path}/draft").body)
    saved = ready_draft()
    expect draft.revision == 4
      and draft.situations == saved.situations
      and draft.script == saved.script
    expect draft.layouts.values() == saved.platforms.map(platform => platform.layout)
  })
}

test "each role edits only its own parts" with scenarios {
  with_server(() => {
    team = new_team("kurier")
    swapped = Team { ..team, designer: team.writer, writer: team.designer }
    expect swapped.save_situations(0, city).status() == 403
    expect swapped.save_layout(0, "ps5", pad("R2")).status() == 403
    expect swapped.save_script(0, Script {}).status() == 403
    expect team.support.get("{team.path}/draft").status() == 403

    alone = Team { ..team, designer: team.producer, writer: team.producer }
    expect alone.save_layout(0, "ps5", pad("R2")).status() == 200
    expect alone.save_script(0, Script {}).status() == 200
  })
}

test "an edit from an old copy is refused, even of a layout that has been removed" with scenarios {
  with_server(() => {
    team = ready_team("kurier")
    expect team.save_situations(0, []).text_at("error") == "edited_since"
    expect team.save_script(3, Script {}).text_at("error") == "edited_since"
    expect team.save_script(each(-1, 5), Script {}).status() == 400

    ps5 = "{team.path}/draft/layouts/ps5"
    expect team.designer.delete("{ps5}?based_on=1").text_at("error") == "edited_since"
    expect team.designer.delete("{ps5}?based_on=2").int_at("revision") == 5
    expect team.designer.delete("{ps5}?based_on=5").status() == 404
    for based_on in [0, 2, 4] {
      expect team.save_layout(based_on, "ps5", pad("R2")).text_at("error") == "edited_since"
    }

    expect team.save_layout(5, "ps5", pad("R2")).int_at("revision") == 6
  })
}

test "the revision from saving one part doesn't overwrite a colleague's edit of another"
    with scenarios {
  with_server(() => {
    team = ready_team("kurier", drive_by_draft())
    (draft, xbox) = ("{team.path}/draft", "{team.path}/draft/layouts/xbox")
    colleague = Team { ..team, designer: team.producer }
    expect colleague.save_layout(3, "xbox", pad("B")).int_at("revision") == 5
    expect team.save_layout(2, "ps5", pad("R2")).int_at("revision") == 6

    saved = team.designer.get(draft).body
    for based_on in [3, 4, 6] {
      for reply in [
        team.save_layout(based_on, "xbox", pad("A")),
        team.designer.delete("{xbox}?based_on={based_on}"),
      ] {
        expect reply.status() == 409 and reply.text_at("error") == "edited_since"
      }
    }

    expect team.save_layout(99, "xbox", pad("A")).status() == 400
    expect team.designer.delete("{xbox}?based_on=99").status() == 400
    expect team.designer.get(draft).body == saved
  })
}

fn versions_of(team: Team) -> Text { team.writer.get("{team.path}/draft").json_at("versions") }

test "a draft shows each part's version, even that of a removed layout" with scenarios {
  with_server(() => {
    team = ready_team("kurier", drive_by_draft())
    expect versions_of(team) == `{"situations":1,"layouts":{"ps5":2,"xbox":3},"script":4}`
    expect versions_of(new_team("empty")) == `{"situations":0,"layouts":{},"script":0}`

    expect team.save_layout(3, "xbox", pad("B")).int_at("revision") == 5
    expect team.save_layout(2, "ps5", pad("R2")).int_at("revision") == 6
    expect team.designer.delete("{team.path}/draft/layouts/xbox?based_on=5").int_at("revision") == 7
    expect versions_of(team) == `{"situations":1,"layouts":{"ps5":6,"xbox":7},"script":4}`

    expect team.save_layout(7, "xbox", pad("A")).int_at("revision") == 8
    expect team.designer.get("{team.path}/draft").text_at("layouts.xbox.buttons.0") == "A"
  })
}

test "of two edits at once to one part, one is saved, and another part's is too" with scenarios {
  with_server(() => {
    team = new_team("kurier")
    replies = simulate(only: [], () => tasks.map_index(3, i => {
      if i == 2 { team.save_script(0, Script {}) } else { team.save_layout(0, "ps5", pad("R{i}")) }
    }))

    statuses = replies.map(reply => reply.status())
    expect statuses == [200, 409, 200] or statuses == [409, 200, 200]
    draft = team.designer.get("{team.path}/draft")
    expect draft.text_at("layouts.ps5.buttons.0") == if statuses[0] == 200 { "R0" } else { "R1" }
  })
}

test "a game has at most eight platforms" with scenarios {
  with_server(() => {
    team = new_team("kurier")
    for i in 0..8 {
      expect team.save_layout(0, "pad{i}", pad("A")).status() == 200
    }

    expect team.save_layout(0, "pad8", pad("A")).text_at("error") == "too_many_platforms"
    expect team.save_layout(1, "pad0", pad("B")).int_at("revision") == 9
  })
}

test "a part that makes no sense by itself is refused, with the field and the reason"
    with scenarios {
  with_server(() => {
    team = new_team("kurier")
    body = `{"based_on":0,"prompts":[{"id":"p","situation":"driving","text":"Press X"}]}`
    reply = team.writer.put("{team.path}/draft/script", body)
    expect reply.status() == 400 and reply.text_at("field") == "prompts[0].text"
    expect reply.contains("must name 1 to 8 actions")
  })
}
