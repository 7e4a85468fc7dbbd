import tasks
import server/scenarios
import ./layouts { Layout }
import ./samples { bind, drive_by_draft, ready_draft }
import ./studio { new_team, ready_team, Team, with_server }

// The sample's PS5 layout, with `fire` moved from R2 to a hold of another button.
fn fire_on(button: Button) -> Layout {
  var layout = ready_draft().platforms[0].layout
  layout.bindings[0] = bind("driving/aiming", "fire", button, :hold)
  layout
}

// An edition's revision, its binding for `fire`, and the prompt that mentions that.
fn fetch(team: Team, route: Str) -> (Int, Text, Text) {
  edition = team.support.get("{team.path}/{route}")
  (
    edition.int_at("revision"),
    edition.text_at("bindings.0.control.button"),
    edition.text_at("prompts.0.text"),
  )
}

test "a changed binding and its prompt go live together, and the old edition stays" with scenarios {
  with_server(() => {
    team = ready_team("kurier")
    expect team.support.get("{team.path}/editions/ps5").status() == 404
    expect team.release(4).json_at("platforms") == `["ps5","xbox"]`

    expect team.save_layout(2, "ps5", fire_on("Cross")).status() == 200
    expect fetch(team, "editions/ps5") == (4, "R2", "Press R2 to shoot")

    expect team.release(5).status() == 201
    expect fetch(team, "editions/ps5") == (5, "Cross", "Hold Cross to shoot")
    expect fetch(team, "editions/xbox") == (5, "A", "Hold LB + Hold A to shoot")
    expect fetch(team, "releases/4/editions/ps5") == (4, "R2", "Press R2 to shoot")
    expect team.support.get("{team.path}/releases/3/editions/ps5").status() == 404
  })
}

test "a draft and its editions show which action holds a situation" with scenarios {
  with_server(() => {
    team = ready_team("kurier", drive_by_draft())
    expect team.designer.get("{team.path}/draft/problems").json_at("problems") == "[]"
    expect team.release(4).status() == 201

    edition = team.support.get("{team.path}/editions/ps5")
    expect edition.text_at("prompts.0.text")
      == "Hold R2 to keep up. Hold L1 + Press Cross to shoot."
    for reply in [team.designer.get("{team.path}/draft"), edition] {
      expect reply.json_at("situations.1") == `{"name":"driving","group":"mode"}`
      expect reply.json_at("situations.2") == `{"name":"driving/aiming","held_by":"aim"}`
    }
  })
}

test "previews, releases and editions show the script's language, or und" with scenarios {
  with_server(() => {
    team = ready_team("kurier")
    script = "{team.path}/draft/script"
    expect team.writer.put(script, `{"based_on":4,"language":"pt-BR","prompts":[]}`).status() == 400

    (body, language) = each(
      (`{"based_on":4,"language":"pt-br","prompts":[]}`, "pt-br"),
      (`{"based_on":4,"prompts":[]}`, "und"),
    )

    expect team.writer.put(script, body).status() == 200
    expect team.writer.get("{team.path}/draft").text_at("script.language") == language
    expect team.release(5).json_at("languages") == "[\"{language}\"]"
    for route in ["draft/previews/ps5", "editions/ps5", "releases/5/editions/ps5"] {
      expect team.writer.get("{team.path}/{route}").text_at("language") == language
    }
  })
}

test "a release is refused unless a producer names the current draft, and it's sound"
    with scenarios {
  with_server(() => {
    expect new_team("empty").release(0).text_at("error") == "no_layouts"

    team = ready_team("kurier")
    expect Team { ..team, producer: team.designer }.release(4).status() == 403
    for revision in [3, 5] {
      expect team.release(revision).text_at("error") == "not_current"
    }

    expect team.release(4).status() == 201
    expect team.release(4).text_at("error") == "already_released"

    expect team.save_layout(2, "ps5", fire_on("RT")).status() == 200
    expect team.release(5).text_at("error") == "has_problems"
    expect fetch(team, "editions/xbox").0 == 4
  })
}

test "a clash isn't released because one R2 was pasted with an invisible character" with scenarios {
  with_server(() => {
    team = ready_team("kurier")
    var layout = fire_on("R2")
    layout.buttons.push("R2\u{200b}")
    layout.bindings.push(bind("driving", "accelerate", "R2\u{200b}", :hold))
    expect team.save_layout(2, "ps5", layout).status() == 200
    expect team.release(5).status() == 409

    report = team.designer.get("{team.path}/draft/problems")
    expect report.int_at("problems.size") == 1 and report.text_at("problems.0.kind") == "look_alike"
    expect report.text_at("problems.0.platform") == "ps5"
    expect report.text_at("problems.0.first.button") == "R2"
    expect report.text_at("problems.0.second.button") == "R2\u{200b}"
  })
}

test "a dropped platform keeps its last edition, and releases are listed newest first"
    with scenarios {
  with_server(() => {
    team = ready_team("kurier")
    expect team.release(4).status() == 201
    expect team.designer.delete("{team.path}/draft/layouts/xbox?based_on=3").status() == 200
    expect team.release(5).json_at("platforms") == `["ps5"]`
    expect fetch(team, "editions/xbox").0 == 4
    expect team.support.get("{team.path}/releases/5/editions/xbox").status() == 404

    first = team.support.get("{team.path}/releases?limit=1")
    second = team.support.get("{team.path}/releases?limit=1&from={first.text_at("next")}")
    expect first.text_at("releases.0.label") == "Patch 5"
      and second.int_at("releases.0.revision") == 4
  })
}

test "an edit that races a release is never in it, and a fetch sees one whole edition"
    with scenarios {
  with_server(() => {
    team = ready_team("kurier")
    expect team.release(4).status() == 201
    expect team.save_layout(2, "ps5", fire_on("Cross")).status() == 200

    (released, edited, seen) = simulate(
      only: [],
      () => tasks.all(
        () => team.release(5).status(),
        () => team.save_layout(5, "ps5", fire_on("L1")).status(),
        () => fetch(team, "editions/ps5"),
      ),
    )

    earlier = (4, "R2", "Press R2 to shoot")
    later = (5, "Cross", "Hold Cross to shoot")
    expect edited == 200 and released is 201 | 409
    expect seen == earlier or (released == 201 and seen == later)
    expect fetch(team, "editions/ps5") == if released == 201 { later } else { earlier }
  })
}

test "a release that names a revision as it's being saved never holds the one before"
    with scenarios {
  with_server(() => {
    team = ready_team("kurier")
    (released, _) = simulate(
      only: [],
      () => tasks.all(
        () => team.release(5).status(),
        () => team.save_layout(2, "ps5", fire_on("Cross")),
      ),
    )

    expect team.release(5).status() == if released == 201 { 409 } else { 201 }
    expect fetch(team, "editions/ps5") == (5, "Cross", "Hold Cross to shoot")
  })
}

test "of two releases at once, one is made" with scenarios {
  with_server(() => {
    team = ready_team("kurier")
    statuses = simulate(only: [], () => tasks.map_index(2, _ => team.release(4).status()))
    expect statuses.sorted() == [201, 409]
  })
}

test "whatever fails, a release is live on every platform or none, and a retry makes it once"
    with scenarios {
  set_time_limit(5m)
  with_server(() => {
    team = ready_team("kurier")
    expect team.release(4).status() == 201
    expect team.save_layout(2, "ps5", fire_on("Cross")).status() == 200

    retrying = Team { ..team, producer: team.producer.with_header("idempotency-key", "k") }
    reply = simulate(() => retrying.release(5))
    live = fetch(team, "editions/ps5")
    expect live == (4, "R2", "Press R2 to shoot") or live == (5, "Cross", "Hold Cross to shoot")
    expect fetch(team, "editions/xbox").0 == live.0
    if reply.end is :status(201) { expect live.0 == 5 }

    // A repeat gets the same answer, even once the draft has moved on.
    expect retrying.release(5).status() == 201
    expect team.save_layout(5, "ps5", fire_on("L1")).status() == 200
    expect retrying.release(5).status() == 201
    expect team.support.get("{team.path}/releases").int_at("releases.size") == 2
  })
}
