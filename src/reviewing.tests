import server/scenarios
import ./drafts { Draft }
import ./layouts { Binding, Layout }
import ./samples { bind, drive_by_draft }
import ./studio { expect_problems, ready_team, with_server }

test "a writer sees their prompts with each platform's controls" with scenarios {
  with_server(() => {
    team = ready_team("kurier")
    expect team.writer.get("{team.path}/draft/problems").body == `{"revision":4,"problems":[]}`
    expect team.preview("ps5").text_at("prompts.0.text") == "Press R2 to shoot"
    expect team.preview("xbox").text_at("prompts.0.text") == "Hold LB + Hold A to shoot"
    expect team.preview("switch").status() == 404
  })
}

test "removing a binding reports the prompt that needed it" with scenarios {
  with_server(() => {
    team = ready_team("kurier")
    expect team.save_layout(3, "xbox", Layout { buttons: ["A"], bindings: [] }).status() == 200

    problems = `[{"kind":"unbound_action","platform":"xbox","prompt":"shoot","action":"fire"}]`
    expect team.designer.get("{team.path}/draft/problems").json_at("problems") == problems
    preview = team.designer.get("{team.path}/draft/previews/xbox")
    expect preview.json_at("problems") == problems and preview.int_at("prompts.size") == 0
  })
}

// README.md's example, in which these replace the PS5's bindings of the same actions.
fn with_ps5(changed: [Binding]) -> Draft {
  var draft = drive_by_draft()
  edit bindings = draft.platforms[0].layout.bindings
  bindings.retain(kept => changed.all(binding => binding.action != kept.action))
  bindings.extend(changed)
  draft
}

const fire_breaks_hold =
  `{"kind":"breaks_hold","platform":"ps5","prompt":"drive_by","action":"fire"}`

fn zoom_in(situation: Str) -> Binding { bind(situation, "zoom", "L2", :hold, ["L1"]) }

test "a prompt isn't released if its control ends the hold, or doesn't work during it"
    with scenarios {
  changed: List<Binding> = each(
    [zoom_in("driving/aiming")],
    [bind("driving/aiming", "fire", "L2")],
    [
      bind("driving", "aim", "L2", :hold, ["L1"]),
      bind("driving/aiming", "fire", "Cross"),
      bind("driving/aiming", "reload", "Cross", :tap, ["L1"]),
    ],
  )

  expect_problems(with_ps5(changed), [fire_breaks_hold])
}

test "a modifier does no harm if nothing active combines it, or if aiming is a tap" with scenarios {
  changed: List<Binding> = each(
    [zoom_in("on_foot")],
    [bind("driving", "aim", "L2", :hold, ["L1"]), bind("driving/aiming", "fire", "Cross")],
    [zoom_in("driving/aiming"), bind("driving", "aim", "L2")],
  )

  expect_problems(with_ps5(changed), [])
}

test "a held action needs a control on each platform that has a prompt there" with scenarios {
  var draft = with_ps5([zoom_in("driving/aiming")])
  draft.platforms[0].layout.bindings.retain(binding => binding.action != "aim")
  if each(true, false) {
    expect_problems(draft, [
      `{"kind":"unbound_hold","platform":"ps5","situation":"driving/aiming"}`,
    ])
  } else {
    draft.script.prompts[0].platforms = ["xbox"]
    expect_problems(draft, [])
  }
}
