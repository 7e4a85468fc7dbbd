// Examples of the rule that a prompt mustn't end the hold that keeps its situation active.
// holds_playtest.tests tries the same rule on generated games.
import json
import server/scenarios
import ./checks { all_problems }
import ./drafts { Draft }
import ./problems { BadMention, Problem }
import ./samples { aiming, bilingual_shooting_draft, bind, drive_by_draft, scoped, scoped_draft }
import ./studio { expect_problems, expect_released }
import ./templates { Template }

fn breaks_hold(action: Str, prompt: Str = "b") -> Text {
  json.object()
    .put("kind", "breaks_hold")
    .put("platform", "ps5")
    .put("prompt", prompt)
    .put("action", action)
    .finish()
}

// README.md's example, in which these replace the PS5's bindings of the same actions.
fn with_ps5(changed: [Binding]) -> Draft {
  var draft = drive_by_draft()
  edit bindings = draft.platforms[0].layout.bindings
  bindings.retain(kept => changed.all(binding => binding.action != kept.action))
  bindings.extend(changed)
  draft
}

fn zoom_in(situation: Str) -> Binding { bind(situation, "zoom", "L2", :hold, ["L1"]) }

test "a prompt isn't released if its control ends the hold, or doesn't work during it"
    with scenarios {
  changed: List<Binding> = each(
    [zoom_in("driving/aiming")],
    [bind("driving/aiming", "fire", "L2")],
    [
      bind("driving", "aim", "L2", :hold, ["L1"]),
      bind("driving/aiming", "fire", "Cross"),
      bind("driving/aiming", "reload", "Cross", :tap, ["L1"]),
    ],
  )

  expect_problems(with_ps5(changed), [breaks_hold("fire", "drive_by")])
}

test "a modifier does no harm if nothing active combines it, or if aiming is a tap" with scenarios {
  changed: List<Binding> = each(
    [zoom_in("on_foot")],
    [bind("driving", "aim", "L2", :hold, ["L1"]), bind("driving/aiming", "fire", "Cross")],
    [zoom_in("driving/aiming"), bind("driving", "aim", "L2")],
  )

  expect_problems(with_ps5(changed), [])
}

test "a held action needs a control on each platform that has a prompt there" with scenarios {
  var draft = with_ps5([zoom_in("driving/aiming")])
  draft.platforms[0].layout.bindings.retain(binding => binding.action != "aim")
  if each(true, false) {
    expect_problems(draft, [
      `{"kind":"unbound_hold","platform":"ps5","situation":"driving/aiming"}`,
    ])
  } else {
    draft.script.prompts[0].platforms = ["xbox"]
    expect_problems(draft, [])
  }
}

// The problems of a PS5 prompt that's nested in the situation which a hold of L2 keeps active.
fn while_scoped(text: Template, added: [Binding]) -> List<Problem> {
  var draft = drive_by_draft()
  draft.situations = draft.situations + [Situation { name: scoped }]
  draft.platforms[0].layout.bindings.extend(added)
  draft.script.prompts = [Prompt { id: "p", situation: scoped, text, platforms: ["ps5"] }]
  all_problems(draft)
}

fn on_ps5(action: Str) -> BadMention { BadMention { platform: "ps5", prompt: "p", action } }

test "a nested prompt's first action that breaks a hold is reported, even after an unbound one" {
  added = [bind(scoped, "zoom", "L2"), bind(scoped, "mark", "L2", :tap, ["L1"])]
  expect while_scoped(`{aim} {wave} {accelerate} {mark} {zoom}`, added)
    == [:unbound_action(on_ps5("wave")), :breaks_hold(on_ps5("mark"))]
}

test "a prompt may give the held action another control, unless that would end the hold" {
  harmless = each(bind(scoped, "aim", "L2", :hold, ["L1"]), bind(scoped, "aim", "R2"))
  expect while_scoped(`{aim}`, [harmless]) == []
  expect while_scoped(`{aim}`, [bind(scoped, "aim", "L2")]) == [:breaks_hold(on_ps5("aim"))]
}

fn told_to_shoot(bindings: List<Binding>) -> Draft { scoped_draft(`{fire} to shoot.`, bindings) }

fn told_to_aim(bindings: List<Binding>) -> Draft { scoped_draft(`{aim} to keep aiming.`, bindings) }

const aim_on_l2 = bind("driving", "aim", "L2", :hold)
const aim_on_l1_and_l2 = bind("driving", "aim", "L2", :hold, ["L1"])

test "a second control for the held action doesn't hide the first" with scenarios {
  aims: List<Binding> = [aim_on_l2, bind(aiming, "aim", "Circle", each(:hold, :tap))]
  if each(true, false) {
    expect_problems(told_to_shoot(aims + [bind(aiming, "fire", "L2")]), [breaks_hold("fire")])
  } else {
    expect_released(told_to_shoot(aims + [bind(aiming, "fire", "R2")]), "Press R2 to shoot.")
  }
}

test "a prompt can't end a hold that's bound further in than the held situation" with scenarios {
  draft = told_to_shoot([
    aim_on_l2,
    bind(aiming, "aim", "Circle", each(:hold, :tap)),
    bind(aiming, "fire", "R1"),
    bind(scoped, "aim", "R1", :hold),
  ])

  expect_problems(draft, [breaks_hold("fire")])
}

test "a prompt can't ask for a tap of a modifier that has to stay down" with scenarios {
  modifiers: List<Button> = each([], ["L2"])
  expect_problems(told_to_aim([aim_on_l1_and_l2, bind(scoped, "aim", "L1", :tap, modifiers)]), [
    breaks_hold("aim"),
  ])
}

test "the held action may have another button, unless that would trigger another action"
    with scenarios {
  (outer, inner, words, rival) = each(
    (
      aim_on_l2,
      bind(scoped, "aim", "R1", :hold, ["L1"]),
      "Hold L1 + Hold R1 to keep aiming.",
      bind("driving", "bail_out", "L2", :hold, ["L1"]),
    ),
    (
      aim_on_l1_and_l2,
      bind(scoped, "aim", "R1"),
      "Press R1 to keep aiming.",
      bind("driving", "horn", "R1", :tap, ["L1"]),
    ),
  )

  if each(true, false) {
    expect_problems(told_to_aim([outer, inner, rival]), [breaks_hold("aim")])
  } else {
    expect_released(told_to_aim([outer, inner]), words)
  }
}

test "a hold of the held button may leave out a modifier" with scenarios {
  inner = bind(scoped, "aim", "L2", :hold)
  expect_released(told_to_aim([aim_on_l1_and_l2, inner]), "Hold L2 to keep aiming.")
}

test "a hold of the held button may add one modifier" with scenarios {
  inner = bind(scoped, "aim", "L2", :hold, ["L1"])
  expect_released(told_to_aim([aim_on_l2, inner]), "Hold L1 + Hold L2 to keep aiming.")
}

test "a hold of the held button can't add two modifiers, or swap one for another" with scenarios {
  bindings: List<Binding> = each(
    [aim_on_l2, bind(scoped, "aim", "L2", :hold, ["L1", "R1"])],
    [aim_on_l1_and_l2, bind(scoped, "aim", "L2", :hold, ["R1"])],
    [aim_on_l1_and_l2, bind(scoped, "aim", "L2", :hold, ["R1", "R2"])],
  )

  expect_problems(told_to_aim(bindings), [breaks_hold("aim")])
}

test "a binding in an undeclared situation breaks a hold, until a group keeps it apart"
    with scenarios {
  eject = bind("flying", "eject", "L2", :hold, ["L1"])
  var draft = bilingual_shooting_draft()
  draft.platforms[0].layout.bindings.push(eject)
  if each(true, false) {
    undeclared = json.object()
      .put("kind", "binding_in_unknown_situation")
      .put("platform", "ps5")
      .put("binding", eject)
    expect_problems(draft, [undeclared.finish(), breaks_hold("fire")])
  } else {
    draft.situations = [
      Situation { name: "driving", group: "mode" },
      Situation { name: aiming, held_by: "aim" },
      Situation { name: "flying", group: "mode" },
    ]

    expect_problems(draft, [])
  }
}
