import json
import server/scenarios
import ./drafts { Draft }
import ./samples { aiming, bind, scoped, scoped_draft }
import ./studio { expect_problems, expect_released }

fn told_to_shoot(bindings: List<Binding>) -> Draft { scoped_draft(`{fire} to shoot.`, bindings) }

fn told_to_aim(bindings: List<Binding>) -> Draft { scoped_draft(`{aim} to keep aiming.`, bindings) }

fn breaks_hold(action: Str, prompt: Str = "b") -> Text {
  json.object()
    .put("kind", "breaks_hold")
    .put("platform", "ps5")
    .put("prompt", prompt)
    .put("action", action)
    .finish()
}

const aim_on_l2 = bind("driving", "aim", "L2", :hold)
const aim_on_l1_and_l2 = bind("driving", "aim", "L2", :hold, ["L1"])

test "a second control for the held action doesn't hide the first" with scenarios {
  aims: List<Binding> = [aim_on_l2, bind(aiming, "aim", "Circle", each(:hold, :tap))]
  if each(true, false) {
    expect_problems(told_to_shoot(aims + [bind(aiming, "fire", "L2")]), [breaks_hold("fire")])
  } else {
    expect_released(told_to_shoot(aims + [bind(aiming, "fire", "R2")]), "Press R2 to shoot.")
  }
}

test "a prompt can't end a hold that's bound further in than the held situation" with scenarios {
  draft = told_to_shoot([
    aim_on_l2,
    bind(aiming, "aim", "Circle", each(:hold, :tap)),
    bind(aiming, "fire", "R1"),
    bind(scoped, "aim", "R1", :hold),
  ])

  expect_problems(draft, [breaks_hold("fire")])
}

test "a prompt can't ask for a tap of a modifier that has to stay down" with scenarios {
  modifiers: List<Button> = each([], ["L2"])
  expect_problems(told_to_aim([aim_on_l1_and_l2, bind(scoped, "aim", "L1", :tap, modifiers)]), [
    breaks_hold("aim"),
  ])
}

test "the held action may have another button, unless that would trigger another action"
    with scenarios {
  (outer, inner, words, rival) = each(
    (
      aim_on_l2,
      bind(scoped, "aim", "R1", :hold, ["L1"]),
      "Hold L1 + Hold R1 to keep aiming.",
      bind("driving", "bail_out", "L2", :hold, ["L1"]),
    ),
    (
      aim_on_l1_and_l2,
      bind(scoped, "aim", "R1"),
      "Press R1 to keep aiming.",
      bind("driving", "horn", "R1", :tap, ["L1"]),
    ),
  )

  if each(true, false) {
    expect_problems(told_to_aim([outer, inner, rival]), [breaks_hold("aim")])
  } else {
    expect_released(told_to_aim([outer, inner]), words)
  }
}

test "a hold of the held button may leave out a modifier" with scenarios {
  inner = bind(scoped, "aim", "L2", :hold)
  expect_released(told_to_aim([aim_on_l1_and_l2, inner]), "Hold L2 to keep aiming.")
}

test "a hold of the held button may add one modifier" with scenarios {
  inner = bind(scoped, "aim", "L2", :hold, ["L1"])
  expect_released(told_to_aim([aim_on_l2, inner]), "Hold L1 + Hold L2 to keep aiming.")
}

test "a hold of the held button can't add two modifiers, or swap one for another" with scenarios {
  bindings: List<Binding> = each(
    [aim_on_l2, bind(scoped, "aim", "L2", :hold, ["L1", "R1"])],
    [aim_on_l1_and_l2, bind(scoped, "aim", "L2", :hold, ["R1"])],
    [aim_on_l1_and_l2, bind(scoped, "aim", "L2", :hold, ["R1", "R2"])],
  )

  expect_problems(told_to_aim(bindings), [breaks_hold("aim")])
}
