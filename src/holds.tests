import json
import server/scenarios
import ./samples { aiming, bind, scoped, scoped_draft }
import ./studio { ready_team, with_server }
import ./templates { Template }

table Named | text: Template {
  fire      | `{fire} to shoot.`
  aim       | `{aim} to keep aiming.`
}

fn expect_refused(action: Named, bindings: List<Binding>) {
  problem = json.object()
    .put("kind", "breaks_hold")
    .put("platform", "ps5")
    .put("prompt", "b")
    .put("action", action.name)
    .finish()
  with_server(() => {
    team = ready_team("kurier", scoped_draft(action.text, bindings))
    expect team.writer.get("{team.path}/draft/problems").json_at("problems") == "[{problem}]"
    reply = team.release(3)
    expect reply.status() == 409 and reply.text_at("error") == "has_problems"
  })
}

fn expect_released(action: Named, bindings: List<Binding>, words: Str) {
  with_server(() => {
    team = ready_team("kurier", scoped_draft(action.text, bindings))
    expect team.writer.get("{team.path}/draft/problems").json_at("problems") == "[]"
    expect team.release(3).status() == 201
    expect team.support.get("{team.path}/editions/ps5").text_at("prompts.1.text") == words
  })
}

const aim_on_l2 = bind("driving", "aim", "L2", :hold)
const aim_on_l1_and_l2 = bind("driving", "aim", "L2", :hold, ["L1"])

test "a second control for the held action doesn't hide the first" with scenarios {
  aims: List<Binding> = [aim_on_l2, bind(aiming, "aim", "Circle", each(:hold, :tap))]
  if each(true, false) {
    expect_refused(:fire, aims + [bind(aiming, "fire", "L2")])
  } else {
    expect_released(:fire, aims + [bind(aiming, "fire", "R2")], "Press R2 to shoot.")
  }
}

test "a hold that's bound further in than the held situation counts too" with scenarios {
  expect_refused(:fire, [
    aim_on_l2,
    bind(aiming, "aim", "Circle", each(:hold, :tap)),
    bind(aiming, "fire", "R1"),
    bind(scoped, "aim", "R1", :hold),
  ])
}

test "a prompt can't ask for a tap of a modifier that has to stay down" with scenarios {
  modifiers: List<Button> = each([], ["L2"])
  expect_refused(:aim, [aim_on_l1_and_l2, bind(scoped, "aim", "L1", :tap, modifiers)])
}

test "the held action may have another button, unless that would trigger another action"
    with scenarios {
  (outer, inner, words, rival) = each(
    (
      aim_on_l2,
      bind(scoped, "aim", "R1", :hold, ["L1"]),
      "Hold L1 + Hold R1 to keep aiming.",
      bind("driving", "bail_out", "L2", :hold, ["L1"]),
    ),
    (
      aim_on_l1_and_l2,
      bind(scoped, "aim", "R1"),
      "Press R1 to keep aiming.",
      bind("driving", "horn", "R1", :tap, ["L1"]),
    ),
  )

  if each(true, false) {
    expect_refused(:aim, [outer, inner, rival])
  } else {
    expect_released(:aim, [outer, inner], words)
  }
}

test "a hold of the held button may leave out a modifier" with scenarios {
  inner = bind(scoped, "aim", "L2", :hold)
  expect_released(:aim, [aim_on_l1_and_l2, inner], "Hold L2 to keep aiming.")
}

test "it may add one modifier" with scenarios {
  inner = bind(scoped, "aim", "L2", :hold, ["L1"])
  expect_released(:aim, [aim_on_l2, inner], "Hold L1 + Hold L2 to keep aiming.")
}

test "it can't add two, or swap one for another" with scenarios {
  bindings: List<Binding> = each(
    [aim_on_l2, bind(scoped, "aim", "L2", :hold, ["L1", "R1"])],
    [aim_on_l1_and_l2, bind(scoped, "aim", "L2", :hold, ["R1"])],
    [aim_on_l1_and_l2, bind(scoped, "aim", "L2", :hold, ["R1", "R2"])],
  )

  expect_refused(:aim, bindings)
}
