import ./samples { bind }

fn sample_bindings() -> List<Binding> {
  [
    bind("on_foot", "fire", "RT"),
    bind("driving", "brake", "LT", :hold),
    bind("driving", "brake", "B"),
    bind("driving", "fire", "X", :hold, ["LB", "RB"]),
    bind("driving/aiming", "fire", "A", :tap, ["LB"]),
    bind("driving/aiming", "zoom", "Y"),
  ]
}

fn shown(situation: SituationName, text: Template, wording: Wording = english()) -> Text {
  Prompt { id: "p", situation, text }.instruction(sample_bindings(), wording).text
}

test "an action gets the control that it has in the prompt's situation" {
  expect shown("on_foot", `{fire} to shoot`) == "Press RT to shoot"
  expect shown("driving", `{fire} to shoot`) == "Hold LB + Hold RB + Hold X to shoot"
}

test "a nested situation inherits controls, and prefers its own, and then the first" {
  expect shown("driving/aiming", `{brake}, then {fire}`) == "Hold LT, then Hold LB + Press A"
}

test "a control from an inner or another situation isn't offered" {
  expect shown("driving", `{zoom}`) fails Unbound { action: "zoom" }
  expect shown("on_foot", `{fire} {brake}`) fails Unbound { action: "brake" }
}

test "the writers choose the words for a tap and a hold" {
  polish = Wording { tap: "Naciśnij", hold: "Przytrzymaj" }
  expect shown("driving/aiming", `{fire}, aby strzelić`, polish)
    == "Przytrzymaj LB + Naciśnij A, aby strzelić"

  expect json.try_decode<Wording>(`{"tap":"Use","hold":"use"}`) is none
}

test "a verb that was stored with any braces can still be read, and names its button" {
  (tap, expected) =
    each((`Press {`, `Press { RT`), (`{fire}`, `{fire} RT`), (`{button} {button}`, `RT {button}`))

  stored = json.object().put("tap", tap).put("hold", "Hold").finish()
  expect shown("on_foot", `{fire}`, json.decode<Wording>(stored)) == expected
}

test "braces in a button's own name aren't filled in" {
  control = Control { button: `{fire}`, press: :tap, modifiers: [`{button}`] }
  expect Wording { tap: `<{button}>`, hold: `[{button}]` }.describe(control, Map())
    == `[{button}] + <{fire}>`
}

test "two combinations that read the same are look-alikes, but one that's bound twice isn't" {
  wording = Wording { tap: `{button}!`, hold: `{button}`, join: " " }
  buttons: layouts.Buttons = ["Left", "Left Stick", "Stick Up", "Up"]
  lean = bind("driving", "lean", "Up", :tap, ["Left Stick"])
  look = bind("driving", "look", "Stick Up", :tap, ["Left"])
  expect wording.find_look_alikes(Layout { buttons, bindings: [lean, look] }, Map())
    == (lean.control, look.control)
  expect wording.find_look_alikes(Layout { buttons, bindings: [lean, lean] }, Map()) is none
}

test "two prompts can't share an id" {
  prompt = Prompt { id: "p", situation: "driving", text: `{brake}` }
  expect Prompts.of([prompt]) is not none and Prompts.of([prompt, prompt]) is none
}
