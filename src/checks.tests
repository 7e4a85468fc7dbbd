import ./samples { bind, ready_draft }

fn with_xbox_binding(binding: Binding) -> List<Problem> {
  var draft = ready_draft()
  draft.platforms[1].layout.bindings.push(binding)
  all_problems(draft)
}

fn with_prompt(prompt: Prompt) -> List<Problem> {
  var draft = ready_draft()
  draft.script.prompts.push(prompt)
  all_problems(draft)
}

test "each platform gets its own controls, and only its own prompts" {
  draft = ready_draft()
  expect all_problems(draft).is_empty()
  texts = draft.platforms.map(
    platform => check_platform(draft, platform).prompts.map(prompt => prompt.text)
  )
  expect texts[0] == ["Press R2 to shoot", "Press Touchpad for the map"]
  expect texts[1] == ["Hold LB + Hold A to shoot"]
}

test "a clash is reported with its platform" {
  expect with_xbox_binding(bind("phone", "answer", "LB")) is [:clash(clash)]
    and (clash.platform, clash.first.action, clash.second.action) == ("xbox", "fire", "answer")
}

test "a binding can't use another controller's button" {
  binding = each(bind("phone", "map", "Touchpad"), bind("phone", "map", "RT", :tap, ["L1"]))
  expect with_xbox_binding(binding) == [:unknown_button(BadBinding { platform: "xbox", binding })]
}

test "a binding's situation has to exist" {
  binding = bind("flying", "climb", "RT")
  expect with_xbox_binding(binding)
    == [:binding_in_unknown_situation(BadBinding { platform: "xbox", binding })]
}

test "a prompt that works on only some platforms is reported for the others" {
  expect with_prompt(Prompt { id: "p", situation: "driving", text: `{fire}` })
    == [:unbound_action(BadMention { platform: "ps5", prompt: "p", action: "fire" })]
}

test "a prompt's situation and platforms have to exist" {
  expect with_prompt(Prompt { id: "p", situation: "driving/aiming/zoomed", text: `{fire}` })
    == [:prompt_in_unknown_situation(BadPlace { prompt: "p", situation: "driving/aiming/zoomed" })]

  expect with_prompt(Prompt { id: "p", situation: "phone", text: `{map}`, platforms: ["ps6"] })
    == [:prompt_for_unknown_platform(BadTarget { prompt: "p", platform: "ps6" })]
}
