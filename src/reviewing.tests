import server/scenarios { Reply }
import ./layouts { Layout }
import ./prompts { Prompt }
import ./samples { aiming, bilingual_shooting_draft, bind }
import ./studio { ready_team, with_server }

test "a writer sees their prompts with each platform's controls" with scenarios {
  with_server(() => {
    team = ready_team("kurier")
    expect team.writer.get("{team.path}/draft/problems").body == `{"revision":4,"problems":[]}`
    expect team.preview("ps5").text_at("prompts.0.text") == "Press R2 to shoot"
    expect team.preview("xbox").text_at("prompts.0.text") == "Hold LB + Hold A to shoot"
    expect team.preview("switch").status() == 404
  })
}

test "removing a binding reports the prompt that needed it" with scenarios {
  with_server(() => {
    team = ready_team("kurier")
    expect team.save_layout(3, "xbox", Layout { buttons: ["A"], bindings: [] }).status() == 200

    problems = `[{"kind":"unbound_action","platform":"xbox","prompt":"shoot","action":"fire"}]`
    expect team.designer.get("{team.path}/draft/problems").json_at("problems") == problems
    preview = team.designer.get("{team.path}/draft/previews/xbox")
    expect preview.json_at("problems") == problems and preview.int_at("prompts.size") == 0
  })
}

data Reported is Json { kind: Text, language: Text? }

// Each problem's kind, followed by its language if it has one.
fn kinds_in(problems: Str) -> List<Text> {
  json.decode<List<Reported>>(problems).map(problem => {
    problem.language.map(language => "{problem.kind} {language}") else problem.kind
  })
}

fn prompt_ids_in(preview: Reply) -> List<Name> {
  json.decode<List<Instruction>>(preview.json_at("prompts")).map(prompt => prompt.id)
}

test "the script's problems come first, then a platform's, and then a translation's"
    with scenarios {
  var draft = bilingual_shooting_draft()
  edit layout = draft.platforms[0].layout
  layout.buttons.extend(["\u{3164}", "R2\u{200b}"])
  layout.bindings[1] = bind(aiming, "fire", "L2")
  layout.bindings.extend([bind("driving", "brake", "L2", :hold), bind("driving", "horn", "Square")])
  draft.script.prompts.push(Prompt {
    id: "c",
    situation: "driving",
    text: `Press R2, then {wave}.`,
  })

  with_server(() => {
    team = ready_team("kurier", draft)
    kinds = kinds_in(team.problems())
    expect kinds == [
      "named_by_hand",
      "unknown_button",
      "clash",
      "blank_button",
      "look_alike",
      "unbound_action",
      "breaks_hold",
      "missing_translation pl",
      "look_alike pl",
    ]

    (own, polish) = (team.preview("ps5"), team.preview("ps5?language=pl"))
    expect polish.json_at("problems") == team.problems()
    expect kinds_in(own.json_at("problems")) == kinds[..7]
    expect prompt_ids_in(own) == ["a", "b"] and prompt_ids_in(polish) == ["a", "b"]
  })
}

test "a missing translation is in its language's preview of every platform" with scenarios {
  var draft = bilingual_shooting_draft()
  draft.script.prompts.push(Prompt {
    id: "c",
    situation: "driving",
    text: `{aim} to look.`,
    platforms: ["xbox"],
  })

  with_server(() => {
    team = ready_team("kurier", draft)
    expect team.save_layout(0, "xbox", draft.platforms[0].layout).status() == 200

    polish = team.preview("ps5?language=pl")
    expect prompt_ids_in(polish) == ["a", "b"]
    expect polish.json_at("problems")
      == `[{"kind":"missing_translation","language":"pl","prompt":"c"}]`
    expect team.preview("ps5").json_at("problems") == "[]"
  })
}
