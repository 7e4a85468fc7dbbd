import server/scenarios
import ./layouts { Layout }
import ./studio { ready_team, with_server }

test "a writer sees their prompts with each platform's controls" with scenarios {
  with_server(() => {
    team = ready_team("kurier")
    expect team.writer.get("{team.path}/draft/problems").body == `{"revision":4,"problems":[]}`
    expect team.preview("ps5").text_at("prompts.0.text") == "Press R2 to shoot"
    expect team.preview("xbox").text_at("prompts.0.text") == "Hold LB + Hold A to shoot"
    expect team.preview("switch").status() == 404
  })
}

test "removing a binding reports the prompt that needed it" with scenarios {
  with_server(() => {
    team = ready_team("kurier")
    expect team.save_layout(3, "xbox", Layout { buttons: ["A"], bindings: [] }).status() == 200

    problems = `[{"kind":"unbound_action","platform":"xbox","prompt":"shoot","action":"fire"}]`
    expect team.designer.get("{team.path}/draft/problems").json_at("problems") == problems
    preview = team.designer.get("{team.path}/draft/previews/xbox")
    expect preview.json_at("problems") == problems and preview.int_at("prompts.size") == 0
  })
}
