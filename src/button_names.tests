import json
import server/scenarios { kill, start }
import ./samples { bilingual_shooting_draft, shooting_draft, shooting_in_polish }
import ./studio { expect_problems, ready_team, Team, with_server }

// Adds a button to the sample's layout, and makes `fire` a plain tap of it. Returns the status.
fn fire_with(team: Team, button: Str) -> Int {
  layout = shooting_draft().platforms[0].layout
  body = json.object()
    .put("based_on", 2)
    .put("buttons", layout.buttons.map(known => Text(known)) + [Text(button)])
    .put("bindings", layout.bindings)
    .finish()
    .replace(`"button":"Cross"`, `"button":` + json.quote(button))
    .replace(`"modifiers":["L1"]`, `"modifiers":[]`)
  team.designer.put("{team.path}/draft/layouts/ps5", body).status()
}

// `names` is the JSON of the PS5's names. Returns the status.
fn name_in_polish(team: Team, based_on: Int, names: Str) -> Int {
  by_platform = json.object().raw("ps5", names).finish()
  team.save_translation(based_on, "pl", shooting_in_polish(), button_names: by_platform).status()
}

test "the Switch's + button goes live under its own name, and a translated one" with scenarios {
  with_server(() => {
    team = ready_team("kurier", shooting_draft())
    expect fire_with(team, "+") == 200
    expect team.problems() == "[]" and team.release(4).status() == 201
    expect name_in_polish(team, 0, `{"+":"przycisk +"}`) == 200
    expect team.problems() == "[]" and team.release(5).status() == 201

    kill()
    start([])
    edition = "{team.path}/editions/ps5"
    expect team.support.get(edition).text_at("prompts.1.text") == "Press + to shoot."
    expect team.support.get("{edition}?language=pl").text_at("prompts.1.text")
      == "Naciśnij przycisk +, aby strzelić."
  })
}

test "a name may begin with +, but can't pass for a combination" with scenarios {
  (name, status) = each(("+Control Pad Up", 200), ("L1+Cross", 400), ("L1 + Cross", 400))
  with_server(() => {
    team = ready_team("kurier", shooting_draft())
    expect fire_with(team, name) == status
    expect name_in_polish(team, 0, json.object().put("Cross", name).finish()) == status
  })
}

test "the + button can't be named by hand" with scenarios {
  with_server(() => {
    var draft = shooting_draft()
    draft.script.prompts[1].text = `Press + or {fire}.`
    team = ready_team("kurier", draft)
    expect fire_with(team, "+") == 200
    expect team.problems() == `[{"kind":"named_by_hand","prompt":"b"}]`
  })
}

test "a translation can't leave a button with nothing to read" with scenarios {
  with_server(() => {
    team = ready_team("kurier", shooting_draft())
    expect name_in_polish(team, 0, `{"Cross":"\u3164","Gone":"\u200b"}`) == 200
    blank = `[{"kind":"blank_button","platform":"ps5","button":"Cross","language":"pl"}]`
    expect team.problems() == blank
    expect team.preview("ps5?language=pl").json_at("problems") == blank
    expect team.preview("ps5").json_at("problems") == "[]"
    refused = team.release(4)
    expect refused.status() == 409 and refused.text_at("error") == "has_problems"

    expect name_in_polish(team, 4, `{"Cross":"Krzy\u200bżyk","Gone":"\u200b"}`) == 200
    expect team.problems() == "[]" and team.release(5).status() == 201
  })
}

fn blank_on_ps5(button: Str) -> Text {
  json.object().put("kind", "blank_button").put("platform", "ps5").put("button", button).finish()
}

test "a layout's blank button is reported once, and is in each language's preview" with scenarios {
  with_server(() => {
    var draft = shooting_draft()
    draft.platforms[0].layout.buttons.push("\u{200b}")
    team = ready_team("kurier", draft)
    expect name_in_polish(team, 0, `{"Cross":"Krzy\u200bżyk"}`) == 200
    blank = blank_on_ps5("\u{200b}")
    expect team.problems() == "[{blank}]"
    for query in ["ps5", "ps5?language=pl"] {
      expect team.preview(query).json_at("problems") == "[{blank}]"
    }

    expect team.release(4).text_at("error") == "has_problems"
  })
}

test "a button's name of only white space isn't saved" with scenarios {
  with_server(() => {
    team = ready_team("kurier", bilingual_shooting_draft())
    layout = json.object()
      .put("based_on", 2)
      .raw("buttons", `["Cross","L1","L2","R2"," "]`)
      .put("bindings", shooting_draft().platforms[0].layout.bindings)
    expect team.designer.put("{team.path}/draft/layouts/ps5", layout.finish()).status() == 400
    expect name_in_polish(team, 4, `{"Cross":" "}`) == 400
    expect team.writer.get("{team.path}/draft").int_at("revision") == 4
  })
}

test "a layout's blank button is reported even if a translation names it" with scenarios {
  blank = "\u{3164}"
  var draft = bilingual_shooting_draft()
  draft.platforms[0].layout.buttons.push(blank)
  draft.translations[0].translation.button_names.get_or_insert("ps5", Map())[blank] = "Opcje"
  expect_problems(draft, [blank_on_ps5(blank)])
}
