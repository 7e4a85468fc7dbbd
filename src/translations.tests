// Each of these scenes starts from the sample in English and Polish, at revision 5.
import server/scenarios
import ./controls { Control }
import ./drafts { Draft }
import ./samples { bilingual_draft, bind }
import ./studio { ready_team, with_server }

// Saves the draft, and expects just these problems. It's only released if there are none.
fn expect_problems(draft: Draft, problems: [Text]) {
  with_server(() => {
    team = ready_team("kurier", draft)
    listed = "[{problems.join(",")}]"
    expect team.writer.get("{team.path}/draft/problems").json_at("problems") == listed

    reply = team.release(5)
    if problems.is_empty() {
      expect reply.status() == 201
    } else {
      expect reply.status() == 409 and reply.text_at("error") == "has_problems"
    }
  })
}

fn in_polish(kind: Str, prompt: Str = "drive_by") -> Text {
  json.object().put("kind", kind).put("language", "pl").put("prompt", prompt).finish()
}

fn with_polish(text: Template) -> Draft {
  var draft = bilingual_draft()
  draft.translations[0].translation.prompts[0].text = text
  draft
}

fn with_names(take draft: Draft, button_names: Str) -> Draft {
  draft.translations[0].translation.button_names = json.decode<NamesByPlatform>(button_names)
  draft
}

fn with_script_rewritten() -> Draft {
  var draft = bilingual_draft()
  draft.script.prompts[0].text = `{fire} to shoot.`
  draft.script.prompts.push(Prompt { id: "look", situation: "driving", text: `{aim} to aim.` })
  draft
}

test "a prompt that's changed or added has to be translated" with scenarios {
  expect_problems(with_script_rewritten(), [
    in_polish("stale_translation"),
    in_polish("missing_translation", "look"),
  ])
}

test "even a change of case makes a translation stale" with scenarios {
  var draft = bilingual_draft()
  draft.script.prompts[0].text = `{accelerate} to keep up. {fire} to SHOOT.`
  expect_problems(draft, [in_polish("stale_translation")])
}

test "a translation can't drop or add an action, which is reported before a button" with scenarios {
  text: Template =
    each(`{fire}, aby strzelić.`, `{aim}, {fire}, {accelerate}.`, `{fire}, naciśnij R2`)
  expect_problems(with_polish(text), [in_polish("different_actions")])
}

test "it may repeat actions, in any order" with scenarios {
  expect_problems(with_polish(`{fire}! {accelerate}! {fire}!`), [])
}

test "entries for prompts, platforms and buttons that the draft lacks have no effect"
    with scenarios {
  var draft = with_polish(`{fire}, {accelerate}, naciśnij Plus`)
  gone = TranslatedPrompt { id: "gone", source: `{jump}`, text: `{duck}, naciśnij A` }
  draft.translations[0].translation.prompts.push(gone)
  names = `{"wii":{"A":"Plus","B":"Plus"},"ps5":{"A":"Plus","Square":"R2"}}`
  expect_problems(with_names(draft, names), [])
}

test "a translation can't name any layout's button by hand, under either name" with scenarios {
  button = each("Kółko", "Circle", "B")
  expect_problems(with_polish("\{accelerate}. \{fire} albo naciśnij {button}."), [
    in_polish("named_by_hand"),
  ])
}

test "only a language's own verbs and names count" with scenarios {
  var draft = with_polish(`{accelerate}, {fire}. Press Circle.`)
  draft.script.prompts[0].text = `{accelerate}, {fire}. Press Kółko. Naciśnij Circle.`
  draft.translations[0].translation.prompts[0].source = draft.script.prompts[0].text
  expect_problems(draft, [])
}

test "buttons that read the same in Polish are reported under the layout's names" with scenarios {
  (names, second) = each(
    (`{"ps5":{"Cross":"Krzyżyk","Circle":"Krzyżyk"}}`, "Circle"),
    (`{"ps5":{"Cross":"Krzyżyk","Circle":"KRZYZ\u0307YK"}}`, "Circle"),
    (`{"ps5":{"Cross":"R2"}}`, "R2"),
  )

  problem = json.object()
    .put("kind", "look_alike")
    .put("language", "pl")
    .put("platform", "ps5")
    .put("first", Control { button: "Cross", press: :tap })
    .put("second", Control { button: second, press: :tap })
  expect_problems(with_names(bilingual_draft(), names), [problem.finish()])
}

test "a problem with a binding isn't repeated for each language" with scenarios {
  var draft = bilingual_draft()
  draft.platforms[0].layout.bindings[2] = bind("driving/aiming", "fire", "L2")
  expect_problems(draft, [
    `{"kind":"breaks_hold","platform":"ps5","prompt":"drive_by","action":"fire"}`,
  ])
}

test "a translation can't be in the script's own language" with scenarios {
  var draft = bilingual_draft()
  draft.script.language = "pl"
  expect_problems(draft, [`{"kind":"duplicate_language","language":"pl"}`])
}
