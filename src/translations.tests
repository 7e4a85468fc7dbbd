// Each of these scenes starts from the sample in English and Polish, at revision 5.
import tasks
import server/scenarios { kill, Reply, start, TestClient }
import ./controls { Control }
import ./drafts { Draft }
import ./samples { bilingual_draft, bind, polish }
import ./studio { expect_problems, ready_team, Team, with_server }

fn in_polish(kind: Str, prompt: Str = "drive_by") -> Text {
  json.object().put("kind", kind).put("language", "pl").put("prompt", prompt).finish()
}

fn with_polish(text: Template) -> Draft {
  var draft = bilingual_draft()
  draft.translations[0].translation.prompts[0].text = text
  draft
}

fn with_names(take draft: Draft, button_names: Str) -> Draft {
  draft.translations[0].translation.button_names = json.decode<NamesByPlatform>(button_names)
  draft
}

fn with_script_rewritten() -> Draft {
  var draft = bilingual_draft()
  draft.script.prompts[0].text = `{fire} to shoot.`
  draft.script.prompts.push(Prompt { id: "look", situation: "driving", text: `{aim} to aim.` })
  draft
}

test "a prompt that's changed or added has to be translated" with scenarios {
  expect_problems(with_script_rewritten(), [
    in_polish("stale_translation"),
    in_polish("missing_translation", "look"),
  ])
}

test "even a change of case makes a translation stale" with scenarios {
  var draft = bilingual_draft()
  draft.script.prompts[0].text = `{accelerate} to keep up. {fire} to SHOOT.`
  expect_problems(draft, [in_polish("stale_translation")])
}

test "a translation can't drop or add an action, which is reported before a button" with scenarios {
  text: Template =
    each(`{fire}, aby strzelić.`, `{aim}, {fire}, {accelerate}.`, `{fire}, naciśnij R2`)
  expect_problems(with_polish(text), [in_polish("different_actions")])
}

test "a translation may repeat actions, in any order" with scenarios {
  expect_problems(with_polish(`{fire}! {accelerate}! {fire}!`), [])
}

test "entries for prompts, platforms and buttons that the draft lacks have no effect"
    with scenarios {
  var draft = with_polish(`{fire}, {accelerate}, naciśnij Plus`)
  gone = TranslatedPrompt { id: "gone", source: `{jump}`, text: `{duck}, naciśnij A` }
  draft.translations[0].translation.prompts.push(gone)
  names = `{"wii":{"A":"Plus","B":"Plus"},"ps5":{"A":"Plus","Square":"R2"}}`
  expect_problems(with_names(draft, names), [])
}

test "a translation can't name any layout's button by hand, under either name" with scenarios {
  button = each("Kółko", "Circle", "B")
  expect_problems(with_polish("\{accelerate}. \{fire} albo naciśnij {button}."), [
    in_polish("named_by_hand"),
  ])
}

test "only a language's own verbs and names count" with scenarios {
  var draft = with_polish(`{accelerate}, {fire}. Press Circle.`)
  draft.script.prompts[0].text = `{accelerate}, {fire}. Press Kółko. Naciśnij Circle.`
  draft.translations[0].translation.prompts[0].source = draft.script.prompts[0].text
  expect_problems(draft, [])
}

test "buttons that read the same in Polish are reported under the layout's names" with scenarios {
  (names, second) = each(
    (`{"ps5":{"Cross":"Krzyżyk","Circle":"Krzyżyk"}}`, "Circle"),
    (`{"ps5":{"Cross":"Krzyżyk","Circle":"KRZYZ\u0307YK"}}`, "Circle"),
    (`{"ps5":{"Cross":"R2"}}`, "R2"),
  )

  problem = json.object()
    .put("kind", "look_alike")
    .put("language", "pl")
    .put("platform", "ps5")
    .put("first", Control { button: "Cross", press: :tap })
    .put("second", Control { button: second, press: :tap })
  expect_problems(with_names(bilingual_draft(), names), [problem.finish()])
}

test "a problem with a binding isn't repeated for each language" with scenarios {
  var draft = bilingual_draft()
  draft.platforms[0].layout.bindings[2] = bind("driving/aiming", "fire", "L2")
  problem = `{"kind":"breaks_hold","platform":"ps5","prompt":"drive_by","action":"fire"}`
  if each(true, false) { return expect_problems(draft, [problem]) }

  with_server(() => {
    expect ready_team("kurier", draft).preview("ps5?language=en").json_at("problems")
      == "[{problem}]"
  })
}

test "a translation can't be in the script's own language" with scenarios {
  var draft = bilingual_draft()
  draft.script.language = "pl"
  expect_problems(draft, [`{"kind":"duplicate_language","language":"pl"}`])
}

const english_on_ps5 = "Hold R2 to keep up. Hold L1 + Press Cross to shoot."

const polish_on_ps5 =
  "Przytrzymaj L1 + Naciśnij Krzyżyk, aby strzelić. Przytrzymaj R2, aby nadążyć."

const polish_on_xbox = "Przytrzymaj LB + Naciśnij A, aby strzelić. Przytrzymaj RT, aby nadążyć."

// A preview's or an edition's language, and its first prompt.
fn words_of(reply: Reply) -> (Text, Text) {
  (reply.text_at("language"), reply.text_at("prompts.0.text"))
}

// `route` is the path of the sample's previews or editions, up to the platform.
fn expect_both_languages(client: TestClient, route: Str) {
  ps5 = client.get("{route}/ps5?language=pl")
  expect words_of(ps5) == ("pl", polish_on_ps5)
  expect ps5.text_at("prompts.0.controls.0.action") == "fire"
  expect ps5.text_at("prompts.0.controls.0.control.button") == "Cross"
  expect ps5.text_at("prompts.0.controls.1.action") == "accelerate"
  expect words_of(client.get("{route}/xbox?language=pl")) == ("pl", polish_on_xbox)

  for query in ["", "?language=en"] {
    expect words_of(client.get("{route}/ps5{query}")) == ("en", english_on_ps5)
  }

  for query in ["ps5?language=PL", "ps5?language=", "wii?language=PL"] {
    expect client.get("{route}/{query}").status() == 400
  }
}

test "a preview is in any language that the draft has" with scenarios {
  with_server(() => {
    team = ready_team("kurier", bilingual_draft())
    expect_both_languages(team.writer, "{team.path}/draft/previews")
    expect team.preview("ps5?language=de").status() == 404
  })
}

test "a preview leaves out untranslated prompts, and other languages' problems" with scenarios {
  with_server(() => {
    draft = each(with_script_rewritten(), with_polish(`{fire}`))
    team = ready_team("kurier", draft)
    expect team.preview("ps5?language=pl").json_at("prompts") == "[]"

    english = team.preview("ps5?language=en")
    expect english.int_at("prompts.size") == draft.script.prompts.size
    expect english.json_at("problems") == "[]"
  })
}

test "a preview keeps a prompt that names a button, and has only its own platform's look-alike"
    with scenarios {
  with_server(() => {
    draft = with_polish(`{fire}! {accelerate}! {fire}! Naciśnij B!`)
    team = ready_team("kurier", with_names(draft, `{"ps5":{"Cross":"R2"},"xbox":{"LB":"Lewy"}}`))
    xbox = team.preview("xbox?language=pl")
    expect xbox.json_at("problems") == "[{in_polish("named_by_hand")}]"
    expect xbox.int_at("prompts.0.controls.size") == 3
    expect xbox.text_at("prompts.0.text").ends_with("Przytrzymaj Lewy + Naciśnij A! Naciśnij B!")
  })
}

test "a preview in the script's language has the script's own text" with scenarios {
  with_server(() => {
    var draft = bilingual_draft()
    draft.script.language = "pl"
    expect words_of(ready_team("kurier", draft).preview("ps5?language=pl"))
      == ("pl", english_on_ps5)
  })
}

test "one release has every language, which a key reads on its own platforms" with scenarios {
  with_server(() => {
    team = ready_team("kurier", bilingual_draft())
    expect team.release(5).json_at("languages") == `["en","pl"]`

    (retail, _) = team.new_build("retail", ["ps5"])
    expect retail.get("{team.path}/releases").json_at("releases.0.languages") == `["en","pl"]`
    for route in ["{team.path}/editions", "{team.path}/releases/5/editions"] {
      expect_both_languages(team.support, route)
      (english, translated) =
        (retail.get("{route}/ps5?language=de"), retail.get("{route}/ps5?language=pl"))
      expect words_of(english) == ("en", english_on_ps5)
      expect words_of(translated) == ("pl", polish_on_ps5)
      for field in ["situations", "buttons", "bindings"] {
        expect translated.json_at(field) == english.json_at(field)
      }

      hidden = retail.get("{route}/xbox?language=pl")
      expect hidden.status() == 404 and hidden.body == retail.get("{route}/wii?language=pl").body
    }
  })
}

test "a release lists the script's language, and then the others in byte order" with scenarios {
  with_server(() => {
    team = ready_team("kurier", bilingual_draft())
    for language in ["pt_pt", "pt-br", "de", "pt0", "pt"] {
      expect team.save_translation(0, language, polish()).status() == 200
    }

    expect team.release(10).json_at("languages") == `["en","de","pl","pt","pt-br","pt0","pt_pt"]`
  })
}

fn fire_with_circle(team: Team) {
  var layout = copy bilingual_draft().platforms[0].layout
  layout.bindings[2] = bind("driving/aiming", "fire", "Circle")
  expect team.save_layout(2, "ps5", layout).status() == 200
}

const english_with_circle = "Hold R2 to keep up. Press Circle to shoot."
const polish_with_circle = "Naciśnij Kółko, aby strzelić. Przytrzymaj R2, aby nadążyć."

test "a changed binding needs no translator, and a dropped language stays in its releases"
    with scenarios {
  with_server(() => {
    team = ready_team("kurier", bilingual_draft())
    live = "{team.path}/editions/ps5?language=pl"
    expect team.release(5).status() == 201

    fire_with_circle(team)
    expect words_of(team.support.get(live)) == ("pl", polish_on_ps5)
    expect team.release(6).status() == 201
    expect words_of(team.support.get(live)) == ("pl", polish_with_circle)

    expect team.remove_translation(5, "pl").status() == 200
    expect team.release(7).json_at("languages") == `["en"]`
    if each(false, true) {
      kill()
      start([])
    }

    newest = team.support.get(live)
    expect newest.int_at("revision") == 7 and newest.text_at("language") == "en"
    expect words_of(team.support.get("{team.path}/releases/5/editions/ps5?language=pl"))
      == ("pl", polish_on_ps5)
  })
}

fn live_text(team: Team, language: Str) -> Text {
  team.support.get("{team.path}/editions/ps5?language={language}").text_at("prompts.0.text")
}

test "whatever fails, a changed binding goes live in every language or in none" with scenarios {
  set_time_limit(5m)
  with_server(() => {
    team = ready_team("kurier", bilingual_draft())
    expect team.release(5).status() == 201
    fire_with_circle(team)

    reply = simulate(() => team.release(6))
    live = (live_text(team, "en"), live_text(team, "pl"))
    expect live == (english_with_circle, polish_with_circle)
      or (live == (english_on_ps5, polish_on_ps5) and reply.end is not :status(201))
  })
}

test "a release that names a translation's revision as it's being saved never has the one before"
    with scenarios {
  with_server(() => {
    team = ready_team("kurier", bilingual_draft())
    renamed = with_names(bilingual_draft(), `{"ps5":{"Cross":"Iks"}}`).translations[0].translation
    (released, _) = simulate(
      only: [],
      () => tasks.all(
        () => team.release(6).status(),
        () => team.save_translation(5, "pl", renamed),
      ),
    )

    expect team.release(6).status() == if released == 201 { 409 } else { 201 }
    expect live_text(team, "pl") == polish_on_ps5.replace("Krzyżyk", "Iks")
  })
}
