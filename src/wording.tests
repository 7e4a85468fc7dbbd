// Each of these scenes starts from the sample in English and Polish, at revision 5.
import json
import server/scenarios { kill, Reply, start }
import ./samples { bilingual_draft, bind, polish }
import ./studio { ready_team, Team, with_server }
import ./templates { Template }

fn reword_script(team: Team, wording: Str) -> Reply {
  team.save_script(4, bilingual_draft().script, wording)
}

fn reword_polish(team: Team, wording: Str) -> Reply {
  team.save_translation(5, "pl", polish(), wording)
}

test "each language joins a combination in its own way" with scenarios {
  with_server(() => {
    team = ready_team("kurier", bilingual_draft())
    var layout = copy bilingual_draft().platforms[0].layout
    layout.bindings[2] = bind("driving/aiming", "fire", "Cross", :tap, ["L1", "Circle"])
    expect team.save_layout(2, "ps5", layout).status() == 200
    expect reword_script(team, `{"tap":"Tap","hold":"Keep {button} down","join":", "}`).status()
      == 200
    if each(false, true) {
      expect reword_polish(team, `{"tap":"Naciśnij","hold":"Przytrzymaj"}`).status() == 200
    }

    expect team.problems() == "[]"
    expect team.preview("ps5").text_at("prompts.0.text")
      == "Keep R2 down to keep up. Keep L1 down, Keep Circle down, Tap Cross to shoot."
    expect team.preview("ps5?language=pl").text_at("prompts.0.text")
      == "Przytrzymaj L1 + Przytrzymaj Kółko + Naciśnij Krzyżyk, aby strzelić. "
        + "Przytrzymaj R2, aby nadążyć."

    draft = team.writer.get("{team.path}/draft")
    expect draft.text_at("script.wording.join") == ", "
    expect draft.text_at("translations.pl.wording.join") == " + "
  })
}

fn expect_refused(team: Team, wording: Str) {
  expect (wording, reword_script(team, wording).status()) == (wording, 400)
  expect (wording, reword_polish(team, wording).status()) == (wording, 400)
  expect team.writer.get("{team.path}/draft").int_at("revision") == 5
}

fn wording_of(tap: Str = "Tap", hold: Str = "Keep", join: Str = ", ") -> Text {
  json.object().put("tap", tap).put("hold", hold).put("join", join).finish()
}

test "a join is one line of 1 to 24 bytes, with no braces" with scenarios {
  with_server(() => {
    team = ready_team("kurier", bilingual_draft())
    longest = "ż".repeat(12)
    for join in ["{longest}x", "", "a\nb", " +\n", "\u{2028}", "\t", `{button}`, `{`, `}`] {
      expect_refused(team, wording_of(join: join))
    }

    expect_refused(team, `{"tap":"Tap","hold":"Keep","join":null}`)
    expect reword_script(team, wording_of(join: " ")).status() == 200
    expect reword_polish(team, wording_of(join: longest)).status() == 200
  })
}

test "a verb has at most 48 bytes, and no braces but one slot for its button" with scenarios {
  with_server(() => {
    team = ready_team("kurier", bilingual_draft())
    for verb in [
      `{button} {button}`,
      `{Button} drücken`,
      `{fire}`,
      `Press {`,
      `{button}}`,
      `{{button}button}`,
      `{button} `,
      `Нажмите и удерживайте {button}`,
    ] {
      expect_refused(team, wording_of(tap: verb))
      expect_refused(team, wording_of(hold: verb))
    }

    longest = wording_of("ż".repeat(24), "ż".repeat(20) + `{button}`)
    expect reword_script(team, longest).status() == 200
    expect reword_polish(team, longest).status() == 200
  })
}

fn add_language(team: Team, language: Str, wording: Str, text: Template, names: Str = `{}`) {
  var translation = polish()
  translation.prompts[0].text = text
  reply = team.save_translation(0, language, translation, wording, button_names: names)
  expect reply.status() == 200
}

test "German puts the button first, in previews and in editions" with scenarios {
  with_server(() => {
    team = ready_team("kurier", bilingual_draft())
    wording = `{"tap":"{button} drücken","hold":"{button} gedrückt halten","join":" und "}`
    text: Template = `Zum Schießen {fire}. Zum Beschleunigen {accelerate}.`
    add_language(team, "de", wording, text, `{"ps5":{"Cross":"Kreuz"}}`)
    expect team.problems() == "[]" and team.release(6).status() == 201

    for route in ["{team.path}/draft/previews", "{team.path}/editions"] {
      ps5 = team.writer.get("{route}/ps5?language=de")
      expect ps5.text_at("prompts.0.text")
        == "Zum Schießen L1 gedrückt halten und Kreuz drücken. "
          + "Zum Beschleunigen R2 gedrückt halten."
      expect ps5.json_at("prompts.0.controls.0.control")
        == `{"button":"Cross","press":"tap","modifiers":["L1"]}`
      expect team.writer.get("{route}/xbox?language=de").text_at("prompts.0.text")
        == "Zum Schießen LB gedrückt halten und A drücken. Zum Beschleunigen RT gedrückt halten."
    }
  })
}

test "a Japanese wording is filled in with no spaces" with scenarios {
  with_server(() => {
    team = ready_team("kurier", bilingual_draft())
    wording = `{"tap":"{button}を押す","hold":"{button}を長押し","join":"しながら"}`
    add_language(team, "ja", wording, `射撃：{fire}。加速：{accelerate}。`)
    expect team.preview("xbox?language=ja").text_at("prompts.0.text")
      == "射撃：LBを長押ししながらAを押す。加速：RTを長押し。"
  })
}

test "a verb may be just its button, or have no slot" with scenarios {
  with_server(() => {
    team = ready_team("kurier", bilingual_draft())
    wording = `{"tap":"{button}","hold":"Нажмите и удерживайте"}`
    add_language(team, "ru", wording, `Огонь: {fire}. Газ: {accelerate}.`)
    expect team.preview("xbox?language=ru").text_at("prompts.0.text")
      == "Огонь: Нажмите и удерживайте LB + A. Газ: Нажмите и удерживайте RT."
  })
}

test "a new wording changes no control, and no earlier release" with scenarios {
  with_server(() => {
    team = ready_team("kurier", bilingual_draft())
    expect team.release(5).status() == 201
    expect reword_script(team, `{"tap":"Press [{button}]","hold":"Hold [{button}]"}`).status()
      == 200
    expect team.release(6).status() == 201
    if each(false, true) {
      kill()
      start([])
    }

    live = team.support.get("{team.path}/editions/ps5")
    earlier = team.support.get("{team.path}/releases/5/editions/ps5")
    expect live.text_at("prompts.0.text")
      == "Hold [R2] to keep up. Hold [L1] + Press [Cross] to shoot."
    expect earlier.text_at("prompts.0.text")
      == "Hold R2 to keep up. Hold L1 + Press Cross to shoot."
    for field in ["bindings", "prompts.0.controls"] {
      expect live.json_at(field) == earlier.json_at(field)
    }
  })
}

test "a control that's typed out with its button first, as its wording has it, isn't released"
    with scenarios {
  with_server(() => {
    team = ready_team("kurier", bilingual_draft())
    wording = wording_of(`{button} drücken`, `{button} gedrückt halten`)
    text = `{fire}, {accelerate} oder ` + each("Kreuz drücken.", "LB gedrückt halten.")
    add_language(team, "de", wording, text, `{"ps5":{"Cross":"Kreuz"}}`)
    expect team.problems() == `[{"kind":"named_by_hand","language":"de","prompt":"drive_by"}]`
    expect team.release(6).text_at("error") == "has_problems"
  })
}

test "a join can't make a combination read as another control" with scenarios {
  with_server(() => {
    var draft = bilingual_draft()
    draft.platforms[1].layout.buttons.push("LB-A")
    team = ready_team("kurier", draft)
    (join, is_polish) = (each("-", "/"), each(false, true))
    wording = wording_of(`{button}`, "Hold", join)
    saved = if is_polish { reword_polish(team, wording) } else { reword_script(team, wording) }
    expect saved.status() == 200

    if join == "/" {
      expect team.release(6).status() == 201
    } else {
      language = if is_polish { `"language":"pl",` } else { "" }
      expect team.problems()
        == `[{"kind":"look_alike",`
          + language
          + `"platform":"xbox",`
          + `"first":{"button":"LB-A","press":"hold","modifiers":[]},`
          + `"second":{"button":"A","press":"tap","modifiers":["LB"]}}]`
      expect team.release(6).text_at("error") == "has_problems"
    }
  })
}
