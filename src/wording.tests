// Each of these scenes starts from the sample in English and Polish, at revision 5.
import json
import server/scenarios { Reply }
import ./samples { bilingual_draft, bind, polish }
import ./studio { ready_team, Team, with_server }

// These take a wording as JSON, so that it can lack a field or be invalid.
fn with_wording(wording: Str, take rest: json.Writer) -> Text {
  `{"wording":` + wording + "," + rest.finish().trim_prefix(`{`)
}

fn reword_script(team: Team, wording: Str) -> Reply {
  rest = json.object()
    .put("based_on", 4)
    .put("language", "en")
    .put("prompts", bilingual_draft().script.prompts)
  team.writer.put("{team.path}/draft/script", with_wording(wording, rest))
}

fn reword_polish(team: Team, wording: Str) -> Reply {
  rest = json.object()
    .put("based_on", 5)
    .put("prompts", polish().prompts)
    .put("button_names", polish().button_names)
  team.writer.put("{team.path}/draft/translations/pl", with_wording(wording, rest))
}

fn previewed(team: Team, query: Str) -> Text {
  team.writer.get("{team.path}/draft/previews/{query}").text_at("prompts.0.text")
}

fn problems(team: Team) -> Text {
  team.writer.get("{team.path}/draft/problems").json_at("problems")
}

test "each language joins a combination in its own way" with scenarios {
  with_server(() => {
    team = ready_team("kurier", bilingual_draft())
    var layout = copy bilingual_draft().platforms[0].layout
    layout.bindings[2] = bind("driving/aiming", "fire", "Cross", :tap, ["L1", "Circle"])
    expect team.save_layout(2, "ps5", layout).status() == 200
    expect reword_script(team, `{"tap":"Tap","hold":"Keep","join":", "}`).status() == 200
    if each(false, true) {
      expect reword_polish(team, `{"tap":"Naciśnij","hold":"Przytrzymaj"}`).status() == 200
    }

    expect problems(team) == "[]"
    expect previewed(team, "ps5") == "Keep R2 to keep up. Keep L1, Keep Circle, Tap Cross to shoot."
    expect previewed(team, "ps5?language=pl")
      == "Przytrzymaj L1 + Przytrzymaj Kółko + Naciśnij Krzyżyk, aby strzelić. "
        + "Przytrzymaj R2, aby nadążyć."

    draft = team.writer.get("{team.path}/draft")
    expect draft.text_at("script.wording.join") == ", "
    expect draft.text_at("translations.pl.wording.join") == " + "
  })
}

fn expect_refused(team: Team, wording: Str) {
  expect (wording, reword_script(team, wording).status()) == (wording, 400)
  expect (wording, reword_polish(team, wording).status()) == (wording, 400)
  expect team.writer.get("{team.path}/draft").int_at("revision") == 5
}

fn wording_of(tap: Str = "Tap", hold: Str = "Keep", join: Str = ", ") -> Text {
  json.object().put("tap", tap).put("hold", hold).put("join", join).finish()
}

test "a join is one line of 1 to 24 bytes, with no braces" with scenarios {
  with_server(() => {
    team = ready_team("kurier", bilingual_draft())
    longest = "ż".repeat(12)
    for join in ["{longest}x", "", "a\nb", " +\n", "\u{2028}", "\t", `{button}`, `{`, `}`] {
      expect_refused(team, wording_of(join: join))
    }

    expect_refused(team, `{"tap":"Tap","hold":"Keep","join":null}`)
    expect reword_script(team, wording_of(join: " ")).status() == 200
    expect reword_polish(team, wording_of(join: longest)).status() == 200
  })
}
