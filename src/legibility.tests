// Buttons that a player couldn't see, and controls that they couldn't tell apart.
import json
import unicode
import server/scenarios
import ./checks { all_problems }
import ./controls { Button }
import ./drafts { Draft, Platform }
import ./layouts { Buttons, Layout }
import ./names { Name }
import ./previews { preview_of }
import ./prompts { Script, Wording }
import ./samples { bilingual_draft, bilingual_shooting_draft, is_released }
import ./studio { ready_team, with_server }

// Ways of typing a name that leave it the same to a player.
type Disguise =
  | plain
  | capitals
  | loose_accents
  | no_break_space
  | double_space
  | soft_hyphen
  | as_emoji
  | byte_order_mark
  | zero_width_space

fn Disguise.applied_to(self, name: Str) -> Text {
  match self {
    :plain => name
    :capitals => unicode.upper(name)
    :loose_accents => unicode.nfd(name)
    :no_break_space => name.replace(" ", "\u{a0}")
    :double_space => name.replace(" ", "  ")
    :soft_hyphen => unicode.nfd(name).replace("z", "z\u{ad}")
    :as_emoji => "{name}\u{fe0f}"
    :byte_order_mark => "\u{feff}{name}"
    :zero_width_space => "{name} \u{200b}"
  }
}

// "Press" with "Left Stick" reads the same as "Press Left" with "Stick".
table VerbName | seen: Str {
  press        | "Press"
  press_left   | "Press Left"
  hold         | "Przytrzymaj"
}

table ButtonName | seen: Str {
  stick          | "Stick"
  left_stick     | "Left Stick"
  cross          | "Krzyżyk"
  cross_sign     | "✖"
}

// Whether a layout and a script with these names can both be saved, and then released.
fn accepts(verbs: [Text], buttons: List<Button>) -> Bool {
  typed = json.object().put("tap", verbs[0]).put("hold", verbs[1]).finish()
  wording = json.try_decode<Wording>(typed) else return false
  layout = Layout { buttons: Buttons.of(buttons) else return false, bindings: [] }
  platforms: List<Platform> = [Platform { name: "ps5", layout }]
  is_released(Draft { situations: [], platforms, script: Script { wording } })
}

test "a draft is released just when a player can tell every tap and hold apart" (
  verbs: [(VerbName, Disguise); 2],
  buttons: [(ButtonName, Disguise); 2],
) {
  seen = verbs.flat_map(((verb, _)) => buttons.map(((button, _)) => "{verb.seen} {button.seen}"))
  typed_verbs = verbs.map(((verb, disguise)) => disguise.applied_to(verb.seen))
  typed_buttons = buttons.map(((button, disguise)) => Button(disguise.applied_to(button.seen)))
  expect accepts(typed_verbs, typed_buttons) == (Set.of(seen).size == 4)
}

test "verbs that only read the same once they're filled in are saved, as a look-alike"
    with scenarios {
  draft = bilingual_shooting_draft()
  with_server(() => {
    team = ready_team("kurier", draft)
    expect team.save_script(3, draft.script, `{"tap":"Use","hold":"Use {button}"}`).status() == 200
    look_alike = `[{"kind":"look_alike","platform":"ps5",`
      + `"first":{"button":"Cross","press":"tap","modifiers":[]},`
      + `"second":{"button":"Cross","press":"hold","modifiers":[]}}]`
    expect team.problems() == look_alike
    expect team.preview("ps5?language=pl").json_at("problems") == look_alike

    unworded = json.object().put("based_on", 5).put("prompts", draft.script.prompts)
    expect team.writer.put("{team.path}/draft/script", unworded.finish()).status() == 200
    expect team.problems() == "[]"
    expect team.preview("ps5").text_at("prompts.1.text") == "Hold L1 + Press Cross to shoot."
  })
}

table Spelling   | typed: Button               | is_blank: Bool {
  word           | "Trójkąt"                   | false
  sign           | "+"                         | false
  broken_word    | "Trój\u{200b}kąt"           | false
  wrapped_sign   | "\u{feff}✖\u{fe0f}"         | false
  filler         | "\u{3164}"                  | true
  soft_hyphen    | "\u{ad}"                    | true
  tag            | "\u{e0041}"                 | true
  wrapped_spaces | "\u{200b} \u{3000}\u{2060}" | true
}

test "a draft is released just when every button can be seen, in every language" {
  (own, translated) = (each(Spelling.all), each([none] + Spelling.all.map(name => some(name))))
  var draft = bilingual_draft()
  (layout_at, named_on) = (each(0, 1), Name(each("ps5", "xbox")))
  draft.platforms[layout_at].layout.buttons.push(own.typed)
  if translated is some(name) {
    draft.translations[0].translation.button_names.get_or_insert(named_on, Map())[own.typed] =
      name.typed
  }

  platform = draft.platforms[layout_at].name
  blank = `{"kind":"blank_button","platform":"` + platform + `","button":` + json.quote(own.typed)
  var expected = List<Text>()
  if own.is_blank { expected.push(blank + `}`) }
  if named_on == platform and translated?.is_blank == true {
    expected.push(blank + `,"language":"pl"}`)
  }

  expect is_released(draft) == expected.is_empty()
  expect all_problems(draft).map(problem => json.encode(problem)) == expected
  expect preview_of(draft, draft.platforms[layout_at], "pl")?.problems == all_problems(draft)
  expect preview_of(draft, draft.platforms[1 - layout_at], "pl")?.problems == []
}
