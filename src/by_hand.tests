// Buttons that a writer names outside braces: the search itself, then drafts, and then the server.
import server/scenarios
import ./drafts { Draft, Platform }
import ./layouts { Binding, Layout }
import ./prompts { Prompt, Script, Verb }
import ./samples { bind, drive_by_draft, is_released }
import ./situations { Situation }
import ./studio { expect_problems, ready_team, with_server }

fn is_found(tap: Verb, words: Str) -> Bool {
  buttons = Set<Text>.of(["A", "Kreuz", "○", "ż".repeat(24)])
  names_a_button(words + `{fire}`, Wording { tap, hold: "Hold" }, buttons)
}

test "a verb is looked for in its own order, and as a whole" {
  expect is_found(`{button} drücken`, "Oder Kreuz drücken.")
  expect not is_found(`{button} drücken`, "Wir drücken Kreuz.")
  expect is_found(`Keep {button} down`, "Now keep A DOWN.")
  expect not is_found(`Keep {button} down`, each("Keep A Company safe.", "Take A down."))
  expect is_found(`Press [{button}]`, each("Press [A].", "Press [ A ]."))
}

test "a phrase is found inside a sentence that has no spaces" {
  words = each("Aを押す", "跳ぶにはAを押すだけ", "一度○を押す", "メニューAを押す", "今 A を押す。")
  expect is_found(`{button}を押す`, words)
  expect is_found(`{button} 누르기`, "점프는 A 누르기로")
  expect is_found(`按{button}键`, "请按A键跳跃")
  expect not is_found(`{button}を押す`, each("PDAを押す", "ドアを押す", "Aを探す"))
}

test "only a verb with a slot is looked for inside a sentence that has no spaces" {
  expect is_found("按", "按 A。") and not is_found("按", "请按 A键")
}

test "a button's name alone isn't a phrase, but the other verb still counts" {
  expect not is_found(`{button}`, "A guard is coming.")
  expect is_found(`{button}`, "Hold A.")
}

test "the longest name is found, however far it is from its verb" {
  (name, gap) = ("ż".repeat(24), " ".repeat(100))
  expect is_found("Press", "Press{gap}{name}") and is_found(`{button} ab`, "{name}{gap}ab")
}

// The five parts of a phrase that a writer might type. It names a button just if each part counts.
table Lead  | typed: Str  | counts: Bool {
  nothing   | ""          | true
  action    | `{press}`   | true
  quote     | "Teraz „"   | true
  same_verb | "Naciśnij " | true
  letter    | "ż"         | false
  digit     | "2"         | false
}

table TypedVerb   | typed: Str      | counts: Bool {
  tap             | "Naciśnij"      | true
  capitals        | "NACIŚNIJ"      | true
  hold            | "schließ fest"  | true
  longer_capitals | "SCHLIESS FEST" | true
  half            | "Schließ"       | false
  longer_word     | "Naciśnijcie"   | false
  english         | "Press"         | false
}

table Gap | typed: Str  | counts: Bool {
  space   | " "         | true
  several | "\u{a0}\n " | true
  nothing | ""          | false
  comma   | ", "        | false
  action  | ` {press} ` | false
}

table TypedButton     | typed: Str   | counts: Bool {
  ps5                 | "✕"          | true
  xbox                | "A"          | true
  two_words           | "Left Stick" | true
  longer_than_another | "L1"         | true
  plus                | "+"          | true
  half                | "Left"       | false
  other_case          | "a"          | false
}

table Tail | typed: Str | counts: Bool {
  nothing  | ""         | true
  action   | `{press}`  | true
  words    | "”, aby"   | true
  letter   | "ż"        | false
  digit    | "2"        | false
}

// A game in which every action is bound, so that only a prompt's own words can be at fault.
fn draft_saying(text: Template, wording: Wording) -> Draft {
  bindings: List<Binding> = [bind("car", "press", "L")]
  Draft {
    situations: [Situation { name: "car" }],
    platforms: [
      Platform { name: "ps5", layout: Layout { buttons: ["L", "L1", "✕"], bindings } },
      Platform {
        name: "xbox",
        layout: Layout { buttons: ["L", "A", "Left Stick", "+"], bindings },
      },
    ],
    script: Script {
      wording,
      prompts: [Prompt { id: "p", situation: "car", text, platforms: ["ps5"] }],
    },
  }
}

test "a prompt is released just when the writer's own words name no button" {
  (lead, verb, gap) = (each(Lead.all), each(TypedVerb.all), each(Gap.all))
  wording = Wording { tap: "Naciśnij", hold: "Schließ fest" }
  for button in TypedButton.all {
    for tail in Tail.all {
      phrase = "{lead.typed}{verb.typed}{gap.typed}{button.typed}{tail.typed}"
      is_named = lead.counts and verb.counts and gap.counts and button.counts and tail.counts
      for text in [phrase + `{press}`, `{press}` + phrase] {
        expect (text, is_released(draft_saying(text, wording))) == (text, not is_named)
      }
    }
  }
}

test "with the button before or inside its verb, a prompt is released just when it names none" {
  (lead, verb, gap) = (each(Lead.all), each(TypedVerb.all), each(Gap.all))
  opening = each("", "Już ")
  wording = Wording { tap: opening + `{button} Naciśnij`, hold: opening + `{button} Schließ fest` }
  for button in TypedButton.all {
    for tail in Tail.all {
      text = "{lead.typed}{opening}{button.typed}{gap.typed}{verb.typed}{tail.typed}" + `{press}`
      is_named = lead.counts and verb.counts and gap.counts and button.counts and tail.counts
      expect (text, is_released(draft_saying(text, wording))) == (text, not is_named)
    }
  }
}

fn with_horn(text: Template) -> Draft {
  var draft = drive_by_draft()
  draft.script.prompts.push(Prompt { id: "horn", situation: "driving", text, platforms: ["ps5"] })
  draft
}

const horn_is_named_by_hand = `{"kind":"named_by_hand","prompt":"horn"}`

test "a prompt isn't released if it names any platform's button by hand" with scenarios {
  text: Template =
    each(`{aim} to aim. Press Cross to honk.`, `{aim}, then press A.`, `Hold L1, {aim}, Hold R2`)
  expect_problems(with_horn(text), [horn_is_named_by_hand])
}

test "named_by_hand is in the preview even of a platform that the prompt isn't for" with scenarios {
  with_server(() => {
    team = ready_team("kurier", with_horn(`{aim} to aim. Press Cross to honk.`))
    expect team.preview("xbox").json_at("problems") == "[{horn_is_named_by_hand}]"
  })
}

test "a verb may come before words that aren't a button's name" with scenarios {
  text: Template = each(`Hold a moment, then {aim}.`, `{aim}. Press Crossbow parts together.`)
  expect_problems(with_horn(text), [])
}
