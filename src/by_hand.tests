import ./prompts { Verb }

fn is_found(tap: Verb, words: Str) -> Bool {
  buttons = Set<Text>.of(["A", "Kreuz", "○", "ż".repeat(24)])
  names_a_button(words + `{fire}`, Wording { tap, hold: "Hold" }, buttons)
}

test "a verb is looked for in its own order, and as a whole" {
  expect is_found(`{button} drücken`, "Oder Kreuz drücken.")
  expect not is_found(`{button} drücken`, "Wir drücken Kreuz.")
  expect is_found(`Keep {button} down`, "Now keep A DOWN.")
  expect not is_found(`Keep {button} down`, each("Keep A Company safe.", "Take A down."))
  expect is_found(`Press [{button}]`, each("Press [A].", "Press [ A ]."))
}

test "a phrase is found inside a sentence that has no spaces" {
  words = each("Aを押す", "跳ぶにはAを押すだけ", "一度○を押す", "メニューAを押す", "今 A を押す。")
  expect is_found(`{button}を押す`, words)
  expect is_found(`{button} 누르기`, "점프는 A 누르기로")
  expect is_found(`按{button}键`, "请按A键跳跃")
  expect not is_found(`{button}を押す`, each("PDAを押す", "ドアを押す", "Aを探す"))
}

test "only a verb with a slot is looked for there" {
  expect is_found("按", "按 A。") and not is_found("按", "请按 A键")
}

test "a button's name alone isn't a phrase, but the other verb still counts" {
  expect not is_found(`{button}`, "A guard is coming.")
  expect is_found(`{button}`, "Hold A.")
}

test "the longest name is found, however far it is from its verb" {
  (name, gap) = ("ż".repeat(24), " ".repeat(100))
  expect is_found("Press", "Press{gap}{name}") and is_found(`{button} ab`, "{name}{gap}ab")
}
