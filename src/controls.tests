fn tap(button: Button, modifiers: List<Button> = []) -> Control {
  Control { button, press: :tap, modifiers }
}

fn hold(button: Button) -> Control { Control { button, press: :hold } }

test "one button can carry a tap, a hold and combinations" {
  expect not collide(tap("A"), each(hold("A"), tap("B"), tap("A", ["LB"])))
  expect not collide(
    tap("A", ["LB"]),
    each(tap("A", ["RB"]), tap("A", ["LB", "RB"]), tap("B", ["LB"])),
  )
}

test "the same input collides, in whatever order its modifiers are written" {
  expect collide(hold("A"), hold("A"))
  expect collide(tap("A", ["LB", "RB"]), tap("A", ["RB", "LB"]))
}

test "a modifier collides with any use of it as the main button" {
  other = each(tap("LB"), hold("LB"), tap("LB", ["A"]), tap("LB", ["RB"]))
  expect collide(tap("A", ["LB"]), other) and collide(other, tap("A", ["LB"]))
}

test "a control that can't be performed or shown is refused" {
  expect json.try_decode<Control>(`{"button":"A","press":"tap","modifiers":["LB"]}`) is not none

  text = each(
    `{"button":"A","press":"tap","modifiers":["A"]}`,
    `{"button":"A","press":"tap","modifiers":["LB","LB"]}`,
    `{"button":"A","press":"tap","modifiers":["LB","RB","LT"]}`,
    `{"button":"LB+A","press":"tap"}`,
  )

  expect json.try_decode<Control>(text) is none
}

test "wherever a button is named, + may be its first or last character, and no other" {
  chars = List.filled_by(each(1..=4), _ => each('+', 'L', 'ż'))
  is_allowed = chars.size <= 2 or not chars[1..chars.size - 1].has('+')
  name = json.quote(Text.from_chars(chars))

  for control in [
    `{"button":NAME,"press":"tap"}`,
    `{"button":"A","press":"tap","modifiers":[NAME]}`,
  ] {
    expect (json.try_decode<Control>(control.replace("NAME", name)) is not none) == is_allowed
  }

  for names in [`{NAME:"A"}`, `{"A":NAME}`] {
    expect (json.try_decode<ButtonNames>(names.replace("NAME", name)) is not none) == is_allowed
  }
}
