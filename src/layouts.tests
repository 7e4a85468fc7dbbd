import ./samples { bind, city, moments, play, SmallBinding }

test "a nested situation can't reuse its parent's input" {
  accelerate = bind("driving", "accelerate", "RT", :hold)
  fire = bind("driving/aiming", "fire", "RT", :hold)
  expect find_clashes(city, [accelerate, fire]) == [Clash { first: accelerate, second: fire }]
}

test "situations that exclude each other can share an input" {
  bindings = [
    bind("on_foot", "jump", "A"),
    bind("driving/cruising", "honk", "A"),
    bind("driving/aiming", "fire", "A"),
  ]

  expect find_clashes(city, bindings).is_empty()
}

test "situations clash if nothing keeps them apart" {
  expect find_clashes(city, [bind("on_foot", "jump", "A"), bind("phone", "answer", "A")]).size == 1
}

test "one action on one input twice is no clash" {
  expect find_clashes(city, [bind("driving", "map", "A"), bind("phone", "map", "A")]).is_empty()
}

test "two spellings of one button are refused" {
  expect Buttons.of(["A", "B"]) is not none and Buttons.of(["A", "a"]) is none
}

test "a clash is reported just when some play triggers two actions" (drawn: List<SmallBinding>) {
  bindings = drawn.map(small => small.binding())
  triggers_two = moments().any(active => {
    bindings.any(
      tried => active.has(tried.situation) and play(bindings, active, tried.control).size > 1
    )
  })

  expect find_clashes(city, bindings).is_empty() == not triggers_two
}
