import ./samples { city }

fn can_overlap(a: Str, b: Str) -> Bool {
  are_compatible(choices_for(city, a), choices_for(city, b))
}

test "situations overlap unless a group keeps them apart" {
  expect can_overlap("driving", each("driving", "driving/aiming", "phone"))
  expect can_overlap("driving/aiming", each("driving", "driving/boosting", "phone"))
  expect not can_overlap("driving/aiming", "driving/cruising")
  expect not can_overlap("on_foot", each("driving", "driving/aiming", "driving/boosting"))
}

test "nesting goes by whole names" {
  expect is_within("driving/aiming/zoomed", each("driving", "driving/aiming"))
  expect not is_within("driving_boat", "driving") and not is_within("driving", "driving/aiming")
}

test "a name is a path of up to six names" {
  expect is_path("a/b/c/d/e/f")
  expect not is_path(each("", "/a", "a/", "a//b", "A", "a/b/c/d/e/f/g"))
}

test "a list that makes no sense is refused" {
  expect Situations.of(city) is not none

  extra = each(
    Situation { name: "phone" },
    Situation { name: "flying/aiming" },
    Situation { name: "driving/aiming/zoomed", group: "mode" },
  )

  expect Situations.of(city + [extra]) is none
}
