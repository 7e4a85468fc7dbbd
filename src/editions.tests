import ./controls { Press }
import ./layouts { Bindings, Layout }
import ./prompts { Prompt, Script }
import ./samples {
  Action, bind, city, drive_by_draft, editions_of, fired, moments, Place, play, ready_draft,
  SmallBinding,
}

test "a draft with no problems has an edition for each platform" {
  expect build_editions(ready_draft()) is :ready([ps5, xbox])
    and (ps5.platform, ps5.prompts.size, xbox.platform, xbox.prompts.size) == ("ps5", 2, "xbox", 1)
}

test "a problem on one platform holds back them all" {
  var draft = ready_draft()
  draft.platforms[1].layout.bindings.push(bind("phone", "answer", "LB"))
  expect build_editions(draft) is :has_problems
}

test "a prompt for a platform that doesn't exist holds back every edition" {
  var draft = ready_draft()
  draft.script.prompts[1].platforms = ["ps6"]
  expect build_editions(draft) is :has_problems
}

// Releases README.md's example with these bindings added, and returns what fires for a player who
// is aiming with L2 and R2 held, and who then holds L1 and taps Cross.
fn drive_by(added: [Binding]) -> List<Text> {
  var draft = drive_by_draft()
  draft.platforms[0].layout.bindings.extend(added)
  :ready([ps5, _]) = build_editions(draft) else panic("the draft has no problems")

  inputs: List<(Button, Press)> = [("L2", :hold), ("R2", :hold), ("Cross", :tap)]
  inputs.flat_map(((button, press)) => {
    fired(ps5.bindings, ["driving", "driving/aiming"], button, press, ps5.buttons).keys()
  })
}

test "a player who follows README.md's example fires, and goes on aiming and accelerating" {
  expect drive_by([]) == ["aim", "accelerate", "fire"]
}

test "an action carries on if it's bound with the modifier as well" {
  expect drive_by([bind("driving/aiming", "accelerate", "R2", :hold, ["L1"])])
    == ["aim", "accelerate", "fire"]
}

// A text doesn't say whether it means "while" or "then".
test "a prompt is released even if its controls only work one after the other" {
  expect drive_by([bind("driving", "boost", "R2", :hold, ["L1"])]) == ["aim", "boost", "fire"]
}

// Reads an instruction's words as a player would.
fn input_for(text: Str) -> controls.Control {
  var steps = text.split_text(" + ").map(step => step.cut(' '))
  (action, button) = steps.pop() else panic("there's a step")
  controls.Control {
    button: button else panic("a step has a button"),
    press: if action == "Hold" { :hold } else { :tap },
    modifiers: steps.map(((_, modifier)) => copy (modifier else panic("a step has a button"))),
  }
}

test "a draft is released just when it plays well, and then its words do what they promise" (
  drawn: List<SmallBinding>,
  place: Place,
  action: Action,
) {
  bindings = Bindings.of(drawn.map(small => small.binding())) else return
  prompt = Prompt { id: "p", situation: city[place].name, text: "\{{action.name}}" }
  draft = Draft {
    situations: city,
    platforms: [Platform { name: "pad", layout: Layout { buttons: ["a", "b", "c"], bindings } }],
    script: Script { prompts: [prompt] },
  }

  on_screen = moments().filter(active => active.has(prompt.situation))
  can_obey = on_screen.all(active => {
    bindings.any(binding => active.has(binding.situation) and binding.action == action.name)
  })

  editions = editions_of(draft)
  expect (editions is not none) == (can_obey and layouts.find_clashes(city, bindings).is_empty())
  if editions is not some([edition]) { return }

  input = input_for(edition.prompts[0].text)
  for active in on_screen {
    expect play(edition.bindings, active, input).keys() == [action.name]
  }
}
