import ./layouts { Bindings, Layout }
import ./prompts { Prompt, Script }
import ./samples {
  bind, city, drive_by_draft, fired, moments, Place, play, ready_draft, SmallBinding, Verb,
}
import ./templates

test "a draft with no problems has an edition for each platform" {
  expect editions_of(ready_draft()) is some([ps5, xbox])
    and (ps5.platform, ps5.prompts.size, xbox.platform, xbox.prompts.size) == ("ps5", 2, "xbox", 1)
}

test "a problem on one platform holds back them all" {
  var draft = ready_draft()
  draft.platforms[1].layout.bindings.push(bind("phone", "answer", "LB"))
  expect editions_of(draft) is none
}

test "so does a prompt for a platform that doesn't exist" {
  var draft = ready_draft()
  draft.script.prompts[1].platforms = ["ps6"]
  expect editions_of(draft) is none
}

// The edition of README.md's example, with or without its last binding.
fn drive_by(binding_count: Size) -> Edition {
  bindings = [
    bind("driving", "accelerate", "R2", :hold),
    bind("driving/aiming", "fire", "Cross", :tap, ["L1"]),
    bind("driving/aiming", "accelerate", "R2", :hold, ["L1"]),
  ]

  layout = Layout { buttons: ["Cross", "L1", "R2"], bindings: copy bindings[..binding_count] }
  text: templates.Template = `{accelerate} to keep up. {fire} to shoot.`
  draft = Draft {
    situations: city,
    platforms: [Platform { name: "ps5", layout }],
    script: Script { prompts: [Prompt { id: "drive_by", situation: "driving/aiming", text }] },
  }

  (editions_of(draft) else panic("the example has no problems"))[0]
}

// What R2 and Cross each do, while the other one and L1 are down.
fn all_at_once(edition: Edition) -> List<Text> {
  inputs = [
    controls.Control { button: "R2", press: :hold, modifiers: ["L1", "Cross"] },
    controls.Control { button: "Cross", press: :tap, modifiers: ["L1", "R2"] },
  ]

  inputs.flat_map(input => {
    fired(
      edition.bindings,
      ["driving", "driving/aiming"],
      input.button,
      input.press,
      input.modifiers,
    ).keys()
  })
}

test "a player can do both things that README.md's example asks for at once" {
  edition = drive_by(3)
  expect edition.prompts[0].text == "Hold L1 + Hold R2 to keep up. Hold L1 + Press Cross to shoot."
  expect all_at_once(edition) == ["accelerate", "fire"]
}

// This is where the proof stops. NOTES.md asks the owner whether it should be a problem.
test "a prompt is released even if its controls only work one after the other" {
  edition = drive_by(2)
  expect edition.prompts[0].text == "Hold R2 to keep up. Hold L1 + Press Cross to shoot."
  expect all_at_once(edition) == ["fire"]
}

test "a player who follows README.md's example fires, and goes on aiming and accelerating" {
  some([ps5, _]) = editions_of(drive_by_draft()) else panic("the example has no problems")
  active: List<Text> = ["driving", "driving/aiming"]
  down: List<Button> = ["L2", "R2", "L1", "Cross"]
  expect fired(ps5.bindings, active, "Cross", :tap, down).keys() == ["fire"]
  expect fired(ps5.bindings, active, "L2", :hold, down).keys() == ["aim"]
  expect fired(ps5.bindings, active, "R2", :hold, down).keys() == ["accelerate"]
}

// Reads an instruction's words as a player would.
fn input_for(text: Str) -> controls.Control {
  var steps = text.split_text(" + ").map(step => step.cut(' '))
  (verb, button) = steps.pop() else panic("there's a step")
  controls.Control {
    button: button else panic("a step has a button"),
    press: if verb == "Hold" { :hold } else { :tap },
    modifiers: steps.map(((_, modifier)) => copy (modifier else panic("a step has a button"))),
  }
}

test "a draft is released just when it plays well, and then its words do what they promise" (
  drawn: List<SmallBinding>,
  place: Place,
  verb: Verb,
) {
  bindings = Bindings.of(drawn.map(small => small.binding())) else return
  prompt = Prompt { id: "p", situation: city[place].name, text: "\{{verb.name}}" }
  draft = Draft {
    situations: city,
    platforms: [Platform { name: "pad", layout: Layout { buttons: ["a", "b", "c"], bindings } }],
    script: Script { prompts: [prompt] },
  }

  on_screen = moments().filter(active => active.has(prompt.situation))
  can_obey = on_screen.all(active => {
    bindings.any(binding => active.has(binding.situation) and binding.action == verb.name)
  })

  editions = editions_of(draft)
  expect (editions is not none) == (can_obey and layouts.find_clashes(city, bindings).is_empty())
  if editions is not some([edition]) { return }

  input = input_for(edition.prompts[0].text)
  for active in on_screen {
    expect play(edition.bindings, active, input).keys() == [verb.name]
  }
}
