// Small games, and slow models of README.md's rules, for the tests of several modules.
import json
import ./checks { all_problems }
import ./controls { Button, Control, Press }
import ./drafts { Draft, Platform, TargetLanguage }
import ./editions { build_editions, Edition }
import ./layouts { Binding, Layout }
import ./names { Name }
import ./prompts { Prompt, Script }
import ./situations { Situation, SituationName }
import ./templates { Template }
import ./translations { TranslatedPrompt, Translation }

pub const city: List<Situation> = [
  Situation { name: "on_foot", group: "mode" },
  Situation { name: "driving", group: "mode" },
  Situation { name: "driving/aiming", group: "hands" },
  Situation { name: "driving/cruising", group: "hands" },
  Situation { name: "driving/boosting" },
  Situation { name: "phone" },
]

pub fn bind(
  situation: SituationName,
  action: Name,
  button: Button,
  press: Press = :tap,
  modifiers: List<Button> = [],
) -> Binding {
  Binding { situation, action, control: Control { button, press, modifiers } }
}

// A draft with no problems. Only the PS5 has a touchpad, and so a prompt about it.
pub fn ready_draft() -> Draft {
  ps5 = Layout {
    buttons: ["Cross", "L1", "R2", "Touchpad"],
    bindings: [bind("driving/aiming", "fire", "R2"), bind("phone", "map", "Touchpad")],
  }

  xbox = Layout {
    buttons: ["A", "LB", "RT"],
    bindings: [bind("driving", "fire", "A", :hold, ["LB"])],
  }

  prompts: List<Prompt> = [
    Prompt { id: "shoot", situation: "driving/aiming", text: `{fire} to shoot` },
    Prompt { id: "map", situation: "phone", text: `{map} for the map`, platforms: ["ps5"] },
  ]

  Draft {
    situations: city,
    platforms: [Platform { name: "ps5", layout: ps5 }, Platform { name: "xbox", layout: xbox }],
    script: Script { prompts },
  }
}

// README.md's example, in which the player holds L2 to aim. It has no problems either.
pub fn drive_by_draft() -> Draft {
  text: Template = `{accelerate} to keep up. {fire} to shoot.`
  Draft {
    situations: [
      Situation { name: "on_foot", group: "mode" },
      Situation { name: "driving", group: "mode" },
      Situation { name: "driving/aiming", held_by: "aim" },
    ],
    platforms: [
      drive_by_platform("ps5", ["Cross", "L1", "L2", "R2"]),
      drive_by_platform("xbox", ["A", "L1", "L2", "R2"]),
    ],
    script: Script { prompts: [Prompt { id: "drive_by", situation: "driving/aiming", text }] },
  }
}

// The first button fires. The last three are its modifier, and the buttons to aim and accelerate.
fn drive_by_platform(name: Name, buttons: List<Button>) -> Platform {
  [modifier, aim, accelerate] = buttons.last_items(3) else panic("there are at least four")
  bindings: List<Binding> = [
    bind("driving", "accelerate", accelerate, :hold),
    bind("driving", "aim", aim, :hold),
    bind("driving/aiming", "fire", buttons[0], :tap, [modifier]),
  ]

  Platform { name, layout: Layout { buttons, bindings } }
}

pub const polish_json = `{"wording":{"tap":"Naciśnij","hold":"Przytrzymaj"},`
  + `"prompts":[{"id":"drive_by","source":"{accelerate} to keep up. {fire} to shoot.",`
  + `"text":"{fire}, aby strzelić. {accelerate}, aby nadążyć."}],`
  + `"button_names":{"ps5":{"Cross":"Krzyżyk","Circle":"Kółko"}}}`

pub fn polish() -> Translation {
  json.try_decode<Translation>(polish_json) else panic("it's a translation")
}

// The drive-by in English and Polish, with no problems.
pub fn bilingual_draft() -> Draft {
  Draft {
    situations: [
      Situation { name: "driving" },
      Situation { name: "driving/aiming", held_by: "aim" },
    ],
    platforms: [
      drive_by_platform("ps5", ["Cross", "Circle", "L1", "L2", "R2"]),
      drive_by_platform("xbox", ["A", "B", "LB", "LT", "RT"]),
    ],
    script: Script { ..drive_by_draft().script, language: "en" },
    translations: [TargetLanguage { name: "pl", translation: polish() }],
  }
}

pub const aiming: SituationName = "driving/aiming"
pub const scoped: SituationName = "driving/aiming/scoped"

// A game on the PS5 alone, in which the player holds L2 to aim, and then L1 with a tap of Cross
// fires. It has no problems, and saving it takes a game to revision 3.
pub fn shooting_draft() -> Draft {
  layout = Layout {
    buttons: ["Cross", "L1", "L2", "R2"],
    bindings: [bind("driving", "aim", "L2", :hold), bind(aiming, "fire", "Cross", :tap, ["L1"])],
  }

  prompts: List<Prompt> = [
    Prompt { id: "a", situation: "driving", text: `{aim} to aim.` },
    Prompt { id: "b", situation: aiming, text: `{fire} to shoot.` },
  ]

  Draft {
    situations: [Situation { name: "driving" }, Situation { name: aiming, held_by: "aim" }],
    platforms: [Platform { name: "ps5", layout }],
    script: Script { prompts },
  }
}

pub fn shooting_in_polish() -> Translation {
  Translation {
    wording: polish().wording,
    prompts: [
      TranslatedPrompt { id: "a", source: `{aim} to aim.`, text: `{aim}, aby celować.` },
      TranslatedPrompt { id: "b", source: `{fire} to shoot.`, text: `{fire}, aby strzelić.` },
    ],
  }
}

// The shooting game with its translation, which takes a game to revision 4.
pub fn bilingual_shooting_draft() -> Draft {
  Draft {
    ..shooting_draft(),
    translations: [TargetLanguage { name: "pl", translation: shooting_in_polish() }],
  }
}

// The shooting game with these bindings and more buttons. Its prompt `b` has this text, and is in a
// situation that's nested in the held one.
pub fn scoped_draft(text: Template, bindings: List<Binding>) -> Draft {
  var draft = shooting_draft()
  draft.situations = draft.situations + [Situation { name: scoped }]
  draft.platforms[0].layout = Layout {
    buttons: ["Cross", "Circle", "L1", "L2", "R1", "R2"],
    bindings,
  }

  draft.script.prompts[1] = Prompt { id: "b", situation: scoped, text }
  draft
}

// Every moment of play in `city`, written out by hand.
pub fn moments() -> List<List<Text>> {
  without_phone: List<List<Text>> = [
    [],
    ["on_foot"],
    ["driving"],
    ["driving", "driving/aiming"],
    ["driving", "driving/cruising"],
    ["driving", "driving/boosting"],
    ["driving", "driving/boosting", "driving/aiming"],
    ["driving", "driving/boosting", "driving/cruising"],
  ]

  without_phone + without_phone.map(active => active + ["phone"])
}

// Generated bindings come from few choices, so that they often meet.
pub type Place = Int where 0 <= it < 6
pub type Action = jump | fire | honk
pub type Key = a | b | c
pub data SmallBinding { place: Place, action: Action, key: Key, press: Press, modifier: Key? }

pub fn SmallBinding.binding(self) -> Binding {
  var modifiers = List<Button>()
  if @modifier is some(key) and key != @key { modifiers.push(key.name) }
  bind(city[@place].name, @action.name, @key.name, @press, modifiers)
}

// The actions that a game runs for one tap or hold, by README.md's rule for reading a controller.
// `down` has the buttons that are down just then.
pub fn fired(
  bindings: [Binding],
  active: [Text],
  button: Str,
  press: Press,
  down: [Button],
) -> Set<Text> {
  live =
    bindings.filter(binding => active.has(binding.situation) and binding.control.button == button)
  in_use = Set.of(live.flat_map(binding => binding.control.modifiers))
  noticed = Set.of(down).intersection(in_use)

  var actions = Set<Text>()
  for Binding { action, control, .. } in live {
    if control.press == press and Set.of(control.modifiers) == noticed { actions.add(action) }
  }

  actions
}

// The actions that a game might run, for a player who performs `input` while `active` are active.
// On its way down, a modifier may be taken for any control that has it as the main button.
pub fn play(bindings: [Binding], active: [Text], input: Control) -> Set<Text> {
  var actions = fired(bindings, active, input.button, input.press, input.modifiers)
  for binding in bindings {
    if active.has(binding.situation) and input.modifiers.has(binding.control.button) {
      actions.add(binding.action)
    }
  }

  actions
}

// README.md's rule for a verb and its button.
pub fn said(verb: Str, name: Str) -> Text {
  if verb.contains(`{button}`) { verb.replace(`{button}`, name) } else { "{verb} {name}" }
}

// The editions of a small draft, or none if it has problems.
pub fn editions_of(draft: Draft) -> List<Edition>? {
  match build_editions(draft) {
    :ready(editions) => editions
    :has_problems => none
    :too_large => panic("no draft in these tests is too large")
  }
}

// Whether the draft can be released. Its report has to agree.
pub fn is_released(draft: Draft) -> Bool {
  is_built = editions_of(draft) is not none
  expect all_problems(draft).is_empty() == is_built
  is_built
}
