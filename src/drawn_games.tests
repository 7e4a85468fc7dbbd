// The games that the playtests generate, every moment of play in one, and how a player reads its
// prompts.
import ./controls { Button, Control, Press }
import ./drafts { Draft, Platform }
import ./layouts { Binding, Layout }
import ./names { Name }
import ./prompts { Join, Prompt, Script, Verb, Wording }
import ./samples { Action, bind, said }
import ./situations { Situation, SituationName }

// Each parent comes before what's nested in it. "car_boat" only begins like "car".
pub table Place | path: SituationName | parent: Text? {
  car           | "car"               | none
  aim           | "car/aim"           | "car"
  zoom          | "car/aim/zoom"      | "car/aim"
  cruise        | "car/cruise"        | "car"
  boat          | "car_boat"          | none
}

pub table Key | shown: Button {
  cross       | "✕"
  stick       | "Left Stick"
  left        | "Left"
  trigger     | "R2"
}

// In Polish, the words for a hold begin with the word for a tap.
pub table Language | tap: Verb          | hold: Verb                 | join: Join {
  english          | "Press"            | "Hold"                     | " + "
  polish           | "Naciśnij"         | "Naciśnij i trzymaj"       | " + "
  german           | `{button} drücken` | `{button} gedrückt halten` | " und "
  japanese         | `{button}を押す`   | `{button}を長押し`         | "しながら"
  terse            | `{button}`         | `Keep {button} down`       | ", "
}

pub fn Language.wording(self) -> Wording { Wording { tap: @tap, hold: @hold, join: @join } }

pub type Group = mode | hands
pub type Pad = ps5 | xbox
pub type Actions = List<Action> where 1 <= it.size <= 8

pub data DrawnBinding {
  pad: Pad,
  place: Place,
  action: Action,
  key: Key,
  press: Press,
  held: [Key?; 2],
}

pub data DrawnPrompt { place: Place, actions: Actions, pads: [Pad?; 2] }
pub type DrawnBindings = List<DrawnBinding> where it.size <= 40
pub type DrawnPrompts = List<DrawnPrompt> where it.size <= 6

// Each place's group, and perhaps a place that the designers forgot or a button that the Xbox
// lacks.
pub data World { groups: [Group?; 5], forgotten: Place?, missing: Key?, language: Language }

// A place is left out if its parent is, and loses a group that it would be nested in.
fn World.situations(self) -> List<Situation> {
  var declared = List<Situation>()
  for place in Place.all {
    is_orphan = place.parent is some(parent) and not declared.any(known => known.name == parent)
    if place == @forgotten or is_orphan { continue }

    around = declared.filter(outer => place.path.starts_with("{outer.name}/"))
    var situation = Situation { name: place.path }
    if @groups[Int(place)] is some(group) and not around.any(outer => outer.group == group.name) {
      situation.group = group.name
    }

    declared.push(situation)
  }

  declared
}

// Every set of situations that has each one's parent, and no two of a group.
pub fn World.moments(self) -> List<List<Text>> {
  var sets: List<List<Situation>> = [[]]
  for next in @situations() {
    parent = Place.all.first_where(place => place.path == next.name)?.parent
    allowed = sets.filter(active => {
      (parent is none or active.any(outer => outer.name == parent))
        and (next.group is none or active.all(other => other.group != next.group))
    })

    sets += allowed.map(active => active + [next])
  }

  sets.map(active => active.map(situation => copy situation.name))
}

pub fn World.buttons(self, pad: Pad) -> List<Button> {
  Key.all.filter(key => pad is :ps5 or key != @missing).map(key => copy key.shown)
}

pub fn DrawnBinding.binding(self) -> Binding {
  var modifiers = List<Button>()
  for held in @held {
    if held is some(key) and key != @key { modifiers.push_unique(key.shown) }
  }

  bind(@place.path, @action.name, @key.shown, @press, modifiers)
}

pub fn bindings_on(drawn: [DrawnBinding], pad: Pad) -> List<Binding> {
  drawn.filter(binding => binding.pad == pad).map(binding => binding.binding())
}

pub fn DrawnPrompt.is_on(self, pad: Pad) -> Bool {
  @pads.has(pad) or @pads.all(listed => listed is none)
}

pub fn DrawnPrompt.prompt(self, number: Int) -> Prompt {
  text = "Więc: " + @actions.map(action => "\{{action.name}}").join("; ") + "!"
  var platforms = List<Name>()
  for listed in @pads {
    if listed is some(pad) { platforms.push(pad.name) }
  }

  Prompt { id: "p{number}", situation: @place.path, text, platforms }
}

pub fn World.draft(self, bindings: [DrawnBinding], script: [DrawnPrompt]) -> Draft {
  Draft {
    situations: @situations(),
    platforms: Pad.all.map(pad => Platform {
      name: pad.name,
      layout: Layout { buttons: @buttons(pad), bindings: bindings_on(bindings, pad) },
    }),
    script: Script {
      wording: @language.wording(),
      prompts: List.filled_by(script.size, at => script[at].prompt(at)),
    },
  }
}

// Reads one step, such as "Hold R2", which has to mean just one thing on this controller.
fn World.read_step(self, step: Str, pad: Pad) -> (Press, Button) {
  var readings = List<(Press, Button)>()
  for button in @buttons(pad) {
    if step == said(@language.tap, button) { readings.push((:tap, button)) }
    if step == said(@language.hold, button) { readings.push((:hold, button)) }
  }

  [only] = readings else panic("a player can't tell what to do for {step}")
  only
}

// The controls that a player would perform, going by a prompt's text alone.
pub fn World.read(self, text: Str, pad: Pad) -> List<Control> {
  phrases = text.strip_prefix("Więc: ")?.strip_suffix("!") else panic("the writer's words are lost")
  phrases.split_text("; ").map(phrase => {
    var steps = phrase.split_text(@language.join).map(step => @read_step(step, pad))
    (press, button) = steps.pop() else panic("there's a step")
    expect steps.all(((held, _)) => held is :hold)
    Control { button, press, modifiers: steps.map(((_, modifier)) => modifier) }
  })
}
