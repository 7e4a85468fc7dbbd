// Plays generated games the slow way, and compares that with what the service would release. The
// model knows only README.md: it lists every moment of play, and reads each prompt as a player
// does.
import json
import ./controls { Button, Control, Press }
import ./drafts { Draft, Platform }
import ./editions { Edition, editions_of }
import ./layouts { Binding, Layout }
import ./names { Name }
import ./prompts { Join, Prompt, Script, Verb, Wording }
import ./samples { Action, bind, fired, is_released, play, said }
import ./situations { Situation, SituationName }
import ./translations { TranslatedPrompt, Translation }

// Each parent comes before what's nested in it. "car_boat" only begins like "car".
table Place | path: SituationName | parent: Text? {
  car       | "car"               | none
  aim       | "car/aim"           | "car"
  zoom      | "car/aim/zoom"      | "car/aim"
  cruise    | "car/cruise"        | "car"
  boat      | "car_boat"          | none
}

table Key | shown: Button {
  cross   | "✕"
  stick   | "Left Stick"
  left    | "Left"
  trigger | "R2"
}

// In Polish, the words for a hold begin with the word for a tap.
table Language | tap: Verb          | hold: Verb                 | join: Join {
  english      | "Press"            | "Hold"                     | " + "
  polish       | "Naciśnij"         | "Naciśnij i trzymaj"       | " + "
  german       | `{button} drücken` | `{button} gedrückt halten` | " und "
  japanese     | `{button}を押す`   | `{button}を長押し`         | "しながら"
  terse        | `{button}`         | `Keep {button} down`       | ", "
}

fn Language.wording(self) -> Wording { Wording { tap: @tap, hold: @hold, join: @join } }

type Group = mode | hands
type Pad = ps5 | xbox
type Actions = List<Action> where 1 <= it.size <= 8

data DrawnBinding {
  pad: Pad,
  place: Place,
  action: Action,
  key: Key,
  press: Press,
  held: [Key?; 2],
}

data DrawnPrompt { place: Place, actions: Actions, pads: [Pad?; 2] }
type DrawnBindings = List<DrawnBinding> where it.size <= 40
type DrawnPrompts = List<DrawnPrompt> where it.size <= 6

// Each place's group, and perhaps a place that the designers forgot or a button that the Xbox
// lacks.
data World { groups: [Group?; 5], forgotten: Place?, missing: Key?, language: Language }

// A place is left out if its parent is, and loses a group that it would be nested in.
fn World.situations(self) -> List<Situation> {
  var declared = List<Situation>()
  for place in Place.all {
    is_orphan = place.parent is some(parent) and not declared.any(known => known.name == parent)
    if place == @forgotten or is_orphan { continue }

    around = declared.filter(outer => place.path.starts_with("{outer.name}/"))
    var situation = Situation { name: place.path }
    if @groups[Int(place)] is some(group) and not around.any(outer => outer.group == group.name) {
      situation.group = group.name
    }

    declared.push(situation)
  }

  declared
}

// Every set of situations that has each one's parent, and no two of a group.
fn World.moments(self) -> List<List<Text>> {
  var sets: List<List<Situation>> = [[]]
  for next in @situations() {
    parent = Place.all.first_where(place => place.path == next.name)?.parent
    allowed = sets.filter(active => {
      (parent is none or active.any(outer => outer.name == parent))
        and (next.group is none or active.all(other => other.group != next.group))
    })

    sets += allowed.map(active => active + [next])
  }

  sets.map(active => active.map(situation => copy situation.name))
}

fn World.buttons(self, pad: Pad) -> List<Button> {
  Key.all.filter(key => pad is :ps5 or key != @missing).map(key => copy key.shown)
}

fn DrawnBinding.binding(self) -> Binding {
  var modifiers = List<Button>()
  for held in @held {
    if held is some(key) and key != @key { modifiers.push_unique(key.shown) }
  }

  bind(@place.path, @action.name, @key.shown, @press, modifiers)
}

fn bindings_on(drawn: [DrawnBinding], pad: Pad) -> List<Binding> {
  drawn.filter(binding => binding.pad == pad).map(binding => binding.binding())
}

fn DrawnPrompt.is_on(self, pad: Pad) -> Bool {
  @pads.has(pad) or @pads.all(listed => listed is none)
}

fn DrawnPrompt.prompt(self, number: Int) -> Prompt {
  text = "Więc: " + @actions.map(action => "\{{action.name}}").join("; ") + "!"
  var platforms = List<Name>()
  for listed in @pads {
    if listed is some(pad) { platforms.push(pad.name) }
  }

  Prompt { id: "p{number}", situation: @place.path, text, platforms }
}

fn World.draft(self, bindings: [DrawnBinding], script: [DrawnPrompt]) -> Draft {
  Draft {
    situations: @situations(),
    platforms: Pad.all.map(pad => Platform {
      name: pad.name,
      layout: Layout { buttons: @buttons(pad), bindings: bindings_on(bindings, pad) },
    }),
    script: Script {
      wording: @language.wording(),
      prompts: List.filled_by(script.size, at => script[at].prompt(at)),
    },
  }
}

// Whether each binding can be reached and performed, and then always does just one thing.
fn World.plays_well(self, drawn: [DrawnBinding]) -> Bool {
  moments = @moments()
  Pad.all.all(pad => {
    (bindings, buttons) = (bindings_on(drawn, pad), @buttons(pad))
    bindings.all(tried => {
      live = moments.filter(active => active.has(tried.situation))
      not live.is_empty()
        and (tried.control.modifiers + [tried.control.button]).all(button => buttons.has(button))
        and live.all(active => play(bindings, active, tried.control).size == 1)
    })
  })
}

// Whether the prompt can appear, and each of its actions has a control whenever it does.
fn World.can_obey(self, prompt: DrawnPrompt, bindings: [DrawnBinding]) -> Bool {
  on_screen = @moments().filter(active => active.has(prompt.place.path))
  not on_screen.is_empty() and Pad.all.filter(pad => prompt.is_on(pad)).all(pad => {
    on_screen.all(active => prompt.actions.all(action => {
      bindings.any(
        bound => bound.pad == pad and bound.action == action and active.has(bound.place.path)
      )
    }))
  })
}

// Reads one step, such as "Hold R2", which has to mean just one thing on this controller.
fn World.read_step(self, step: Str, pad: Pad) -> (Press, Button) {
  var readings = List<(Press, Button)>()
  for button in @buttons(pad) {
    if step == said(@language.tap, button) { readings.push((:tap, button)) }
    if step == said(@language.hold, button) { readings.push((:hold, button)) }
  }

  [only] = readings else panic("a player can't tell what to do for {step}")
  only
}

// The controls that a player would perform, going by a prompt's text alone.
fn World.read(self, text: Str, pad: Pad) -> List<Control> {
  phrases = text.strip_prefix("Więc: ")?.strip_suffix("!") else panic("the writer's words are lost")
  phrases.split_text("; ").map(phrase => {
    var steps = phrase.split_text(@language.join).map(step => @read_step(step, pad))
    (press, button) = steps.pop() else panic("there's a step")
    expect steps.all(((held, _)) => held is :hold)
    Control { button, press, modifiers: steps.map(((_, modifier)) => modifier) }
  })
}

fn World.follow_every_prompt(self, edition: Edition, pad: Pad, script: [DrawnPrompt]) {
  wanted = script.filter(prompt => prompt.is_on(pad))
  expect edition.platform == pad.name and edition.prompts.size == wanted.size
  for at, prompt in wanted {
    inputs = @read(edition.prompts[at].text, pad)
    expect inputs.size == prompt.actions.size
    for active in @moments().filter(active => active.has(prompt.place.path)) {
      for i, action in prompt.actions {
        expect play(edition.bindings, active, inputs[i]).keys() == [action.name]
      }
    }
  }
}

// Few generated drafts are sound as a whole. So this adds one piece at a time, expects the service
// to agree with the model about each, and keeps those that do no harm.
test "a draft is released just when it plays well, and then a player can go by its words" (
  world: World,
  drawn_bindings: DrawnBindings,
  drawn_prompts: DrawnPrompts,
) {
  var bindings = List<DrawnBinding>(), script = List<DrawnPrompt>()
  for binding in drawn_bindings {
    is_fine = world.plays_well(bindings + [binding])
    expect is_released(world.draft(bindings + [binding], [])) == is_fine
    if is_fine { bindings.push(binding) }
  }

  for drawn in drawn_prompts {
    expect is_released(world.draft(bindings, script + [drawn])) == world.can_obey(drawn, bindings)

    // This keeps the actions that the prompt could name.
    actions = drawn.actions.filter(
      action => world.can_obey(DrawnPrompt { ..drawn, actions: [action] }, bindings)
    )
    if not actions.is_empty() { script.push(DrawnPrompt { ..drawn, actions }) }
  }

  // Drawn prompts seldom reach the longest controls, so each binding gets a prompt of its own too.
  for bound in bindings {
    script.push(DrawnPrompt {
      place: bound.place,
      actions: [bound.action],
      pads: [bound.pad, none],
    })
  }

  editions = editions_of(world.draft(bindings, script)) else panic("a sound draft was refused")
  for at, pad in Pad.all { world.follow_every_prompt(editions[at], pad, script) }
}

// On the PS5, a translator gives each button the next one's name, which is the easiest way to
// mislead a player. They also put each prompt's actions in reverse, and list the prompts that way.
fn Key.translated(self) -> Button { Key.all[(Int(self) + 1) % Key.all.size].shown }

fn translation_of(script: [DrawnPrompt], language: Language) -> Translation {
  entries = List.filled_by(script.size, at => {
    (source, turned) =
      (script[at].prompt(at), DrawnPrompt { ..script[at], actions: script[at].actions.reversed() })
    TranslatedPrompt { id: source.id, source: source.text, text: turned.prompt(at).text }
  })

  names: controls.ButtonNames =
    Map.of(Key.all, key => (Button(key.shown), controls.ButtonName(key.translated())))
  Translation {
    wording: language.wording(),
    prompts: entries.reversed(),
    button_names: Map.of_pairs([(Name("ps5"), names)]),
  }
}

// What a player does for a control that they've read in that translation.
fn as_understood(seen: Control, pad: Pad) -> Control {
  if pad is :xbox { return seen }

  meant = Map.of(Key.all, key => (key.translated(), Button(key.shown)))
  Control {
    button: meant[seen.button],
    press: seen.press,
    modifiers: seen.modifiers.map(name => meant[name]),
  }
}

test "a player can go by a translated prompt's words" (
  language: Language,
  groups: [Group?; 5],
  drawn: [DrawnBinding; 12],
  drawn_prompts: DrawnPrompts,
) {
  world = World { groups, forgotten: none, missing: none, language: :english }
  var bindings = List<DrawnBinding>(), script = List<DrawnPrompt>()
  for binding in drawn {
    if world.plays_well(bindings + [binding]) { bindings.push(binding) }
  }

  for_bindings = bindings.map(bound => DrawnPrompt {
    place: bound.place,
    actions: Action.all,
    pads: [bound.pad, none],
  })

  for prompt in drawn_prompts + for_bindings {
    actions = prompt.actions.filter(
      action => world.can_obey(DrawnPrompt { ..prompt, actions: [action] }, bindings)
    )
    if not actions.is_empty() { script.push(DrawnPrompt { ..prompt, actions }) }
  }

  var draft = world.draft(bindings, script)
  draft.translations.push(drafts.Language {
    name: "pl",
    translation: translation_of(script, language),
  })

  editions = editions_of(draft) else panic("a sound draft was refused")
  for pad in Pad.all {
    edition = editions[Int(pad)].in_language("pl")
    expect draft.preview_in(draft.platforms[Int(pad)], "pl")?.prompts == edition.prompts

    wanted = script.filter(prompt => prompt.is_on(pad))
    expect edition.prompts.size == wanted.size
    for at, shown in edition.prompts {
      inputs =
        World { ..world, language }.read(shown.text, pad).map(seen => as_understood(seen, pad))
      expect inputs == shown.controls.map(mention => mention.control)
      for active in world.moments().filter(active => active.has(wanted[at].place.path)) {
        expect inputs.map(input => play(edition.bindings, active, input).keys().join(" and "))
          == wanted[at].actions.reversed().map(action => Text(action.name))
      }
    }
  }
}

// A game on the PS5 alone, in which a place may be held by an action.
data HeldGame { world: World, held_by: [Action?; 5], bindings: List<Binding> }

fn HeldGame.draft(self, script: [DrawnPrompt]) -> Draft {
  var draft = @world.draft([], script)
  draft.platforms.truncate(1)
  draft.platforms[0].layout.bindings = @bindings
  draft.situations = draft.situations.map(situation => {
    at = Place.all.find_where(place => place.path == situation.name) else panic("it's a place")
    Situation { ..situation, held_by: @held_by[at].map(action => Name(action.name)) }
  })

  draft
}

// Of this place and those around it, the ones that are held by an action.
fn HeldGame.held_around(self, inner: Place) -> List<(Place, Action)> {
  Place.all
    .filter(outer => "{inner.path}/".starts_with("{outer.path}/"))
    .filter_map(outer => (outer, try @held_by[Int(outer)]))
}

// Each hold that a player may be keeping down in order to stay in this place.
fn HeldGame.holds(self, place: Place) -> List<Binding> {
  @bindings.filter(bound => {
    bound.control.press is :hold
      and "{place.path}/".starts_with("{bound.situation}/")
      and @held_around(place).any(((_, action)) => action.name == bound.action)
  })
}

// The first of the action's bindings in this place, or else in the one around it, and so on.
fn HeldGame.shown(self, place: Place, action: Action) -> Control? {
  own = @bindings.first_where(
    bound => bound.situation == place.path and bound.action == action.name
  )
  own?.control else @shown(try Place.all.first_where(outer => outer.path == place.parent), action)
}

// Whether a control does anything with these buttons down, at every moment in this place.
fn HeldGame.always_fires(self, place: Place, control: Control, down: [Button]) -> Bool {
  marked = @bindings + [Binding { situation: place.path, action: "marked", control }]
  @world.moments().filter(active => active.has(place.path)).all(active => {
    fired(marked, active, control.button, control.press, down).has("marked")
  })
}

// Whether a player who is holding what keeps them in this place can do as a prompt says, and stay.
fn HeldGame.can_stay_and_do(self, place: Place, action: Action) -> Bool {
  wanted = @shown(place, action) else return true
  @holds(place).all(hold => {
    held = hold.control
    down = held.modifiers + wanted.modifiers + [held.button, wanted.button]
    if action.name == hold.action {
      if wanted.press is :tap and held.modifiers.has(wanted.button) { return false }

      (ours, its) = (Set.of(wanted.modifiers), Set.of(held.modifiers))
      is_near = its.has_all(ours) or (ours.has_all(its) and ours.size == its.size + 1)
      if wanted.press is :hold and wanted.button == held.button and is_near { return true }
    }

    wanted.button != held.button
      and @always_fires(place, held, down)
      and @always_fires(place, wanted, down)
  })
}

// The JSON of each problem with a hold.
fn HeldGame.problems(self, script: [DrawnPrompt]) -> Set<Text> {
  var problems = Set<Text>()
  for number, prompt in script {
    for (outer, action) in @held_around(prompt.place) {
      if @shown(outer, action) is none {
        problems.add(on_ps5("unbound_hold").put("situation", outer.path).finish())
      }
    }

    if prompt.actions.first_where(action => not @can_stay_and_do(prompt.place, action))
        is some(action) {
      problems.add(
        on_ps5("breaks_hold").put("prompt", "p{number}").put("action", action.name).finish()
      )
    }
  }

  problems
}

fn on_ps5(kind: Str) -> json.Writer { json.object().put("kind", kind).put("platform", "ps5") }

// Goes by a released prompt's words while each hold is kept down.
fn HeldGame.expect_to_stay(self, place: Place, actions: [Action], text: Str) {
  for (outer, action) in @held_around(place) {
    if @shown(outer, action) is none { panic("a player can't get into {outer.path}") }
  }

  on_screen = @world.moments().filter(active => active.has(place.path))
  for at, input in @world.read(text, :ps5) {
    for hold in @holds(place) {
      for active in on_screen { @perform_during(hold, input, actions[at], active) }
    }
  }
}

// Puts the control's buttons down one at a time, with its modifiers in either order. The held
// action has to go on throughout, and nothing else may happen but the named one.
fn HeldGame.perform_during(self, hold: Binding, input: Control, named: Action, active: [Text]) {
  kept_down = hold.control.modifiers + [hold.control.button]
  expect input.press is :hold or not kept_down.has(input.button)

  for modifiers in [input.modifiers, input.modifiers.reversed()] {
    var down = copy kept_down
    for next in modifiers + [input.button] {
      down.push_unique(next)
      actions = down.flat_map(button => {
        press = if button == input.button { input.press } else { Press.hold }
        fired(@bindings, active, button, press, down).keys()
      })

      expect fired(@bindings, active, hold.control.button, :hold, down).has(hold.action)
      expect actions.all(action => action == hold.action or action == named.name)
      expect next != input.button or actions.has(named.name)
    }
  }
}

// A prompt is released just when the model finds no problem, and then a player can follow it.
fn HeldGame.try_out(self, prompt: DrawnPrompt) {
  editions = editions_of(@draft([prompt]))
  if editions is some([ps5]) {
    @expect_to_stay(prompt.place, prompt.actions, ps5.prompts[0].text)
  }

  is_bound = prompt.actions.all(action => @shown(prompt.place, action) is not none)
  expect (editions is not none) == (is_bound and @problems([prompt]).is_empty())
}

test "following a released prompt never ends a hold, and each one that would is reported" (
  groups: [Group?; 5],
  held_by: [Action?; 5],
  drawn: [DrawnBinding; 20],
  actions: Actions,
) {
  world = World { groups, forgotten: none, missing: none, language: :english }
  var game = HeldGame { world, held_by, bindings: [] }
  for binding in drawn {
    game.bindings.push(binding.binding())
    if not is_released(game.draft([])) { _ = game.bindings.pop() }
  }

  var script = Place.all.map(place => DrawnPrompt { place, actions, pads: [none, none] })
  for place in Place.all {
    script += Action.all.map(action => DrawnPrompt { place, actions: [action], pads: [none, none] })
  }

  for prompt in script { game.try_out(prompt) }

  reported = game.draft(script).problems().filter(problem => problem is not :unbound_action(_))
  expect reported.map(problem => json.encode(problem)).sorted()
    == game.problems(script).keys().sorted()
}

// Each binding of the action to a tap or a hold, with up to two modifiers.
fn every_binding(place: Place, action: Action) -> List<Binding> {
  var sets: List<List<Button>> = [[]]
  for key in Key.all {
    sets += sets.filter(set => set.size < 2).map(set => set + [key.shown])
  }

  Key.all.flat_map(key => sets.filter(set => not set.has(key.shown)).flat_map(modifiers => {
    Press.all.map(press => bind(place.path, action.name, key.shown, press, modifiers))
  }))
}

// A drawn game seldom has three bindings that all meet.
test "a prompt is released just when it ends no hold, in every layout of three bindings" {
  world = World { groups: [none; 5], forgotten: none, missing: none, language: :english }
  modifiers: List<Button> = each([], ["Left"], ["Left", "Left Stick"])
  held = bind("car", "jump", "✕", :hold, modifiers)
  (named, other) = (each(Action.jump, Action.fire), each(Action.jump, Action.honk))
  for shown in every_binding(:zoom, named) {
    for third in every_binding(:aim, other) {
      game = HeldGame {
        world,
        held_by: [none, :jump, none, none, none],
        bindings: [held, shown, third],
      }

      if layouts.find_clashes([], game.bindings).is_empty() {
        game.try_out(DrawnPrompt { place: :zoom, actions: [named], pads: [none, none] })
      }
    }
  }
}
