// Plays generated games in which situations are held, and compares that with what the service would
// release. The model knows only README.md. holds.tests has examples that were written by hand.
import json
import ./checks { all_problems }
import ./controls { Button, Control, Press }
import ./drafts { Draft }
import ./drawn_games { Actions, DrawnBinding, DrawnPrompt, Group, Key, Place, World }
import ./layouts { Binding }
import ./names { Name }
import ./samples { Action, bind, editions_of, fired, is_released }
import ./situations { Situation }

// A game on the PS5 alone, in which a place may be held by an action.
data HeldGame { world: World, held_by: [Action?; 5], bindings: List<Binding> }

fn HeldGame.draft(self, script: [DrawnPrompt]) -> Draft {
  var draft = @world.draft([], script)
  draft.platforms.truncate(1)
  draft.platforms[0].layout.bindings = @bindings
  draft.situations = draft.situations.map(situation => {
    at = Place.all.find_where(place => place.path == situation.name) else panic("it's a place")
    Situation { ..situation, held_by: @held_by[at].map(action => Name(action.name)) }
  })

  draft
}

// Of this place and those around it, the ones that are held by an action.
fn HeldGame.held_around(self, inner: Place) -> List<(Place, Action)> {
  Place.all
    .filter(outer => "{inner.path}/".starts_with("{outer.path}/"))
    .filter_map(outer => (outer, try @held_by[Int(outer)]))
}

// Each hold that a player may be keeping down in order to stay in this place.
fn HeldGame.holds(self, place: Place) -> List<Binding> {
  @bindings.filter(bound => {
    bound.control.press is :hold
      and "{place.path}/".starts_with("{bound.situation}/")
      and @held_around(place).any(((_, action)) => action.name == bound.action)
  })
}

// The first of the action's bindings in this place, or else in the one around it, and so on.
fn HeldGame.shown(self, place: Place, action: Action) -> Control? {
  own = @bindings.first_where(
    bound => bound.situation == place.path and bound.action == action.name
  )
  own?.control else @shown(try Place.all.first_where(outer => outer.path == place.parent), action)
}

// Whether a control does anything with these buttons down, at every moment in this place.
fn HeldGame.always_fires(self, place: Place, control: Control, down: [Button]) -> Bool {
  marked = @bindings + [Binding { situation: place.path, action: "marked", control }]
  @world.moments().filter(active => active.has(place.path)).all(active => {
    fired(marked, active, control.button, control.press, down).has("marked")
  })
}

// Whether a player who is holding what keeps them in this place can do as a prompt says, and stay.
fn HeldGame.can_stay_and_do(self, place: Place, action: Action) -> Bool {
  wanted = @shown(place, action) else return true
  @holds(place).all(hold => {
    held = hold.control
    down = held.modifiers + wanted.modifiers + [held.button, wanted.button]
    if action.name == hold.action {
      if wanted.press is :tap and held.modifiers.has(wanted.button) { return false }

      (ours, its) = (Set.of(wanted.modifiers), Set.of(held.modifiers))
      is_near = its.has_all(ours) or (ours.has_all(its) and ours.size == its.size + 1)
      if wanted.press is :hold and wanted.button == held.button and is_near { return true }
    }

    wanted.button != held.button
      and @always_fires(place, held, down)
      and @always_fires(place, wanted, down)
  })
}

// The JSON of each problem with a hold.
fn HeldGame.problems(self, script: [DrawnPrompt]) -> Set<Text> {
  var problems = Set<Text>()
  for number, prompt in script {
    for (outer, action) in @held_around(prompt.place) {
      if @shown(outer, action) is none {
        problems.add(on_ps5("unbound_hold").put("situation", outer.path).finish())
      }
    }

    if prompt.actions.first_where(action => not @can_stay_and_do(prompt.place, action))
        is some(action) {
      problems.add(
        on_ps5("breaks_hold").put("prompt", "p{number}").put("action", action.name).finish()
      )
    }
  }

  problems
}

fn on_ps5(kind: Str) -> json.Writer { json.object().put("kind", kind).put("platform", "ps5") }

// Goes by a released prompt's words while each hold is kept down.
fn HeldGame.expect_to_stay(self, place: Place, actions: [Action], text: Str) {
  for (outer, action) in @held_around(place) {
    if @shown(outer, action) is none { panic("a player can't get into {outer.path}") }
  }

  on_screen = @world.moments().filter(active => active.has(place.path))
  for at, input in @world.read(text, :ps5) {
    for hold in @holds(place) {
      for active in on_screen { @perform_during(hold, input, actions[at], active) }
    }
  }
}

// Puts the control's buttons down one at a time, with its modifiers in either order. The held
// action has to go on throughout, and nothing else may happen but the named one.
fn HeldGame.perform_during(self, hold: Binding, input: Control, named: Action, active: [Text]) {
  kept_down = hold.control.modifiers + [hold.control.button]
  expect input.press is :hold or not kept_down.has(input.button)

  for modifiers in [input.modifiers, input.modifiers.reversed()] {
    var down = copy kept_down
    for next in modifiers + [input.button] {
      down.push_unique(next)
      actions = down.flat_map(button => {
        press = if button == input.button { input.press } else { Press.hold }
        fired(@bindings, active, button, press, down).keys()
      })

      expect fired(@bindings, active, hold.control.button, :hold, down).has(hold.action)
      expect actions.all(action => action == hold.action or action == named.name)
      expect next != input.button or actions.has(named.name)
    }
  }
}

// A prompt is released just when the model finds no problem, and then a player can follow it.
fn HeldGame.try_out(self, prompt: DrawnPrompt) {
  editions = editions_of(@draft([prompt]))
  if editions is some([ps5]) {
    @expect_to_stay(prompt.place, prompt.actions, ps5.prompts[0].text)
  }

  is_bound = prompt.actions.all(action => @shown(prompt.place, action) is not none)
  expect (editions is not none) == (is_bound and @problems([prompt]).is_empty())
}

test "following a released prompt never ends a hold, and each one that would is reported" (
  groups: [Group?; 5],
  held_by: [Action?; 5],
  drawn: [DrawnBinding; 20],
  actions: Actions,
) {
  world = World { groups, forgotten: none, missing: none, language: :english }
  var game = HeldGame { world, held_by, bindings: [] }
  for binding in drawn {
    game.bindings.push(binding.binding())
    if not is_released(game.draft([])) { _ = game.bindings.pop() }
  }

  var script = Place.all.map(place => DrawnPrompt { place, actions, pads: [none, none] })
  for place in Place.all {
    script += Action.all.map(action => DrawnPrompt { place, actions: [action], pads: [none, none] })
  }

  for prompt in script { game.try_out(prompt) }

  reported = all_problems(game.draft(script)).filter(problem => problem is not :unbound_action(_))
  expect reported.map(problem => json.encode(problem)).sorted()
    == game.problems(script).keys().sorted()
}

// Each binding of the action to a tap or a hold, with up to two modifiers.
fn every_binding(place: Place, action: Action) -> List<Binding> {
  var sets: List<List<Button>> = [[]]
  for key in Key.all {
    sets += sets.filter(set => set.size < 2).map(set => set + [key.shown])
  }

  Key.all.flat_map(key => sets.filter(set => not set.has(key.shown)).flat_map(modifiers => {
    Press.all.map(press => bind(place.path, action.name, key.shown, press, modifiers))
  }))
}

// A drawn game seldom has three bindings that all meet.
test "a prompt is released just when it ends no hold, in every layout of three bindings" {
  world = World { groups: [none; 5], forgotten: none, missing: none, language: :english }
  modifiers: List<Button> = each([], ["Left"], ["Left", "Left Stick"])
  held = bind("car", "jump", "✕", :hold, modifiers)
  (named, other) = (each(Action.jump, Action.fire), each(Action.jump, Action.honk))
  for shown in every_binding(:zoom, named) {
    for third in every_binding(:aim, other) {
      game = HeldGame {
        world,
        held_by: [none, :jump, none, none, none],
        bindings: [held, shown, third],
      }

      if layouts.find_clashes([], game.bindings).is_empty() {
        game.try_out(DrawnPrompt { place: :zoom, actions: [named], pads: [none, none] })
      }
    }
  }
}
