// Plays generated games the slow way, by their prompts' words, and compares that with what the
// service would release. The model knows only README.md. holds_playtest.tests adds held situations.
import ./controls { Button, Control }
import ./drafts { TargetLanguage }
import ./drawn_games {
  bindings_on, DrawnBinding, DrawnBindings, DrawnPrompt, DrawnPrompts, Group, Key, Language, Pad,
  World,
}
import ./editions { Edition }
import ./names { Name }
import ./previews { preview_of }
import ./samples { Action, editions_of, is_released, play }
import ./translations { TranslatedPrompt, Translation }

// Whether each binding can be reached and performed, and then always does just one thing.
fn World.plays_well(self, drawn: [DrawnBinding]) -> Bool {
  moments = @moments()
  Pad.all.all(pad => {
    (bindings, buttons) = (bindings_on(drawn, pad), @buttons(pad))
    bindings.all(tried => {
      live = moments.filter(active => active.has(tried.situation))
      not live.is_empty()
        and (tried.control.modifiers + [tried.control.button]).all(button => buttons.has(button))
        and live.all(active => play(bindings, active, tried.control).size == 1)
    })
  })
}

// Whether the prompt can appear, and each of its actions has a control whenever it does.
fn World.can_obey(self, prompt: DrawnPrompt, bindings: [DrawnBinding]) -> Bool {
  on_screen = @moments().filter(active => active.has(prompt.place.path))
  not on_screen.is_empty() and Pad.all.filter(pad => prompt.is_on(pad)).all(pad => {
    on_screen.all(active => prompt.actions.all(action => {
      bindings.any(
        bound => bound.pad == pad and bound.action == action and active.has(bound.place.path)
      )
    }))
  })
}

fn World.follow_every_prompt(self, edition: Edition, pad: Pad, script: [DrawnPrompt]) {
  wanted = script.filter(prompt => prompt.is_on(pad))
  expect edition.platform == pad.name and edition.prompts.size == wanted.size
  for at, prompt in wanted {
    inputs = @read(edition.prompts[at].text, pad)
    expect inputs.size == prompt.actions.size
    for active in @moments().filter(active => active.has(prompt.place.path)) {
      for i, action in prompt.actions {
        expect play(edition.bindings, active, inputs[i]).keys() == [action.name]
      }
    }
  }
}

// Few generated drafts are sound as a whole. So this adds one piece at a time, expects the service
// to agree with the model about each, and keeps those that do no harm.
test "a draft is released just when it plays well, and then a player can go by its words" (
  world: World,
  drawn_bindings: DrawnBindings,
  drawn_prompts: DrawnPrompts,
) {
  var bindings = List<DrawnBinding>(), script = List<DrawnPrompt>()
  for binding in drawn_bindings {
    is_fine = world.plays_well(bindings + [binding])
    expect is_released(world.draft(bindings + [binding], [])) == is_fine
    if is_fine { bindings.push(binding) }
  }

  for drawn in drawn_prompts {
    expect is_released(world.draft(bindings, script + [drawn])) == world.can_obey(drawn, bindings)

    // This keeps the actions that the prompt could name.
    actions = drawn.actions.filter(
      action => world.can_obey(DrawnPrompt { ..drawn, actions: [action] }, bindings)
    )
    if not actions.is_empty() { script.push(DrawnPrompt { ..drawn, actions }) }
  }

  // Drawn prompts seldom reach the longest controls, so each binding gets a prompt of its own too.
  for bound in bindings {
    script.push(DrawnPrompt {
      place: bound.place,
      actions: [bound.action],
      pads: [bound.pad, none],
    })
  }

  editions = editions_of(world.draft(bindings, script)) else panic("a sound draft was refused")
  for at, pad in Pad.all { world.follow_every_prompt(editions[at], pad, script) }
}

// On the PS5, a translator gives each button the next one's name, which is the easiest way to
// mislead a player. They also put each prompt's actions in reverse, and list the prompts that way.
fn Key.translated(self) -> Button { Key.all[(Int(self) + 1) % Key.all.size].shown }

fn translation_of(script: [DrawnPrompt], language: Language) -> Translation {
  entries = List.filled_by(script.size, at => {
    (source, turned) =
      (script[at].prompt(at), DrawnPrompt { ..script[at], actions: script[at].actions.reversed() })
    TranslatedPrompt { id: source.id, source: source.text, text: turned.prompt(at).text }
  })

  names: controls.ButtonNames =
    Map.of(Key.all, key => (Button(key.shown), controls.ButtonName(key.translated())))
  Translation {
    wording: language.wording(),
    prompts: entries.reversed(),
    button_names: Map.of_pairs([(Name("ps5"), names)]),
  }
}

// What a player does for a control that they've read in that translation.
fn as_understood(seen: Control, pad: Pad) -> Control {
  if pad is :xbox { return seen }

  meant = Map.of(Key.all, key => (key.translated(), Button(key.shown)))
  Control {
    button: meant[seen.button],
    press: seen.press,
    modifiers: seen.modifiers.map(name => meant[name]),
  }
}

test "a player can go by a translated prompt's words" (
  language: Language,
  groups: [Group?; 5],
  drawn: [DrawnBinding; 12],
  drawn_prompts: DrawnPrompts,
) {
  world = World { groups, forgotten: none, missing: none, language: :english }
  var bindings = List<DrawnBinding>(), script = List<DrawnPrompt>()
  for binding in drawn {
    if world.plays_well(bindings + [binding]) { bindings.push(binding) }
  }

  for_bindings = bindings.map(bound => DrawnPrompt {
    place: bound.place,
    actions: Action.all,
    pads: [bound.pad, none],
  })

  for prompt in drawn_prompts + for_bindings {
    actions = prompt.actions.filter(
      action => world.can_obey(DrawnPrompt { ..prompt, actions: [action] }, bindings)
    )
    if not actions.is_empty() { script.push(DrawnPrompt { ..prompt, actions }) }
  }

  var draft = world.draft(bindings, script)
  draft.translations.push(TargetLanguage {
    name: "pl",
    translation: translation_of(script, language),
  })

  editions = editions_of(draft) else panic("a sound draft was refused")
  for pad in Pad.all {
    edition = editions[Int(pad)].in_language("pl")
    expect preview_of(draft, draft.platforms[Int(pad)], "pl")?.prompts == edition.prompts

    wanted = script.filter(prompt => prompt.is_on(pad))
    expect edition.prompts.size == wanted.size
    for at, shown in edition.prompts {
      inputs =
        World { ..world, language }.read(shown.text, pad).map(seen => as_understood(seen, pad))
      expect inputs == shown.controls.map(mention => mention.control)
      for active in world.moments().filter(active => active.has(wanted[at].place.path)) {
        expect inputs.map(input => play(edition.bindings, active, input).keys().join(" and "))
          == wanted[at].actions.reversed().map(action => Text(action.name))
      }
    }
  }
}
