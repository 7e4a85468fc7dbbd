// The claims' own account of a draft that has no problems. None of this runs.
part of checks

// All that a draft needs in order to be released, given that it has a platform.
pub spec fn is_sound(draft: Draft) -> Bool {
  places_every_prompt(draft)
    and find_named_by_hand(draft).is_empty()
    and every platform in draft.platforms { works_on(draft, platform) }
    and every language in draft.translations { works_in(draft, language) }
}

// Each prompt's situation exists, and so does each platform that it lists.
pub spec fn places_every_prompt(draft: Draft) -> Bool {
  every prompt in draft.script.prompts {
    declares(draft.situations, prompt.situation) and every listed in prompt.platforms {
      any platform in draft.platforms { platform.name == listed }
    }
  }
}

pub spec fn works_on(draft: Draft, platform: Platform) -> Bool {
  is_playable(draft.situations, platform.layout)
    and is_legible(platform.layout, Vocabulary { wording: draft.script.wording })
    and keep_every_hold(
      draft.situations,
      platform.layout.bindings,
      draft.script.prompts_on(platform.name),
    )
    and every prompt in draft.script.prompts_on(platform.name) {
      prompt.can_be_followed(platform.layout.bindings)
    }
}

pub spec fn is_playable(situations: Situations, layout: Layout) -> Bool {
  is_unambiguous(situations, layout.bindings)
    and every binding in layout.bindings { is_usable(situations, layout, binding) }
}

// The binding's situation exists, and the controller has every button that it needs.
spec fn is_usable(situations: Situations, layout: Layout, binding: Binding) -> Bool {
  declares(situations, binding.situation)
    and layout.buttons.has(binding.control.button)
    and every modifier in binding.control.modifiers { layout.buttons.has(modifier) }
}

// Wherever one of these prompts appears, each held action has a control, which it doesn't break.
spec fn keep_every_hold(situations: Situations, bindings: [Binding], prompts: [Prompt]) -> Bool {
  opaque

  every prompt in prompts {
    breaks_no_hold(situations, bindings, prompt)
      and every outer in situations { not lacks_hold(bindings, prompt.situation, outer) }
  }
}

pub spec fn works_in(draft: Draft, language: TargetLanguage) -> Bool {
  opaque

  is_translated_into(draft, language)
    and every platform in draft.platforms { is_legible_in(language, platform) }
}

spec fn is_translated_into(draft: Draft, language: TargetLanguage) -> Bool {
  language.name != draft.script.language and every prompt in draft.script.prompts {
    has_words_for(language, prompt, button_names_in(draft, language))
  }
}

spec fn has_words_for(language: TargetLanguage, prompt: Prompt, buttons: Set<Text>) -> Bool {
  opaque

  any entry in language.translation.prompts {
    entry.translates(prompt)
      and not names_a_button(entry.text, language.translation.wording, buttons)
  }
}

spec fn is_legible_in(language: TargetLanguage, platform: Platform) -> Bool {
  is_legible(platform.layout, Vocabulary {
    wording: language.translation.wording,
    language: language.name,
    names: language.translation.names_on(platform.name),
  })
}

// Whatever language a player reads, each of their buttons has a name that they can see.
pub proof fn a_sound_draft_shows_every_button(draft: Draft, platform: Platform, button: Button) {
  require is_sound(draft), draft.platforms.has(platform), platform.layout.buttons.has(button)

  claim not look_of(button).is_empty()
  claim every language in draft.translations {
    not look_of(name_of(button, language.translation.names_on(platform.name))).is_empty()
  }

  prove every language in draft.translations { is_legible_in(language, platform) }
}

proof fn instructions_keep_holds(
  situations: Situations,
  bindings: [Binding],
  wording: Wording,
  prompts: [Prompt],
  shown: [Instruction],
) {
  require shown.size == prompts.size
  require every i in 0..shown.size {
    shown[i].renders(prompts[i], wording) and shown[i].has_best_of(bindings)
  }

  claim if keep_every_hold(situations, bindings, prompts) {
    every prompt in shown { can_be_held_through(situations, bindings, prompt) }
  }
}
