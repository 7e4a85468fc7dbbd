// The proofs that a player can follow an edition's prompts, in any language. None of this runs.
part of editions

// So the two proofs about following a prompt, below, hold in whatever language it's fetched.
pub proof fn every_language_is_safe(stored: Edition, wanted: Name?, shown: Edition) {
  require stored.is_safe(), shown.shows(stored, wanted)

  claim shown.is_safe()

  // A translated prompt only picks from the controls of its original, which are safe.
  prove every i, prompt in shown.prompts { has_no_other_control(prompt, stored.prompts[i]) }
}

// The prompt is in the same situation as the other, which gives each of its actions the same
// control.
spec fn has_no_other_control(prompt: Instruction, other: Instruction) -> Bool {
  prompt.situation == other.situation
    and every mention in prompt.controls { other.controls.has(mention) }
}

// Players in every language are taught the same: none misses a prompt or an action, or is told
// another control.
pub proof fn every_language_teaches_the_same(
  draft: Draft,
  platform: Platform,
  stored: Edition,
  wanted: Name?,
  shown: Edition,
  at: Size,
) {
  require stored.is_for(draft, platform), shown.shows(stored, wanted)

  claim shown.prompts.size == stored.prompts.size
  claim if at < stored.prompts.size {
    shown.prompts[at].id == stored.prompts[at].id
      and has_no_other_control(shown.prompts[at], stored.prompts[at])
      and has_no_other_control(stored.prompts[at], shown.prompts[at])
  }

  if at < stored.prompts.size {
    prove every i, translated in stored.translations {
      at < translated.prompts.size
        and if translated.prompts[at].turns(stored.prompts[at], shown.prompts[at]) {
          has_no_other_control(stored.prompts[at], shown.prompts[at])
        }
    } by {
      a_translation_drops_no_control(
        stored,
        draft.script,
        draft.translations[i].translation,
        translated.value,
        at,
        shown.prompts[at],
      )
    }
  }
}

// From the player's side: whenever a prompt can be on screen, and whatever else is going on, they
// can do what it says on their controller, and that performs the action it promises and no other.
// This takes each control by itself. It doesn't say that two of them can be performed at once.
pub proof fn following_a_prompt_works(
  edition: Edition,
  prompt: Instruction,
  mention: Mention,
  now: List<Text>,
) {
  require edition.is_safe(), edition.prompts.has(prompt), prompt.controls.has(mention)
  require is_possible(edition.situations, now), is_active(now, prompt.situation)

  claim edition.has_buttons_of(mention.control)
  claim any binding in edition.bindings {
    is_active(now, binding.situation)
      and binding.control == mention.control
      and binding.action == mention.action
  }

  claim every binding in edition.bindings {
    if is_active(now, binding.situation) and sets_off(mention.control, binding.control) {
      binding.action == mention.action
    }
  }

  // Holding other buttons does no harm, unless an active binding combines one with this button.
  claim every input: Input {
    if is_read_as(edition.bindings, now, input, mention.control) {
      edition.performs_only(now, input, mention.action)
    }
  }
}

// Nor does following it end its situation, whichever hold the player is keeping down. They never
// have to let go of that, and the held action goes on as each of the prompt's buttons goes down.
pub proof fn following_a_prompt_ends_no_hold(
  edition: Edition,
  prompt: Instruction,
  mention: Mention,
  hold: Hold,
  now: List<Text>,
  down: List<Text>,
) {
  require edition.is_safe(), edition.prompts.has(prompt), prompt.controls.has(mention)
  require is_possible(edition.situations, now), is_active(now, prompt.situation)
  require is_held_in(edition.situations, edition.bindings, prompt.situation, hold)
  require is_on_the_way(down, hold.control, mention.control)

  claim if mention.control.press is :tap { not needs(hold.control, mention.control.button) }
  claim edition.performs_only(now, input_of(hold.control, down), hold.action)

  // The hold doesn't keep the prompt's action from being performed, or turn it into another.
  claim if every modifier in mention.control.modifiers { down.has(modifier) } {
    edition.performs_only(now, input_of(mention.control, down), mention.action)
  }

  // The other buttons that are down are modifiers, which trigger no third action either.
  claim every binding in edition.bindings {
    is_down = hold.control.modifiers.has(binding.control.button)
      or mention.control.modifiers.has(binding.control.button)
    if is_down and is_active(now, binding.situation) {
      binding.action == hold.action or binding.action == mention.action
    }
  }

  holds.suits_this_hold(edition.situations, edition.bindings, prompt, mention, hold, now, down)
  spec (kept, asked) = (input_of(hold.control, down), input_of(mention.control, down))
  a_bound_control_performs(edition, prompt.situation, hold.action, hold.control, now, kept)
  a_bound_control_performs(edition, prompt.situation, mention.action, mention.control, now, asked)
}

proof fn a_bound_control_performs(
  edition: Edition,
  situation: Text,
  action: Text,
  control: Control,
  now: List<Text>,
  input: Input,
) {
  require is_unambiguous(edition.situations, edition.bindings)
  require is_possible(edition.situations, now), is_active(now, situation)
  require any binding in edition.bindings {
    binds(binding, situation, action) and binding.control == control
  }

  claim if is_read_as(edition.bindings, now, input, control) {
    edition.performs_only(now, input, action)
  }

  claim every binding in edition.bindings {
    if is_active(now, binding.situation) and sets_off(control, binding.control) {
      binding.action == action
    }
  }
}

// The input fires this action, and no other.
spec fn Edition.performs_only(self, now: [Text], input: Input, action: Text) -> Bool {
  any binding in @bindings { fires(@bindings, now, input, binding) }
    and every binding in @bindings {
      if fires(@bindings, now, input, binding) { binding.action == action }
    }
}
