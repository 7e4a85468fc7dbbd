// What a game build gets: one platform's layout, with the prompts that were filled in from it.
import server/store
import ./controls { Button, sets_off }
import ./drafts { covers, Draft, is_playable, Platform }
import ./layouts { Binding, fires, Input, is_read_as, is_unambiguous }
import ./prompts { Instruction, Mention }
import ./situations { declares, is_active, is_possible, Situation }

// Only `edition_of` makes one, and nothing can edit one. It keeps the finished text, so that a
// later version of this service can't reword what was released.
pub type Edition {
  pub readonly platform: Text,
  pub readonly situations: List<Situation>,
  pub readonly buttons: List<Button>,
  pub readonly bindings: List<Binding>,
  pub readonly prompts: List<Instruction>,
}

pub Edition is store.Row

// An edition for each of the draft's platforms, or none if the draft has any problem.
pub fn editions_of(draft: Draft) -> List<Edition>? {
  claim (result is not none) == draft.is_sound()
  claim if result is some(editions) {
    editions.size == draft.platforms.size and every i in 0..editions.size {
      editions[i].is_safe() and editions[i].is_faithful(draft, draft.platforms[i])
    }
  }

  if not draft.script_problems().is_empty() { return none }

  var editions = List<Edition>()
  for platform in draft.platforms { editions.push(try edition_of(draft, platform)) }
  editions
}

fn edition_of(draft: Draft, platform: Platform) -> Edition? {
  proved require draft.places_every_prompt()
  claim (result is not none) == draft.works_on(platform)
  claim if result is some(edition) { edition.is_safe() and edition.is_faithful(draft, platform) }

  preview = draft.preview(platform)
  if not preview.problems.is_empty() { return none }

  Edition {
    platform: platform.name,
    situations: draft.situations,
    buttons: platform.layout.buttons,
    bindings: platform.layout.bindings,
    prompts: preview.prompts,
  }
}

// It has the draft's layout for this platform, and all of its prompts.
spec fn Edition.is_faithful(self, draft: Draft, platform: Platform) -> Bool {
  @platform == platform.name
    and @situations == draft.situations
    and @buttons == platform.layout.buttons
    and @bindings == platform.layout.bindings
    and covers(@prompts, draft.script, platform.name)
    and every prompt in @prompts { prompt.has_best_of(@bindings) }
}

spec fn Edition.is_safe(self) -> Bool {
  is_unambiguous(@situations, @bindings)
    and every binding in @bindings { @has_buttons_of(binding.control) }
    and every binding in @bindings { declares(@situations, binding.situation) }
    and every prompt in @prompts { prompt.is_backed_by(@bindings) }
    and every prompt in @prompts { declares(@situations, prompt.situation) }
}

spec fn Edition.has_buttons_of(self, control: controls.Control) -> Bool {
  @buttons.has(control.button) and every modifier in control.modifiers { @buttons.has(modifier) }
}

// From the player's side: whenever a prompt can be on screen, and whatever else is going on, they
// can do what it says on their controller, and that performs the action it promises and no other.
// This takes each control by itself. It doesn't say that two of them can be performed at once.
pub proof fn following_a_prompt_works(
  edition: Edition,
  prompt: Instruction,
  mention: Mention,
  now: List<Text>,
) {
  require edition.is_safe(), edition.prompts.has(prompt), prompt.controls.has(mention)
  require is_possible(edition.situations, now), is_active(now, prompt.situation)

  claim edition.has_buttons_of(mention.control)
  claim any binding in edition.bindings {
    is_active(now, binding.situation)
      and binding.control == mention.control
      and binding.action == mention.action
  }

  claim every binding in edition.bindings {
    if is_active(now, binding.situation) and sets_off(mention.control, binding.control) {
      binding.action == mention.action
    }
  }

  // Holding other buttons does no harm, unless an active binding uses one of them as a modifier.
  claim every input: Input {
    if is_read_as(edition.bindings, now, input, mention.control) {
      every binding in edition.bindings {
        if fires(edition.bindings, now, input, binding) { binding.action == mention.action }
      } and any binding in edition.bindings { fires(edition.bindings, now, input, binding) }
    }
  }
}
