// What a game build gets: one platform's layout, with the prompts that were filled in from it.
part proofs/editions, proofs/languages

import server/store
import ./checks {
  check_platform, is_sound, places_every_prompt, script_problems, translation_problems, works_in,
  works_on,
}
import ./controls { Button, ButtonNames, sets_off }
import ./drafts { Draft, Platform, TargetLanguage }
import ./holds { can_be_held_through, input_of, is_held_in, is_on_the_way, needs }
import ./layouts { Binding, fires, Input, is_read_as, is_unambiguous, Layout }
import ./prompts { binds, in_words, Instruction, Mention, Script, undetermined, Wording }
import ./situations { declares, is_active, is_possible, Situation }
import ./templates { named_in, Template }
import ./translations { Rewording, Translation }
import ./names { Name }

// Only `edition_of` makes one, and nothing can edit one. It keeps the finished text, so that a
// later version of this service can't reword what was released. `prompts` are in `language`.
pub type Edition {
  pub readonly platform: Text,
  pub readonly situations: List<Situation>,
  pub readonly buttons: List<Button>,
  pub readonly bindings: List<Binding>,
  pub readonly prompts: List<Instruction>,
  pub readonly language: Name = undetermined,
  // These are frozen so that a fetch doesn't copy every language.
  pub readonly translations: List<Frozen<ReleasedTranslation>> = [],
}

pub Edition is store.Row

// What a release keeps of a Translation on one platform: each of the edition's prompts, in order,
// with its controls filled in.
pub data ReleasedTranslation { language: Name, prompts: List<Rewording> }

// The edition in just this language, or in just the script's if it lacks that.
pub fn Edition.in_language(take self, wanted: Name?) -> Edition {
  claim result.shows(self, wanted)

  found = @translations.first_where(translated => translated.language == wanted)
    else return Edition { ..self, translations: [] }
  prompts = List.filled_by(@prompts.size, at => found.prompts[at].applied_to(@prompts[at]))
  Edition { ..self, prompts, language: found.language, translations: [] }
}

// A draft and its editions. Those are built ahead of the change that saves them, which compares
// this draft with the one that's stored by then.
pub type Candidate {
  pub readonly draft: Draft,
  pub readonly is_too_large: Bool = false,
  built: List<Edition>?,
}
  claim (@built is not none) == (is_sound(@draft) and not @is_too_large)
  claim if @draft.translations.is_empty() { not @is_too_large }
  claim if @built is some(editions) { are_editions_of(editions, @draft) }

pub fn Candidate.new(take draft: Draft) -> Candidate {
  claim result.draft == draft

  built = editions_of(draft) catch TooLarge(_) {
    return Candidate { draft, is_too_large: true, built: none }
  }

  Candidate { draft, built }
}

pub fn Candidate.editions(self) -> read List<Edition>? {
  claim (result is not none) == (is_sound(@draft) and not @is_too_large)
  claim if result is some(editions) { are_editions_of(editions, @draft) }

  @built
}

pub fn Candidate.is_of(self, draft: Draft) -> Bool {
  claim if result and @editions() is some(editions) { are_editions_of(editions, draft) }

  if @draft != draft { return false }
  proof if @built is some(editions) { equal_drafts_share_editions(editions, @draft, draft) }
  true
}

// The store's `max_change_bytes`, which is the most that it saves in one change.
const max_release_bytes = 64 << 20

// The translated texts alone are more than the store would save. Building the rest of them could
// take more memory than a request has.
pub data TooLarge {}

// An edition for each of the draft's platforms, or none if the draft has any problem.
pub fn editions_of(draft: Draft) -> List<Edition>? {
  claim if draft.translations.is_empty() { succeeds }
  claim if succeeds { (result is not none) == is_sound(draft) }
  claim if succeeds and result is some(editions) { are_editions_of(editions, draft) }

  if not script_problems(draft).is_empty() { return none }
  if not draft.translations.all(language => translation_problems(draft, language).is_empty()) {
    return none
  }

  var editions = List<Edition>(), translated_bytes = 0
  for platform in draft.platforms {
    edition = try edition_of(draft, platform)
    for translated in edition.translations {
      translated_bytes += translated.prompts.sum(prompt => prompt.text.size)
      if translated_bytes > max_release_bytes { fail TooLarge {} }
    }

    editions.push(edition)
  }

  editions
}

fn edition_of(draft: Draft, platform: Platform) -> Edition? {
  proved require places_every_prompt(draft)
  proved require every language in draft.translations { works_in(draft, language) }
  claim (result is not none) == works_on(draft, platform)
  claim if result is some(edition) { edition.is_for(draft, platform) }

  checked = check_platform(draft, platform)
  if not checked.problems.is_empty() { return none }

  translations = draft.translations.map(
    language => Frozen.of(translated_into(language, draft.script, platform, checked.prompts))
  )
  Edition {
    platform: platform.name,
    situations: draft.situations,
    buttons: platform.layout.buttons,
    bindings: platform.layout.bindings,
    prompts: checked.prompts,
    language: draft.script.language,
    translations,
  }
}

// `originals` are all of the script's prompts for the platform, filled in.
fn translated_into(
  language: TargetLanguage,
  script: Script,
  platform: Platform,
  originals: [Instruction],
) -> ReleasedTranslation {
  claim result.language == language.name
  claim result.is_from(language.translation, script, platform.name, originals)

  names = language.translation.names_on(platform.name)
  var prompts = List<Rewording>()
  for at, prompt in script.prompts_for(platform.name) {
    rewording = language.translation.reword(prompt, originals[at], names) catch _ {
      panic("a translation with no problems has every prompt")
    }

    prompts.push(rewording)
  }

  ReleasedTranslation { language: language.name, prompts }
}

pub spec fn are_editions_of(editions: [Edition], draft: Draft) -> Bool {
  opaque

  editions.size == draft.platforms.size
    and every i in 0..editions.size { editions[i].is_for(draft, draft.platforms[i]) }
}

pub spec fn Edition.is_for(self, draft: Draft, platform: Platform) -> Bool {
  @is_safe()
    and @platform == platform.name
    and @situations == draft.situations
    and @has_layout(platform.layout)
    and @has_script(draft.script)
    and @translations.size == draft.translations.size
    and every i, language in draft.translations {
      @translations[i].language == language.name
        and language.name != @language
        and @translations[i].is_from(language.translation, draft.script, platform.name, @prompts)
    }
}

// It rewords each of the script's prompts for the platform, by a translation of its current text.
pub spec fn ReleasedTranslation.is_from(
  self,
  translation: Translation,
  script: Script,
  platform: Str,
  originals: [Instruction],
) -> Bool {
  opaque

  wanted = script.prompts_on(platform)
  names = translation.names_on(platform)
  @prompts.size == wanted.size and wanted.size <= originals.size and every i in 0..wanted.size {
    any entry in translation.prompts {
      entry.translates(wanted[i])
        and @prompts[i].renders(originals[i], entry.text, translation.wording, names)
    }
  }
}

pub spec fn Edition.has_layout(self, layout: Layout) -> Bool {
  @buttons == layout.buttons and @bindings == layout.bindings
}

// It has all of the script's prompts for its platform, filled in from its own bindings.
pub spec fn Edition.has_script(self, script: Script) -> Bool {
  opaque

  @language == script.language
    and script.is_rendered_by(@prompts, @platform)
    and every prompt in @prompts { prompt.has_best_of(@bindings) }
}

pub spec fn Edition.is_safe(self) -> Bool {
  is_unambiguous(@situations, @bindings)
    and every binding in @bindings { @has_buttons_of(binding.control) }
    and every binding in @bindings { declares(@situations, binding.situation) }
    and every prompt in @prompts { prompt.is_backed_by(@bindings) }
    and every prompt in @prompts { declares(@situations, prompt.situation) }
    and every prompt in @prompts { can_be_held_through(@situations, @bindings, prompt) }
}

spec fn Edition.has_buttons_of(self, control: controls.Control) -> Bool {
  @buttons.has(control.button) and every modifier in control.modifiers { @buttons.has(modifier) }
}

// This is what someone gets who asks for a stored edition in a language.
pub spec fn Edition.shows(self, stored: Edition, wanted: Name?) -> Bool {
  opaque

  has_words = if any translated in stored.translations { translated.language == wanted } {
    @language == wanted
      and @prompts.size == stored.prompts.size
      and any translated in stored.translations {
        translated.language == wanted
          and @prompts.size <= translated.prompts.size
          and every i, shown in @prompts { translated.prompts[i].turns(stored.prompts[i], shown) }
      }
  } else {
    @language == stored.language and @prompts == stored.prompts
  }

  has_words
    and @platform == stored.platform
    and @situations == stored.situations
    and @buttons == stored.buttons
    and @bindings == stored.bindings
}

// So the two proofs about following a prompt, below, hold in whatever language it's fetched.
pub proof fn every_language_is_safe(stored: Edition, wanted: Name?, shown: Edition) {
  require stored.is_safe(), shown.shows(stored, wanted)

  claim shown.is_safe()

  // A translated prompt only picks from the controls of its original, which are safe.
  prove every i, prompt in shown.prompts { has_no_other_control(prompt, stored.prompts[i]) }
}

// The prompt is in the same situation as the other, which gives each of its actions the same
// control.
spec fn has_no_other_control(prompt: Instruction, other: Instruction) -> Bool {
  prompt.situation == other.situation
    and every mention in prompt.controls { other.controls.has(mention) }
}

// Players in every language are taught the same: none misses a prompt or an action, or is told
// another control.
pub proof fn every_language_teaches_the_same(
  draft: Draft,
  platform: Platform,
  stored: Edition,
  wanted: Name?,
  shown: Edition,
  at: Size,
) {
  require stored.is_for(draft, platform), shown.shows(stored, wanted)

  claim shown.prompts.size == stored.prompts.size
  claim if at < stored.prompts.size {
    shown.prompts[at].id == stored.prompts[at].id
      and has_no_other_control(shown.prompts[at], stored.prompts[at])
      and has_no_other_control(stored.prompts[at], shown.prompts[at])
  }

  if at < stored.prompts.size {
    prove every i, translated in stored.translations {
      at < translated.prompts.size
        and if translated.prompts[at].turns(stored.prompts[at], shown.prompts[at]) {
          has_no_other_control(stored.prompts[at], shown.prompts[at])
        }
    } by {
      a_translation_drops_no_control(
        stored,
        draft.script,
        draft.translations[i].translation,
        translated.value,
        at,
        shown.prompts[at],
      )
    }
  }
}

// From the player's side: whenever a prompt can be on screen, and whatever else is going on, they
// can do what it says on their controller, and that performs the action it promises and no other.
// This takes each control by itself. It doesn't say that two of them can be performed at once.
pub proof fn following_a_prompt_works(
  edition: Edition,
  prompt: Instruction,
  mention: Mention,
  now: List<Text>,
) {
  require edition.is_safe(), edition.prompts.has(prompt), prompt.controls.has(mention)
  require is_possible(edition.situations, now), is_active(now, prompt.situation)

  claim edition.has_buttons_of(mention.control)
  claim any binding in edition.bindings {
    is_active(now, binding.situation)
      and binding.control == mention.control
      and binding.action == mention.action
  }

  claim every binding in edition.bindings {
    if is_active(now, binding.situation) and sets_off(mention.control, binding.control) {
      binding.action == mention.action
    }
  }

  // Holding other buttons does no harm, unless an active binding combines one with this button.
  claim every input: Input {
    if is_read_as(edition.bindings, now, input, mention.control) {
      every binding in edition.bindings {
        if fires(edition.bindings, now, input, binding) { binding.action == mention.action }
      } and any binding in edition.bindings { fires(edition.bindings, now, input, binding) }
    }
  }
}

// Nor does following it end its situation, whichever hold the player is keeping down. They never
// have to let go of that, and the held action goes on as each of the prompt's buttons goes down.
pub proof fn following_a_prompt_ends_no_hold(
  edition: Edition,
  prompt: Instruction,
  mention: Mention,
  held: Mention,
  now: List<Text>,
  down: List<Text>,
) {
  require edition.is_safe(), edition.prompts.has(prompt), prompt.controls.has(mention)
  require is_possible(edition.situations, now), is_active(now, prompt.situation)
  require is_held_in(edition.situations, edition.bindings, prompt.situation, held)
  require is_on_the_way(down, held.control, mention.control)

  claim if mention.control.press is :tap { not needs(held.control, mention.control.button) }
  claim edition.performs_only(now, input_of(held.control, down), held.action)

  // The hold doesn't keep the prompt's action from being performed, or turn it into another.
  claim if every modifier in mention.control.modifiers { down.has(modifier) } {
    edition.performs_only(now, input_of(mention.control, down), mention.action)
  }

  // The other buttons that are down are modifiers, which trigger no third action either.
  claim every binding in edition.bindings {
    is_down = held.control.modifiers.has(binding.control.button)
      or mention.control.modifiers.has(binding.control.button)
    if is_down and is_active(now, binding.situation) {
      binding.action == held.action or binding.action == mention.action
    }
  }

  holds.suits_this_hold(edition.situations, edition.bindings, prompt, mention, held, now, down)
  a_bound_control_performs(edition, prompt.situation, held, now, input_of(held.control, down))
  a_bound_control_performs(edition, prompt.situation, mention, now, input_of(mention.control, down))
}

proof fn a_bound_control_performs(
  edition: Edition,
  situation: Text,
  mention: Mention,
  now: List<Text>,
  input: Input,
) {
  require is_unambiguous(edition.situations, edition.bindings)
  require is_possible(edition.situations, now), is_active(now, situation)
  require any binding in edition.bindings {
    binds(binding, situation, mention.action) and binding.control == mention.control
  }

  claim if is_read_as(edition.bindings, now, input, mention.control) {
    edition.performs_only(now, input, mention.action)
  }

  claim every binding in edition.bindings {
    if is_active(now, binding.situation) and sets_off(mention.control, binding.control) {
      binding.action == mention.action
    }
  }
}

spec fn Edition.performs_only(self, now: [Text], input: Input, action: Text) -> Bool {
  any binding in @bindings { fires(@bindings, now, input, binding) }
    and every binding in @bindings {
      if fires(@bindings, now, input, binding) { binding.action == action }
    }
}
