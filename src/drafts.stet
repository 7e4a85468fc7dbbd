// A game's work in progress, and the problems that keep it from being released.
import ./by_hand { names_a_button }
import ./controls { Button, name_of }
import ./holds {
  Break, breaks_no_hold, can_be_held_through, find_breaks, is_unbound_hold, lacks_hold,
}
import ./layouts { Binding, find_clashes, is_unambiguous, Layout }
import ./legibility { is_legible, legibility_problems, Vocabulary }
import ./names { look_of, Name }
import ./problems {
  BadBinding, BadHold, BadLanguage, BadMention, BadPlace, BadTarget, BadText, Clashing, Problem,
}
import ./prompts { Instruction, Prompt, Script, Wording }
import ./situations { declares, is_declared, Situations }
import ./translations { Translation, Untranslated }

pub data Platform { name: Name, layout: Layout }

// A language that the script is translated into. A Translation is stored under that name, and
// doesn't have it.
pub data TargetLanguage { name: Name, translation: Translation }

// Different people edit these parts at different times, so they needn't agree until a release.
pub data Draft {
  situations: Situations,
  platforms: List<Platform>,
  script: Script,
  translations: List<TargetLanguage> = [],
}

// The script's language, and then each translation's.
pub fn Draft.languages(self) -> List<Name> {
  [@script.language] + @translations.map(language => language.name)
}

// Finding a platform's problems takes filling in its prompts, so a check keeps those that it could.
pub data PlatformCheck { prompts: List<Instruction>, problems: List<Problem> }

pub fn Draft.check_platform(self, platform: Platform) -> PlatformCheck {
  claim every prompt in result.prompts { prompt.is_backed_by(platform.layout.bindings) }
  claim every prompt in result.prompts { prompt.has_best_of(platform.layout.bindings) }
  claim result.problems.is_empty() == @works_on(platform)
  claim if result.problems.is_empty() { @script.is_rendered_by(result.prompts, platform.name) }
  claim if result.problems.is_empty() {
    every prompt in result.prompts {
      can_be_held_through(@situations, platform.layout.bindings, prompt)
    }
  }

  wanted = @script.prompts_for(platform.name)
  (prompts, unbound_actions) = fill_in(wanted, platform, @script.wording)
  proof if unbound_actions.is_empty() {
    instructions_keep_holds(@situations, platform.layout.bindings, @script.wording, wanted, prompts)
  }

  problems = layout_problems(@situations, platform)
    + legibility_problems(platform, Vocabulary { wording: @script.wording })
    + unbound_actions
    + hold_problems(@situations, platform, wanted)
  PlatformCheck { prompts, problems }
}

// The prompts that can be filled in, and a problem for each of the others.
fn fill_in(
  prompts: [Prompt],
  platform: Platform,
  wording: Wording,
) -> (List<Instruction>, List<Problem>) {
  spec bindings = platform.layout.bindings
  claim every shown in result.0 { shown.is_backed_by(bindings) and shown.has_best_of(bindings) }
  claim result.1.is_empty() == every prompt in prompts { prompt.can_be_followed(bindings) }
  claim if result.1.is_empty() {
    result.0.size == prompts.size
      and every i in 0..prompts.size { result.0[i].renders(prompts[i], wording) }
  }

  var filled = List<Instruction>(), problems = List<Problem>()
  for at, prompt in prompts {
    invariant problems.is_empty() == every i in 0..at { prompts[i].can_be_followed(bindings) }
    invariant if problems.is_empty() {
      filled.size == at and every i in 0..at { filled[i].renders(prompts[i], wording) }
    }

    instruction = prompt.instruction(platform.layout.bindings, wording) catch unbound {
      problems.push(:unbound_action(BadMention {
        platform: platform.name,
        prompt: prompt.id,
        action: unbound.action,
      }))

      continue
    }

    filled.push(instruction)
  }

  (filled, problems)
}

pub data Preview { prompts: List<Instruction>, problems: List<Problem> }

// What a writer sees of one platform in one language, with the problems that hold on every platform
// too. It's none if the draft lacks that language.
pub fn Draft.preview_in(self, platform: Platform, name: Name) -> Preview? {
  found = @translations.first_where(language => language.name == name)
  if found is none and name != @script.language { return none }

  PlatformCheck { prompts: filled_in, problems } = @check_platform(platform)
  var preview = Preview { prompts: filled_in, problems: @script_problems() + problems }
  language = found else return preview
  preview.problems += @translation_problems(language)
    + legibility_problems(platform, language.vocabulary_on(platform))
  if name == @script.language { return preview }

  names = language.translation.names_on(platform.name)
  prompts = @script.prompts.filter_map(prompt => {
    original = try preview.prompts.first_where(filled => filled.id == prompt.id)
    rewording = language.translation.reword(prompt, original, names) catch Untranslated(_) {
      return none
    }

    rewording.applied_to(original)
  })

  Preview { ..preview, prompts }
}

fn hold_problems(all: Situations, platform: Platform, prompts: [Prompt]) -> List<Problem> {
  claim result.is_empty() == keep_every_hold(all, platform.layout.bindings, prompts)

  var problems = List<Problem>()
  for at, situation in all {
    invariant problems.is_empty() == every i in 0..at {
      every prompt in prompts {
        not lacks_hold(platform.layout.bindings, prompt.situation, all[i])
      }
    }

    if is_unbound_hold(situation, platform.layout.bindings, prompts) {
      problems.push(:unbound_hold(BadHold { platform: platform.name, situation: situation.name }))
    }
  }

  for Break { prompt, action } in find_breaks(all, platform.layout.bindings, prompts) {
    problems.push(:breaks_hold(BadMention { platform: platform.name, prompt, action }))
  }

  problems
}

fn layout_problems(all: Situations, platform: Platform) -> List<Problem> {
  claim result.is_empty() == is_playable(all, platform.layout)

  var problems = List<Problem>()
  for at, binding in platform.layout.bindings {
    invariant problems.is_empty()
      == every i in 0..at { is_usable(all, platform.layout, platform.layout.bindings[i]) }

    if not is_declared(all, binding.situation) {
      problems.push(:binding_in_unknown_situation(BadBinding { platform: platform.name, binding }))
    }

    if not platform.layout.can_perform(binding.control) {
      problems.push(:unknown_button(BadBinding { platform: platform.name, binding }))
    }
  }

  spec are_usable = problems.is_empty()
  clashes = find_clashes(all, platform.layout.bindings)
  proof if are_usable and clashes.first() is some(clash) {
    layouts.rivals_can_meet(all, platform.layout.bindings, clash.first, clash.second)
  }

  for clash in clashes {
    problems.push(:clash(Clashing {
      platform: platform.name,
      first: clash.first,
      second: clash.second,
    }))
  }

  problems
}

// The problems that belong to no one platform.
pub fn Draft.script_problems(self) -> List<Problem> {
  claim result.is_empty() == (@places_every_prompt() and @find_named_by_hand().is_empty())

  var problems = List<Problem>()
  for prompt in @script.prompts {
    if not is_declared(@situations, prompt.situation) {
      problems.push(:prompt_in_unknown_situation(BadPlace {
        prompt: prompt.id,
        situation: prompt.situation,
      }))
    }

    // A misspelled platform would otherwise drop the prompt without a word.
    for platform in prompt.platforms {
      if not @platforms.any(known => known.name == platform) {
        problems.push(:prompt_for_unknown_platform(BadTarget { prompt: prompt.id, platform }))
      }
    }
  }

  problems + @find_named_by_hand()
}

// Every layout's buttons count, even that of a platform which the prompt isn't for.
fn Draft.find_named_by_hand(self) -> List<Problem> {
  buttons = Set<Text>.of(@platforms.flat_map(platform => platform.layout.buttons))
  @script.prompts
    .filter(prompt => names_a_button(prompt.text, @script.wording, buttons))
    .map(prompt => Problem.named_by_hand(BadText { prompt: prompt.id }))
}

// A translation's problems that belong to no one platform.
fn Draft.translation_problems(self, language: TargetLanguage) -> List<Problem> {
  claim result.is_empty() == @is_translated_into(language)

  buttons = @button_names_in(language)
  var problems = @script.prompts.filter_map(prompt => language.problem_with(prompt, buttons))
  if language.name == @script.language {
    problems.push(:duplicate_language(BadLanguage { language: language.name }))
  }

  problems
}

// Every layout's buttons, under both their own names and their translated ones.
fn Draft.button_names_in(self, language: TargetLanguage) -> Set<Text> {
  Set.of(@platforms.flat_map(platform => {
    names = language.translation.names_on(platform.name)
    platform.layout.buttons.map(button => Text(button))
      + platform.layout.buttons.filter_map(button => names.get(button))
  }))
}

fn TargetLanguage.problem_with(self, prompt: Prompt, buttons: Set<Text>) -> Problem? {
  claim (result is none) == @has_words_for(prompt, buttons)

  bad = BadText { language: @name, prompt: prompt.id }
  text = @translation.text_for(prompt) catch reason {
    return match reason {
      :missing => :missing_translation(bad)
      :stale => :stale_translation(bad)
      :different_actions => :different_actions(bad)
    }
  }

  if names_a_button(text, @translation.wording, buttons) { :named_by_hand(bad) } else { none }
}

fn TargetLanguage.vocabulary_on(self, platform: Platform) -> Vocabulary {
  Vocabulary {
    wording: @translation.wording,
    language: @name,
    names: @translation.names_on(platform.name),
  }
}

// All of one translation's problems.
pub fn Draft.problems_in(self, language: TargetLanguage) -> List<Problem> {
  claim result.is_empty() == @works_in(language)

  @translation_problems(language) + @platforms.flat_map(
    platform => legibility_problems(platform, language.vocabulary_on(platform))
  )
}

pub fn Draft.problems(self) -> List<Problem> {
  claim result.is_empty() == @is_sound()

  @script_problems()
    + @platforms.flat_map(platform => @check_platform(platform).problems)
    + @translations.flat_map(language => @problems_in(language))
}

// All that a draft needs in order to be released, given that it has a platform.
pub spec fn Draft.is_sound(self) -> Bool {
  @places_every_prompt()
    and @find_named_by_hand().is_empty()
    and every platform in @platforms { @works_on(platform) }
    and every language in @translations { @works_in(language) }
}

// Whatever language a player reads, each of their buttons has a name that they can see.
pub proof fn a_sound_draft_shows_every_button(draft: Draft, platform: Platform, button: Button) {
  require draft.is_sound(), draft.platforms.has(platform), platform.layout.buttons.has(button)

  claim not look_of(button).is_empty()
  claim every language in draft.translations {
    not look_of(name_of(button, language.translation.names_on(platform.name))).is_empty()
  }

  prove every language in draft.translations { is_legible_in(language, platform) }
}

pub spec fn Draft.works_in(self, language: TargetLanguage) -> Bool {
  opaque

  @is_translated_into(language)
    and every platform in @platforms { is_legible_in(language, platform) }
}

// This doesn't call `vocabulary_on`, so that it would notice a mistake there.
spec fn is_legible_in(language: TargetLanguage, platform: Platform) -> Bool {
  is_legible(platform.layout, Vocabulary {
    wording: language.translation.wording,
    language: language.name,
    names: language.translation.names_on(platform.name),
  })
}

spec fn Draft.is_translated_into(self, language: TargetLanguage) -> Bool {
  language.name != @script.language and every prompt in @script.prompts {
    language.has_words_for(prompt, @button_names_in(language))
  }
}

spec fn TargetLanguage.has_words_for(self, prompt: Prompt, buttons: Set<Text>) -> Bool {
  opaque

  any entry in @translation.prompts {
    entry.translates(prompt) and not names_a_button(entry.text, @translation.wording, buttons)
  }
}

// Each prompt's situation exists, and so does each platform that it lists.
pub spec fn Draft.places_every_prompt(self) -> Bool {
  every prompt in @script.prompts {
    declares(@situations, prompt.situation) and every listed in prompt.platforms {
      any platform in @platforms { platform.name == listed }
    }
  }
}

pub spec fn Draft.works_on(self, platform: Platform) -> Bool {
  is_playable(@situations, platform.layout)
    and is_legible(platform.layout, Vocabulary { wording: @script.wording })
    and keep_every_hold(@situations, platform.layout.bindings, @script.prompts_on(platform.name))
    and every prompt in @script.prompts_on(platform.name) {
      prompt.can_be_followed(platform.layout.bindings)
    }
}

// Wherever one of these prompts appears, each held action has a control, which it doesn't break.
spec fn keep_every_hold(all: Situations, bindings: [Binding], prompts: [Prompt]) -> Bool {
  opaque

  every prompt in prompts {
    breaks_no_hold(all, bindings, prompt)
      and every outer in all { not lacks_hold(bindings, prompt.situation, outer) }
  }
}

proof fn instructions_keep_holds(
  all: Situations,
  bindings: [Binding],
  wording: Wording,
  prompts: [Prompt],
  shown: [Instruction],
) {
  require shown.size == prompts.size
  require every i in 0..shown.size {
    shown[i].renders(prompts[i], wording) and shown[i].has_best_of(bindings)
  }

  claim if keep_every_hold(all, bindings, prompts) {
    every prompt in shown { can_be_held_through(all, bindings, prompt) }
  }
}

pub spec fn is_playable(all: Situations, layout: Layout) -> Bool {
  is_unambiguous(all, layout.bindings)
    and every binding in layout.bindings { is_usable(all, layout, binding) }
}

// The binding's situation exists, and the controller has every button that it needs.
spec fn is_usable(all: Situations, layout: Layout, binding: Binding) -> Bool {
  declares(all, binding.situation)
    and layout.buttons.has(binding.control.button)
    and every modifier in binding.control.modifiers { layout.buttons.has(modifier) }
}
