// A script's prompts in another language.
import json { Json }
import ./controls { ButtonNames }
import ./names { are_distinct, Name }
import ./prompts { in_words, Instruction, Prompt, Wording }
import ./templates { actions_in, filled_in, named_in, Template }

// `source` is the script's text as the translator saw it.
pub data TranslatedPrompt is Json { id: Name, source: Template, text: Template }

pub type TranslatedPrompts = List<TranslatedPrompt>
  where it.size <= 1_000, "must have at most 1,000 prompts",
    are_distinct(it.map(prompt => prompt.id)), "must not repeat an id"

pub type NamesByPlatform = Map<Name, ButtonNames>
  where it.size <= 8, "must have at most 8 platforms"

// What a writer saves for one language, with actions still in braces. It may have entries for
// prompts, platforms and buttons that the draft lacks.
pub data Translation is Json {
  wording: Wording,
  prompts: TranslatedPrompts,
  button_names: NamesByPlatform = Map(),
}

pub fn Translation.names_on(self, platform: Str) -> ButtonNames {
  // The claims about texts call this too, so only this one would notice a mistake in it.
  claim if @button_names.has(platform) {
    result == @button_names[platform]
  } else {
    result.is_empty()
  }

  @button_names.get(platform) else Map()
}

// Why a translation has no text for one of the script's prompts.
pub type Untranslated = missing | stale | different_actions

pub fn Translation.text_for(self, prompt: Prompt) -> Template {
  claim succeeds == @has_text_for(prompt)
  claim if succeeds {
    any entry in @prompts { entry.translates(prompt) and entry.text == result }
  }

  found = @prompts.first_where(entry => entry.id == prompt.id) else fail Untranslated.missing
  if found.source != prompt.text { fail Untranslated.stale }
  if not name_same_actions(found.text, prompt.text) { fail Untranslated.different_actions }
  found.text
}

fn name_same_actions(a: Template, b: Template) -> Bool {
  claim result == have_same_actions(a, b)

  (ours, theirs) = (actions_in(a), actions_in(b))
  ours.all(action => theirs.has(action)) and theirs.all(action => ours.has(action))
}

// All that a language changes in a filled-in prompt. It has no controls of its own: `order` has the
// position, among the original's, of each one that its text names.
pub data Rewording { text: Text, order: List<Size> }

// `original` is the prompt as it's filled in for one platform, and `names` are that platform's.
pub fn Translation.reword(
  self,
  prompt: Prompt,
  original: Instruction,
  names: ButtonNames,
) -> Rewording {
  claim succeeds == @has_text_for(prompt)
  claim if succeeds {
    any entry in @prompts {
      entry.translates(prompt) and result.renders(original, entry.text, @wording, names)
    }
  }

  template = @text_for(prompt)
  order = actions_in(template).map(action => position_of(action, original))
  phrases = order.map(at => @wording.describe(original.controls[at].control, names))
  prove phrases == order
    .map(at => original.controls[at])
    .map(mention => in_words(@wording, mention.control, names))
  rewording = Rewording { text: templates.fill(template, phrases), order }
  prove rewording.renders(original, template, @wording, names)
  rewording
}

fn position_of(action: Str, original: Instruction) -> Size {
  claim result < original.controls.size and original.controls[result].action == action

  original.controls.find_where(mention => mention.action == action)
    else panic("both texts name the same actions")
}

pub fn Rewording.applied_to(self, original: Instruction) -> Instruction {
  claim @turns(original, result)

  Instruction { ..original, text: @text, controls: @order.map(at => original.controls[at]) }
}

// What follows is the claims' own account of a translation.

pub spec fn Translation.has_text_for(self, prompt: Prompt) -> Bool {
  any entry in @prompts { entry.translates(prompt) }
}

// It was made from this prompt's very text, and names the same actions.
pub spec fn TranslatedPrompt.translates(self, prompt: Prompt) -> Bool {
  @id == prompt.id and @source == prompt.text and have_same_actions(@text, prompt.text)
}

spec fn have_same_actions(a: [u8], b: [u8]) -> Bool {
  opaque

  every action in named_in(a) { named_in(b).has(action) }
    and every action in named_in(b) { named_in(a).has(action) }
}

// Its text is the translator's, with the original's control for each action, in these words, where
// that action's braces were.
pub spec fn Rewording.renders(
  self,
  original: Instruction,
  text: Template,
  wording: Wording,
  names: ButtonNames,
) -> Bool {
  opaque

  if not every at in @order { at < original.controls.size } { return false }

  mentions = @order.map(at => original.controls[at])
  mentions.map(mention => mention.action) == named_in(text)
    and @text == filled_in(text, mentions.map(mention => in_words(wording, mention.control, names)))
}

// `shown` is the same prompt as the original, with this text and the controls that it picks.
pub spec fn Rewording.turns(self, original: Instruction, shown: Instruction) -> Bool {
  shown.id == original.id
    and shown.situation == original.situation
    and shown.text == @text
    and shown.controls.size == @order.size
    and every i, at in @order {
      at < original.controls.size and shown.controls[i] == original.controls[at]
    }
}
