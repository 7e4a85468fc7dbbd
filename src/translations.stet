// A script's prompts in another language.
import json { Json }
import ./controls { ButtonNames }
import ./names { are_distinct, Name }
import ./prompts { Instruction, Prompt, Wording }
import ./templates { actions_in, Template }

// `source` is the script's text as the translator saw it.
pub data TranslatedPrompt is Json { id: Name, source: Template, text: Template }

pub type TranslatedPrompts = List<TranslatedPrompt>
  where it.size <= 1_000, "must have at most 1,000 prompts",
    are_distinct(it.map(prompt => prompt.id)), "must not repeat an id"

pub type NamesByPlatform = Map<Name, ButtonNames>
  where it.size <= 8, "must have at most 8 platforms"

// It may have entries for prompts, platforms and buttons that the draft lacks.
pub data Translation is Json {
  wording: Wording,
  prompts: TranslatedPrompts,
  button_names: NamesByPlatform = Map(),
}

pub fn Translation.names_on(self, platform: Name) -> ButtonNames {
  @button_names.get(platform) else Map()
}

// Why a translation has no text for one of the script's prompts.
pub type Untranslated = missing | stale | different_actions

pub fn Translation.text_for(self, prompt: Prompt) -> Template {
  found = @prompts.first_where(entry => entry.id == prompt.id) else fail Untranslated.missing
  if found.source != prompt.text { fail Untranslated.stale }
  if not name_same_actions(found.text, prompt.text) { fail Untranslated.different_actions }
  found.text
}

fn name_same_actions(a: Template, b: Template) -> Bool {
  (ours, theirs) = (actions_in(a), actions_in(b))
  ours.all(action => theirs.has(action)) and theirs.all(action => ours.has(action))
}

// All that a language changes in a filled-in prompt. It has no controls of its own: `order` has the
// position, among the original's, of each one that its text names.
pub data Rewording { text: Text, order: List<Size> }

// `original` is the prompt as it's filled in for one platform, and `names` are that platform's.
pub fn Translation.reword(
  self,
  prompt: Prompt,
  original: Instruction,
  names: ButtonNames,
) -> Rewording {
  template = @text_for(prompt)
  order = actions_in(template).map(action => position_of(action, original))
  phrases = order.map(at => @wording.describe(original.controls[at].control, names))
  Rewording { text: templates.fill(template, phrases), order }
}

fn position_of(action: Str, original: Instruction) -> Size {
  original.controls.find_where(mention => mention.action == action)
    else panic("both texts name the same actions")
}

pub fn Rewording.applied_to(self, original: Instruction) -> Instruction {
  Instruction { ..original, text: @text, controls: @order.map(at => original.controls[at]) }
}
