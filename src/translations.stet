// A script's prompts in another language.
import json { Json }
import ./controls { ButtonNames }
import ./names { are_distinct, Name }
import ./prompts { Prompt, Wording }
import ./templates { actions_in, Template }

// `source` is the script's text as the translator saw it.
pub data TranslatedPrompt is Json { id: Name, source: Template, text: Template }

pub type TranslatedPrompts = List<TranslatedPrompt>
  where it.size <= 1_000, "must have at most 1,000 prompts",
    are_distinct(it.map(prompt => prompt.id)), "must not repeat an id"

pub type NamesByPlatform = Map<Name, ButtonNames>
  where it.size <= 8, "must have at most 8 platforms"

// It may have entries for prompts, platforms and buttons that the draft lacks.
pub data Translation is Json {
  wording: Wording,
  prompts: TranslatedPrompts,
  button_names: NamesByPlatform = Map(),
}

pub fn Translation.names_on(self, platform: Name) -> ButtonNames {
  @button_names.get(platform) else Map()
}

// Why a translation has no text for one of the script's prompts.
pub type Untranslated = missing | stale | different_actions

pub fn Translation.text_for(self, prompt: Prompt) -> Template {
  found = @prompts.first_where(entry => entry.id == prompt.id) else fail Untranslated.missing
  if found.source != prompt.text { fail Untranslated.stale }
  if not name_same_actions(found.text, prompt.text) { fail Untranslated.different_actions }
  found.text
}

fn name_same_actions(a: Template, b: Template) -> Bool {
  (ours, theirs) = (actions_in(a), actions_in(b))
  ours.all(action => theirs.has(action)) and theirs.all(action => ours.has(action))
}
