// A script's prompts in another language.
import json { Json }
import ./controls { ButtonNames }
import ./names { are_distinct, Name }
import ./prompts { Wording }
import ./templates { Template }

// `source` is the script's text as the translator saw it.
pub data TranslatedPrompt is Json { id: Name, source: Template, text: Template }

pub type TranslatedPrompts = List<TranslatedPrompt>
  where it.size <= 1_000, "must have at most 1,000 prompts",
    are_distinct(it.map(prompt => prompt.id)), "must not repeat an id"

pub type NamesByPlatform = Map<Name, ButtonNames>
  where it.size <= 8, "must have at most 8 platforms"

// It may have entries for prompts, platforms and buttons that the draft lacks.
pub data Translation is Json {
  wording: Wording,
  prompts: TranslatedPrompts,
  button_names: NamesByPlatform = Map(),
}
