// One translation's problems, each of which has its `language`.
part of checks

pub fn translation_problems(draft: Draft, language: TargetLanguage) -> List<Problem> {
  claim result.is_empty() == works_in(draft, language)

  translated_script_problems(draft, language)
    + draft.platforms.flat_map(platform => translated_control_problems(language, platform))
}

// A translation's problems that belong to no one platform.
pub fn translated_script_problems(draft: Draft, language: TargetLanguage) -> List<Problem> {
  claim result.is_empty() == is_translated_into(draft, language)

  buttons = button_names_in(draft, language)
  var problems =
    draft.script.prompts.filter_map(prompt => translated_prompt_problem(language, prompt, buttons))
  if language.name == draft.script.language {
    problems.push(:duplicate_language(BadLanguage { language: language.name }))
  }

  problems
}

fn translated_prompt_problem(
  language: TargetLanguage,
  prompt: Prompt,
  buttons: Set<Text>,
) -> Problem? {
  claim (result is none) == has_words_for(language, prompt, buttons)

  bad = BadText { language: language.name, prompt: prompt.id }
  text = language.translation.text_for(prompt) catch reason {
    return match reason {
      :missing => :missing_translation(bad)
      :stale => :stale_translation(bad)
      :different_actions => :different_actions(bad)
    }
  }

  if names_a_button(text, language.translation.wording, buttons) {
    :named_by_hand(bad)
  } else {
    none
  }
}

// Every layout's buttons, under both their own names and their translated ones.
fn button_names_in(draft: Draft, language: TargetLanguage) -> Set<Text> {
  Set.of(draft.platforms.flat_map(platform => {
    names = language.translation.names_on(platform.name)
    platform.layout.buttons.map(button => Text(button))
      + platform.layout.buttons.filter_map(button => names.get(button))
  }))
}

// The problems with how the translation puts one platform's controls into words.
pub fn translated_control_problems(language: TargetLanguage, platform: Platform) -> List<Problem> {
  claim result.is_empty() == is_legible_in(language, platform)

  legibility_problems(platform, Vocabulary {
    wording: language.translation.wording,
    language: language.name,
    names: language.translation.names_on(platform.name),
  })
}
