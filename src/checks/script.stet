// The script's problems that belong to no one platform.
part of checks

pub fn script_problems(draft: Draft) -> List<Problem> {
  claim result.is_empty() == (places_every_prompt(draft) and find_named_by_hand(draft).is_empty())

  var problems = List<Problem>()
  for prompt in draft.script.prompts {
    if not is_declared(draft.situations, prompt.situation) {
      problems.push(:prompt_in_unknown_situation(BadPlace {
        prompt: prompt.id,
        situation: prompt.situation,
      }))
    }

    // A misspelled platform would otherwise drop the prompt without a word.
    for platform in prompt.platforms {
      if not draft.platforms.any(known => known.name == platform) {
        problems.push(:prompt_for_unknown_platform(BadTarget { prompt: prompt.id, platform }))
      }
    }
  }

  problems + find_named_by_hand(draft)
}

// Every layout's buttons count, even that of a platform which the prompt isn't for.
fn find_named_by_hand(draft: Draft) -> List<Problem> {
  buttons = Set<Text>.of(draft.platforms.flat_map(platform => platform.layout.buttons))
  draft.script.prompts
    .filter(prompt => names_a_button(prompt.text, draft.script.wording, buttons))
    .map(prompt => Problem.named_by_hand(BadText { prompt: prompt.id }))
}
