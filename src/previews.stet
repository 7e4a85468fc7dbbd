// What a writer sees of a draft on one platform, in one language.
import ./checks {
  check_platform, script_problems, translated_control_problems, translated_script_problems,
}
import ./drafts { Draft, Platform }
import ./names { Name }
import ./problems { Problem }
import ./prompts { Instruction, Script }
import ./translations { Translation, Untranslated }

// The prompts that can be filled in, and every problem but other platforms' and other
// translations'.
pub data Preview { prompts: List<Instruction>, problems: List<Problem> }

// It's none if the draft lacks that language.
pub fn preview_of(draft: Draft, platform: Platform, wanted: Name) -> Preview? {
  found = draft.translations.first_where(language => language.name == wanted)
  if found is none and wanted != draft.script.language { return none }

  checked = check_platform(draft, platform)
  var problems = script_problems(draft) + checked.problems, prompts = take checked.prompts
  if found is some(language) {
    problems += translated_script_problems(draft, language)
    problems += translated_control_problems(language, platform)

    // A translation into the script's own language is checked, but its prompts aren't shown.
    if wanted != draft.script.language {
      prompts = translatable_prompts(prompts, draft.script, language.translation, platform)
    }
  }

  Preview { prompts, problems }
}

// Rewords the filled-in prompts, leaving out those that the translation has no text for.
fn translatable_prompts(
  originals: [Instruction],
  script: Script,
  translation: Translation,
  platform: Platform,
) -> List<Instruction> {
  names = translation.names_on(platform.name)
  script.prompts.filter_map(prompt => {
    original = try originals.first_where(filled => filled.id == prompt.id)
    rewording = translation.reword(prompt, original, names) catch Untranslated(_) { return none }
    rewording.applied_to(original)
  })
}
