// Building the editions that a release of a draft would have.
part of editions

// A draft and its editions. Those are built ahead of the change that saves them, which compares
// this draft with the one that's stored by then.
pub type Candidate {
  pub readonly draft: Draft,
  pub readonly is_too_large: Bool = false,
  built: List<Edition>?,
}
  claim (@built is not none) == (is_sound(@draft) and not @is_too_large)
  claim if @draft.translations.is_empty() { not @is_too_large }
  claim if @built is some(editions) { are_editions_of(editions, @draft) }

pub fn Candidate.new(take draft: Draft) -> Candidate {
  claim result.draft == draft

  built = editions_of(draft) catch TooLarge(_) {
    return Candidate { draft, is_too_large: true, built: none }
  }

  Candidate { draft, built }
}

pub fn Candidate.editions(self) -> read List<Edition>? {
  claim (result is not none) == (is_sound(@draft) and not @is_too_large)
  claim if result is some(editions) { are_editions_of(editions, @draft) }

  @built
}

pub fn Candidate.is_of(self, draft: Draft) -> Bool {
  claim if result and @editions() is some(editions) { are_editions_of(editions, draft) }

  if @draft != draft { return false }
  proof if @built is some(editions) { equal_drafts_share_editions(editions, @draft, draft) }
  true
}

// The store's `max_change_bytes`, which is the most that it saves in one change.
const max_release_bytes = 64 << 20

// The translated texts alone are more than the store would save. Building the rest of them could
// take more memory than a request has.
pub data TooLarge {}

// An edition for each of the draft's platforms, or none if the draft has any problem.
pub fn editions_of(draft: Draft) -> List<Edition>? {
  claim if draft.translations.is_empty() { succeeds }
  claim if succeeds { (result is not none) == is_sound(draft) }
  claim if succeeds and result is some(editions) { are_editions_of(editions, draft) }

  if not script_problems(draft).is_empty() { return none }
  if not draft.translations.all(language => translation_problems(draft, language).is_empty()) {
    return none
  }

  var editions = List<Edition>(), translated_bytes = 0
  for platform in draft.platforms {
    edition = try edition_of(draft, platform)
    for translated in edition.translations {
      translated_bytes += translated.prompts.sum(prompt => prompt.text.size)
      if translated_bytes > max_release_bytes { fail TooLarge {} }
    }

    editions.push(edition)
  }

  editions
}

fn edition_of(draft: Draft, platform: Platform) -> Edition? {
  proved require places_every_prompt(draft)
  proved require every language in draft.translations { works_in(draft, language) }
  claim (result is not none) == works_on(draft, platform)
  claim if result is some(edition) { edition.is_for(draft, platform) }

  checked = check_platform(draft, platform)
  if not checked.problems.is_empty() { return none }

  translations = draft.translations.map(
    language => Frozen.of(translated_into(language, draft.script, platform, checked.prompts))
  )
  Edition {
    platform: platform.name,
    situations: draft.situations,
    buttons: platform.layout.buttons,
    bindings: platform.layout.bindings,
    prompts: checked.prompts,
    language: draft.script.language,
    translations,
  }
}

// `originals` are all of the script's prompts for the platform, filled in.
fn translated_into(
  language: TargetLanguage,
  script: Script,
  platform: Platform,
  originals: [Instruction],
) -> ReleasedTranslation {
  claim result.language == language.name
  claim result.is_from(language.translation, script, platform.name, originals)

  names = language.translation.names_on(platform.name)
  var prompts = List<Rewording>()
  for at, prompt in script.prompts_for(platform.name) {
    rewording = language.translation.reword(prompt, originals[at], names) catch _ {
      panic("a translation with no problems has every prompt")
    }

    prompts.push(rewording)
  }

  ReleasedTranslation { language: language.name, prompts }
}
