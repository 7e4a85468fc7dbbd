// Building the editions that a release of a draft would have.
part of editions

// What comes of building a draft. If it's ready, there's an edition for each of its platforms.
pub type Outcome = ready(List<Edition>) | has_problems | too_large

spec fn Outcome.is_right_for(self, draft: Draft) -> Bool {
  match self {
    :ready(editions) => is_sound(draft) and are_editions_of(editions, draft)
    :has_problems => not is_sound(draft)
    :too_large => not draft.translations.is_empty()
  }
}

// A draft and its outcome. That's built ahead of the change that saves it, which compares this
// draft with the one that's stored by then.
pub type Candidate { pub readonly draft: Draft, pub readonly outcome: Outcome }
  claim @outcome.is_right_for(@draft)

pub fn Candidate.new(take draft: Draft) -> Candidate {
  claim result.draft == draft

  outcome = build_editions(draft)
  Candidate { draft, outcome }
}

pub fn Candidate.is_of(self, draft: Draft) -> Bool {
  claim if result and @outcome is :ready(editions) { are_editions_of(editions, draft) }

  if @draft != draft { return false }
  proof if @outcome is :ready(editions) { equal_drafts_share_editions(editions, @draft, draft) }
  true
}

// The store's `max_change_bytes`, which is the most that it saves in one change.
const max_release_bytes = 64 << 20

pub fn build_editions(draft: Draft) -> Outcome {
  claim result.is_right_for(draft)

  if not script_problems(draft).is_empty() { return :has_problems }
  if not draft.translations.all(language => translation_problems(draft, language).is_empty()) {
    return :has_problems
  }

  var editions = List<Edition>(), translated_bytes = 0
  for platform in draft.platforms {
    edition = edition_of(draft, platform) else return :has_problems
    for translated in edition.translations {
      // The store would refuse this much anyway, and building the rest could take more memory than
      // a request has.
      translated_bytes += translated.prompts.sum(prompt => prompt.text.size)
      if translated_bytes > max_release_bytes { return :too_large }
    }

    editions.push(edition)
  }

  :ready(editions)
}

fn edition_of(draft: Draft, platform: Platform) -> Edition? {
  proved require places_every_prompt(draft)
  proved require every language in draft.translations { works_in(draft, language) }
  claim (result is not none) == works_on(draft, platform)
  claim if result is some(edition) { edition.is_for(draft, platform) }

  checked = check_platform(draft, platform)
  if not checked.problems.is_empty() { return none }

  translations = draft.translations.map(
    language => Frozen.of(translated_into(language, draft.script, platform, checked.prompts))
  )
  Edition {
    platform: platform.name,
    situations: draft.situations,
    buttons: platform.layout.buttons,
    bindings: platform.layout.bindings,
    prompts: checked.prompts,
    language: draft.script.language,
    translations,
  }
}

// `originals` are all of the script's prompts for the platform, filled in.
fn translated_into(
  language: TargetLanguage,
  script: Script,
  platform: Platform,
  originals: [Instruction],
) -> ReleasedTranslation {
  claim result.language == language.name
  claim result.is_from(language.translation, script, platform.name, originals)

  names = language.translation.names_on(platform.name)
  var prompts = List<Rewording>()
  for at, prompt in script.prompts_for(platform.name) {
    rewording = language.translation.reword(prompt, originals[at], names) catch _ {
      panic("a translation with no problems has every prompt")
    }

    prompts.push(rewording)
  }

  ReleasedTranslation { language: language.name, prompts }
}
