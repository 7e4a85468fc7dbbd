// The claims' own account of what a game's private rows hold. None of this runs.
part of state

spec fn State.situations_of(self, game: Text) -> List<Situation> {
  stored = @situations.row(game) else return []
  stored.read(private_rows.read_as(game)) else []
}

spec fn State.script_of(self, game: Text) -> Script? {
  (try @scripts.row(game)).read(private_rows.read_as(game))
}

spec fn State.layout_of(self, game: Text, platform: Text) -> Layout? {
  (try @layouts.row((game, platform))).read(private_rows.read_as(game))
}

type Translations = store.Table<(Text, Text), Private<Translation>>

spec fn translation_of(stored: Translations, game: Text, language: Text) -> Translation? {
  (try stored.row((game, language))).read(private_rows.read_as(game))
}

pub spec fn State.edition_of(self, game: Text, platform: Text, revision: Int) -> Edition? {
  (try @editions.row((game, platform, revision))).read(private_rows.read_as(game))
}

pub spec fn State.has_edition(self, game: Text, platform: Text, revision: Int) -> Bool {
  @editions.row((game, platform, revision)) is not none
}

pub spec fn State.key_platforms_of(self, game: Text, key_id: Text) -> KeyPlatforms? {
  (try @key_platforms.row((game, key_id))).read(private_rows.read_as(game))
}

// This is the game's stored draft.
pub spec fn State.has_draft(self, game: Text, draft: Draft) -> Bool {
  has_script = match @script_of(game) {
    some(script) => draft.script == script
    none => draft.script.prompts.is_empty() and draft.script.language == undetermined
  }

  has_script
    and draft.situations == @situations_of(game)
    and @has_platforms(game, draft.platforms)
    and @has_translations(game, draft.translations)
}

// These are the game's stored translations, with none left out or added.
pub spec fn State.has_translations(self, game: Text, languages: [TargetLanguage]) -> Bool {
  opaque

  every language in languages {
    translation_of(@translations, game, language.name) is some(stored)
      and identical(stored, language.translation)
  }
    and every name: Text {
      if @translations.row((game, name)) is not none {
        any language in languages { language.name == name }
      }
    }
}

// These are the game's stored layouts, with none left out or added.
pub spec fn State.has_platforms(self, game: Text, platforms: [Platform]) -> Bool {
  every platform in platforms { @layout_of(game, platform.name) == platform.layout }
    and every name: Text {
      if @layouts.row((game, name)) is not none {
        any platform in platforms { platform.name == name }
      }
    }
}

// Whatever edition a change adds is made from the draft as it's stored, and goes under that draft's
// revision.
pub spec fn new_editions_hold_the_draft(before: State, after: State) -> Bool {
  every game: Text {
    every platform: Text {
      every revision: Int {
        if after.has_edition(game, platform, revision)
            and not before.has_edition(game, platform, revision) {
          revision == after.revision_of(game)
            and after.edition_of(game, platform, revision) is some(edition)
            and edition.platform == platform
            and after.is_drafted(game, edition)
        }
      }
    }
  }
}

// The edition is safe, and has the game's stored situations, layout, prompts and translations.
spec fn State.is_drafted(self, game: Text, edition: Edition) -> Bool {
  has_prompts = match @script_of(game) {
    some(script) => edition.has_script(script)
    none => edition.prompts.is_empty() and edition.language == undetermined
  }

  edition.is_safe()
    and edition.situations == @situations_of(game)
    and @layout_of(game, edition.platform) is some(layout)
    and edition.has_layout(layout)
    and has_prompts
    and has_every_language(@translations, game, @script_of(game), edition)
}

// The edition has each of the game's stored translations, and no other. This takes just one table,
// so that a proof can see that adding editions doesn't affect it.
spec fn has_every_language(
  stored: Translations,
  game: Text,
  script: Script?,
  edition: Edition,
) -> Bool {
  opaque

  every translated in edition.translations {
    is_translated(stored, game, script, edition, translated.value)
  }
    and every name: Text {
      if stored.row((game, name)) is not none {
        any translated in edition.translations { translated.language == name }
      }
    }
}

spec fn is_translated(
  stored: Translations,
  game: Text,
  script: Script?,
  edition: Edition,
  translated: ReleasedTranslation,
) -> Bool {
  translation = translation_of(stored, game, translated.language) else return false
  translated.language != edition.language and match script {
    some(source) => translated.is_from(translation, source, edition.platform, edition.prompts)
    none => translated.prompts.is_empty()
  }
}

proof fn editions_are_drafted(state: State, game: Text, draft: Draft, editions: [Edition]) {
  require state.has_draft(game, draft), are_editions_of(editions, draft)

  claim every edition in editions { state.is_drafted(game, edition) }

  prove every i in 0..editions.size {
    has_every_language(state.translations, game, state.script_of(game), editions[i])
  } by {
    no_language_is_left_out(state, game, draft, draft.platforms[i], editions[i])
  }
}

proof fn no_language_is_left_out(
  state: State,
  game: Text,
  draft: Draft,
  platform: Platform,
  edition: Edition,
) {
  require state.has_draft(game, draft), edition.is_for(draft, platform)

  claim has_every_language(state.translations, game, state.script_of(game), edition)
}
