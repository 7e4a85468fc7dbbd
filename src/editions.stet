// What a game build gets: one platform's layout, with the prompts that were filled in from it.
part editions/building, editions/following, proofs/editions, proofs/languages

import server/store
import ./checks {
  check_platform, is_sound, places_every_prompt, script_problems, translation_problems, works_in,
  works_on,
}
import ./controls { Button, ButtonNames, Control, sets_off }
import ./drafts { Draft, Platform, TargetLanguage }
import ./holds { can_be_held_through, Hold, input_of, is_held_in, is_on_the_way, needs }
import ./layouts { Binding, fires, Input, is_read_as, is_unambiguous, Layout }
import ./prompts { binds, in_words, Instruction, Mention, Script, undetermined, Wording }
import ./situations { declares, is_active, is_possible, Situation }
import ./templates { named_in, Template }
import ./translations { Rewording, Translation }
import ./names { Name }

// `edition_of` builds each one that's stored, and `in_language` turns a copy of that into what's
// sent. No other module can make or edit one. It keeps the finished text, so that a later version
// of this service can't reword what was released. `prompts` are in `language`.
pub type Edition {
  pub readonly platform: Text,
  pub readonly situations: List<Situation>,
  pub readonly buttons: List<Button>,
  pub readonly bindings: List<Binding>,
  pub readonly prompts: List<Instruction>,
  pub readonly language: Name = undetermined,
  // These are frozen so that a fetch doesn't copy every language.
  pub readonly translations: List<Frozen<ReleasedTranslation>> = [],
}

pub Edition is store.Row

// What a release keeps of a Translation on one platform: each of the edition's prompts, in order,
// with its controls filled in.
pub data ReleasedTranslation { language: Name, prompts: List<Rewording> }

// The edition in just this language, or in just the script's if it lacks that.
pub fn Edition.in_language(take self, wanted: Name?) -> Edition {
  claim result.shows(self, wanted)

  found = @translations.first_where(translated => translated.language == wanted)
    else return Edition { ..self, translations: [] }
  prompts = List.filled_by(@prompts.size, at => found.prompts[at].applied_to(@prompts[at]))
  Edition { ..self, prompts, language: found.language, translations: [] }
}

// What follows is the claims' own account of an edition.

pub spec fn are_editions_of(editions: [Edition], draft: Draft) -> Bool {
  opaque

  editions.size == draft.platforms.size
    and every i in 0..editions.size { editions[i].is_for(draft, draft.platforms[i]) }
}

pub spec fn Edition.is_for(self, draft: Draft, platform: Platform) -> Bool {
  @is_safe()
    and @platform == platform.name
    and @situations == draft.situations
    and @has_layout(platform.layout)
    and @has_script(draft.script)
    and @translations.size == draft.translations.size
    and every i, language in draft.translations {
      @translations[i].language == language.name
        and language.name != @language
        and @translations[i].is_from(language.translation, draft.script, platform.name, @prompts)
    }
}

// It rewords each of the script's prompts for the platform, by a translation of its current text.
pub spec fn ReleasedTranslation.is_from(
  self,
  translation: Translation,
  script: Script,
  platform: Str,
  originals: [Instruction],
) -> Bool {
  opaque

  wanted = script.prompts_on(platform)
  names = translation.names_on(platform)
  @prompts.size == wanted.size and wanted.size <= originals.size and every i in 0..wanted.size {
    any entry in translation.prompts {
      entry.translates(wanted[i])
        and @prompts[i].renders(originals[i], entry.text, translation.wording, names)
    }
  }
}

pub spec fn Edition.has_layout(self, layout: Layout) -> Bool {
  @buttons == layout.buttons and @bindings == layout.bindings
}

// It has all of the script's prompts for its platform, filled in from its own bindings.
pub spec fn Edition.has_script(self, script: Script) -> Bool {
  opaque

  @language == script.language
    and script.is_rendered_by(@prompts, @platform)
    and every prompt in @prompts { prompt.has_best_of(@bindings) }
}

pub spec fn Edition.is_safe(self) -> Bool {
  is_unambiguous(@situations, @bindings)
    and every binding in @bindings { @has_buttons_of(binding.control) }
    and every binding in @bindings { declares(@situations, binding.situation) }
    and every prompt in @prompts { prompt.is_backed_by(@bindings) }
    and every prompt in @prompts { declares(@situations, prompt.situation) }
    and every prompt in @prompts { can_be_held_through(@situations, @bindings, prompt) }
}

spec fn Edition.has_buttons_of(self, control: Control) -> Bool {
  @buttons.has(control.button) and every modifier in control.modifiers { @buttons.has(modifier) }
}

// This is what someone gets who asks for a stored edition in a language.
pub spec fn Edition.shows(self, stored: Edition, wanted: Name?) -> Bool {
  opaque

  has_words = if any translated in stored.translations { translated.language == wanted } {
    @language == wanted
      and @prompts.size == stored.prompts.size
      and any translated in stored.translations {
        translated.language == wanted
          and @prompts.size <= translated.prompts.size
          and every i, shown in @prompts { translated.prompts[i].turns(stored.prompts[i], shown) }
      }
  } else {
    @language == stored.language and @prompts == stored.prompts
  }

  has_words
    and @platform == stored.platform
    and @situations == stored.situations
    and @buttons == stored.buttons
    and @bindings == stored.bindings
}
