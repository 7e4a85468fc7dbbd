// A game's work in progress. checks.stet finds its problems.
import ./layouts { Layout }
import ./names { Name }
import ./prompts { Script }
import ./situations { Situations }
import ./translations { Translation }

pub data Platform { name: Name, layout: Layout }

// A language that the script is translated into. A Translation is stored under that name, and
// doesn't have it.
pub data TargetLanguage { name: Name, translation: Translation }

// Different people edit these parts at different times, so they needn't agree until a release.
pub data Draft {
  situations: Situations,
  platforms: List<Platform>,
  script: Script,
  translations: List<TargetLanguage> = [],
}

// The script's language, and then each translation's.
pub fn Draft.languages(self) -> List<Name> {
  [@script.language] + @translations.map(language => language.name)
}
