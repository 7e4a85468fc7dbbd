// The search for buttons that a player couldn't see, and controls that they couldn't tell apart.
import ./controls { Button, ButtonNames }
import ./drafts { Platform }
import ./layouts { Layout }
import ./names { look_of }
import ./problems { BadButton, LookingAlike, Problem }
import ./prompts { Wording }

// How one language puts one platform's controls into words. The script's has only a wording.
pub data Vocabulary { wording: Wording, language: Text? = none, names: ButtonNames = Map() }

// The blank buttons, and then the first look-alike.
pub fn legibility_problems(platform: Platform, vocabulary: Vocabulary) -> List<Problem> {
  claim result.is_empty() == is_legible(platform.layout, vocabulary)

  Vocabulary { wording, language, names } = vocabulary
  var problems = platform.layout.buttons
    .filter(button => vocabulary.own_name_for(button) is some(name) and look_of(name).is_empty())
    .map(button => Problem.blank_button(BadButton { platform: platform.name, button, language }))
  if wording.find_look_alikes(platform.layout, names) is some((first, second)) {
    problems.push(:look_alike(LookingAlike { language, platform: platform.name, first, second }))
  }

  problems
}

// A translation answers only for the names that it gives, so a layout's blank one is reported once.
fn Vocabulary.own_name_for(self, button: Button) -> Str? {
  if @language is none { button } else { @names.get(button) }
}

pub spec fn is_legible(layout: Layout, vocabulary: Vocabulary) -> Bool {
  opaque

  names = vocabulary.names
  vocabulary.wording.find_look_alikes(layout, names) is none and every button in layout.buttons {
    if vocabulary.language is none {
      not look_of(button).is_empty()
    } else {
      not names.has(button) or not look_of(names[button]).is_empty()
    }
  }
}
