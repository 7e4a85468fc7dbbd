// The search for the problems that keep a draft from being released.
part checks/script, checks/platform, checks/translation, checks/soundness

import ./by_hand { names_a_button }
import ./controls { Button, name_of }
import ./drafts { Draft, Platform, TargetLanguage }
import ./holds {
  Break, breaks_no_hold, can_be_held_through, find_breaks, is_unbound_hold, lacks_hold,
}
import ./layouts { Binding, find_clashes, is_unambiguous, Layout }
import ./legibility { is_legible, legibility_problems, Vocabulary }
import ./names { look_of }
import ./problems {
  BadBinding, BadHold, BadLanguage, BadMention, BadPlace, BadTarget, BadText, Clashing, Problem,
}
import ./prompts { Instruction, Prompt, Wording }
import ./situations { declares, is_declared, Situations }
import ./translations { Untranslated }

pub fn all_problems(draft: Draft) -> List<Problem> {
  claim result.is_empty() == is_sound(draft)

  script_problems(draft)
    + draft.platforms.flat_map(platform => check_platform(draft, platform).problems)
    + draft.translations.flat_map(language => translation_problems(draft, language))
}
