// Each kind of problem that keeps a draft from being released. README.md says what they mean.
import json { Json }
import ./controls { Control }
import ./layouts { Binding }

pub type Problem =
  | clash(Clashing)
  | look_alike(LookingAlike)
  | blank_button(BadButton)
  | unknown_button(BadBinding)
  | binding_in_unknown_situation(BadBinding)
  | unbound_action(BadMention)
  | unbound_hold(BadHold)
  | breaks_hold(BadMention)
  | named_by_hand(BadText)
  | prompt_in_unknown_situation(BadPlace)
  | prompt_for_unknown_platform(BadTarget)
  | missing_translation(BadText)
  | stale_translation(BadText)
  | different_actions(BadText)
  | duplicate_language(BadLanguage)

pub Problem is Json { tag = :member("kind") }

// Only a translation's problems have a `language`.
pub data Clashing { platform: Text, first: Binding, second: Binding }
pub data LookingAlike { language: Text? = none, platform: Text, first: Control, second: Control }
pub data BadButton { platform: Text, button: Text, language: Text? = none }
pub data BadBinding { platform: Text, binding: Binding }
pub data BadMention { platform: Text, prompt: Text, action: Text }
pub data BadHold { platform: Text, situation: Text }
pub data BadText { language: Text? = none, prompt: Text }
pub data BadPlace { prompt: Text, situation: Text }
pub data BadTarget { prompt: Text, platform: Text }
pub data BadLanguage { language: Text }
