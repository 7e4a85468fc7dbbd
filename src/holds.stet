// The holds that keep situations active, and the prompts that would end them.
part proofs/holds

import ./controls { Button, Control }
import ./layouts { Binding, Input, is_read_as }
import ./prompts { binding_for, binds, Instruction, is_best, is_bound, Mention, Prompt }
import ./situations {
  are_compatible, are_kept_apart, choices_for, is_active, is_possible, is_within, lies_in,
  no_overlap_is_invented, Situation, Situations,
}
import ./templates { actions_in, named_in }

// Whether one of these prompts is in the situation, though the action that holds it has no control.
pub fn is_unbound_hold(situation: Situation, bindings: [Binding], prompts: [Prompt]) -> Bool {
  claim result == any prompt in prompts { lacks_hold(bindings, prompt.situation, situation) }

  situation.held_by is some(action)
    and binding_for(bindings, situation.name, action) is none
    and prompts.any(prompt => is_within(prompt.situation, situation.name))
}

pub data Break { prompt: Text, action: Text }

// Each prompt's first action that breaks the hold of its situation, or of one around it.
pub fn find_breaks(situations: Situations, bindings: [Binding], prompts: [Prompt]) -> List<Break> {
  claim result.is_empty()
    == every prompt in prompts { breaks_no_hold(situations, bindings, prompt) }

  // Most of the work is the same for all the prompts of one situation.
  places = Set.of(prompts.map(prompt => prompt.situation)).keys()
  prove every prompt in prompts { places.has(prompt.situation) }
  places.flat_map(situation => breaks_in(situations, bindings, prompts, situation))
}

fn breaks_in(
  situations: Situations,
  bindings: [Binding],
  prompts: [Prompt],
  situation: Str,
) -> List<Break> {
  claim result.is_empty() == every prompt in prompts {
    if prompt.situation == situation { breaks_no_hold(situations, bindings, prompt) }
  }

  holds = holds_in(situations, bindings, situation)
  if holds.is_empty() { return [] }

  combined = combinations_in(situations, bindings, situation)
  prove every shown: Mention {
    holds.all(hold => combined.allow(shown, hold))
      == suits_every_hold(situations, bindings, situation, shown)
  }

  // There may be hundreds of holds, so an action that suits them all isn't tried again.
  var breaks = List<Break>(), harmless = Set<Text>()
  for at, prompt in prompts {
    invariant are_harmless(situations, bindings, situation, harmless)
    invariant breaks.is_empty() == every i in 0..at {
      if prompts[i].situation == situation { breaks_no_hold(situations, bindings, prompts[i]) }
    }

    if prompt.situation != situation { continue }

    actions = actions_in(prompt.text)
    for done, action in actions {
      invariant are_harmless(situations, bindings, situation, harmless)
      invariant every i in 0..done { harmless.has(actions[i]) }

      if harmless.has(action) { continue }

      // An action that has no control is a problem of another kind.
      if mention_of(bindings, situation, action) is some(shown)
          and not holds.all(hold => combined.allow(shown, hold)) {
        breaks.push(Break { prompt: prompt.id, action })
        break
      }

      harmless.add(action)
    }
  }

  breaks
}

fn mention_of(bindings: [Binding], situation: Str, action: Str) -> Mention? {
  claim every shown: Mention {
    (result == shown)
      == (shown.action == action and is_best(bindings, situation, action, shown.control))
  }

  Mention { action, control: (try binding_for(bindings, situation, action)).control }
}

// A control that a player may be keeping down, and the action that they're holding with it.
pub data Hold { action: Text, control: Control }

// Each hold that a player may be keeping down to stay in this situation.
fn holds_in(situations: [Situation], bindings: [Binding], situation: Str) -> List<Hold> {
  claim every hold: Hold {
    result.has(hold) == is_held_in(situations, bindings, situation, hold)
  }

  around = situations.filter(outer => is_within(situation, outer.name))
  bindings
    .filter(binding => {
      binding.control.press is :hold
        and around.any(outer => outer.held_by == binding.action)
        and is_within(situation, binding.situation)
    })
    .map(binding => Hold { action: binding.action, control: binding.control })
}

// Each button and modifier that a binding combines, at some moment when a situation is active.
data Combinations { pairs: Set<(Button, Button)> }

fn combinations_in(situations: Situations, bindings: [Binding], situation: Str) -> Combinations {
  claim every control: Control {
    every other: Control {
      result.stop(control, other)
        == not always_fires(situations, bindings, situation, control, other)
    }
  }

  choices = choices_for(situations, situation)
  var pairs = Set<(Button, Button)>()
  for at, binding in bindings {
    invariant every pair: (Button, Button) {
      pairs.has(pair)
        == any i in 0..at { combines(situations, situation, bindings[i], pair.0, pair.1) }
    }

    if are_compatible(choices, choices_for(situations, binding.situation)) {
      for modifier in binding.control.modifiers { pairs.add((binding.control.button, modifier)) }
    }
  }

  prove every control: Control {
    every other: Control {
      always_fires(situations, bindings, situation, control, other) == every binding in bindings {
        not interferes(situations, situation, binding, control, other)
      }
    }
  } by {
    only_interference_stops(situations, bindings, situation, control, other)
  }

  Combinations { pairs }
}

// README.md's rule for whether a player can follow a prompt's control without ending a hold.
fn Combinations.allow(self, shown: Mention, hold: Hold) -> Bool {
  // The held action is judged like any other, with these two exceptions.
  if shown.action == hold.action {
    if taps_a_modifier(shown.control, hold.control) { return false }
    if carries_on(shown.control, hold.control) { return true }
  }

  shown.control.button != hold.control.button
    and not @stop(shown.control, hold.control)
    and not @stop(hold.control, shown.control)
}

// The player would have to let go of that modifier. For any other action, this is already a clash.
fn taps_a_modifier(control: Control, held: Control) -> Bool {
  control.press is :tap and held.modifiers.has(control.button)
}

// Whether a player who is keeping `held` down is already holding this control, or gets there with
// one more modifier. Between two more, neither control would fire.
fn carries_on(control: Control, held: Control) -> Bool {
  if control.press is :tap or control.button != held.button { return false }

  added = control.modifiers.count(modifier => not held.modifiers.has(modifier))
  has_the_rest = held.modifiers.all(modifier => control.modifiers.has(modifier))
  added == 0 or (added == 1 and has_the_rest)
}

// Whether a control may fail to fire while all the buttons of another are down.
fn Combinations.stop(self, control: Control, other: Control) -> Bool {
  @is_stopped_by(control, other.button)
    or other.modifiers.any(button => @is_stopped_by(control, button))
}

fn Combinations.is_stopped_by(self, control: Control, button: Button) -> Bool {
  @pairs.has((control.button, button)) and not control.modifiers.has(button)
}

// What follows is the claims' own account of a hold, in terms of how a game reads a controller.

// `outer` is this situation or one around it, and is held by an action that has no control there.
pub spec fn lacks_hold(bindings: [Binding], situation: Str, outer: Situation) -> Bool {
  lies_in(situation.bytes, outer.name.bytes)
    and outer.held_by is some(action)
    and not is_bound(bindings, outer.name, action)
}

// A player in this situation may be holding this control, to stay in it or in one around it. It
// needn't be the control that a prompt would show.
pub spec fn is_held_in(
  situations: [Situation],
  bindings: [Binding],
  situation: Str,
  hold: Hold,
) -> Bool {
  hold.control.press is :hold
    and any outer in situations {
      lies_in(situation.bytes, outer.name.bytes)
        and outer.held_by is some(action)
        and action == hold.action
    }
    and any binding in bindings {
      binds(binding, situation, hold.action) and binding.control == hold.control
    }
}

pub spec fn breaks_no_hold(situations: [Situation], bindings: [Binding], prompt: Prompt) -> Bool {
  opaque

  every shown: Mention {
    is_shown = named_in(prompt.text).has(shown.action)
      and is_best(bindings, prompt.situation, shown.action, shown.control)
    if is_shown {
      suits_every_hold(situations, bindings, prompt.situation, shown)
    }
  }
}

spec fn are_harmless(
  situations: [Situation],
  bindings: [Binding],
  situation: Str,
  actions: Set<Text>,
) -> Bool {
  every shown: Mention {
    if actions.has(shown.action) and is_best(bindings, situation, shown.action, shown.control) {
      suits_every_hold(situations, bindings, situation, shown)
    }
  }
}

// Each action that holds the prompt's situation has a control, and the prompt's own suit it.
pub spec fn can_be_held_through(
  situations: [Situation],
  bindings: [Binding],
  prompt: Instruction,
) -> Bool {
  opaque

  every outer in situations { not lacks_hold(bindings, prompt.situation, outer) }
    and every shown in prompt.controls {
      suits_every_hold(situations, bindings, prompt.situation, shown)
    }
}

spec fn suits_every_hold(
  situations: [Situation],
  bindings: [Binding],
  situation: Str,
  shown: Mention,
) -> Bool {
  opaque

  every hold: Hold {
    both_fire = shown.control.button != hold.control.button
      and always_fires(situations, bindings, situation, shown.control, hold.control)
      and always_fires(situations, bindings, situation, hold.control, shown.control)
    lets_go = shown.control.press is :tap and needs(hold.control, shown.control.button)

    if is_held_in(situations, bindings, situation, hold) {
      if shown.action == hold.action {
        not lets_go and (both_fire or is_within_a_step(shown.control, hold.control))
      } else {
        both_fire
      }
    }
  }
}

// It has the hold's button, and either no modifier that the hold lacks, or the hold's and one more.
spec fn is_within_a_step(shown: Control, held: Control) -> Bool {
  adds_none = every modifier in shown.modifiers { held.modifiers.has(modifier) }
  adds_one = every modifier in held.modifiers { shown.modifiers.has(modifier) }
    and any extra in shown.modifiers {
      every modifier in shown.modifiers { modifier == extra or held.modifiers.has(modifier) }
    }

  shown.button == held.button and (adds_none or adds_one)
}

// With all the buttons of both down, the first control fires whenever the situation is active.
spec fn always_fires(
  situations: [Situation],
  bindings: [Binding],
  situation: Str,
  control: Control,
  other: Control,
) -> Bool {
  opaque

  every now: List<Text> {
    if is_possible(situations, now) and is_active(now, situation) {
      is_read_as(bindings, now, input_during(control, other), control)
    }
  }
}

// Performing one control while all the buttons of another are down.
spec fn input_during(control: Control, other: Control) -> Input {
  input_of(control, control.modifiers + other.modifiers + [other.button])
}

pub spec fn input_of(control: Control, down: List<Text>) -> Input {
  Input { button: control.button, press: control.press, others_down: down }
}

pub spec fn needs(control: Control, button: Text) -> Bool {
  control.button == button or any modifier in control.modifiers { modifier == button }
}

// What's down at some point while a player keeps up a hold and performs a control: all of the
// hold's buttons, and any of the control's.
pub spec fn is_on_the_way(down: [Text], held: Control, shown: Control) -> Bool {
  down.has(held.button)
    and every modifier in held.modifiers { down.has(modifier) }
    and every button in down { needs(held, button) or needs(shown, button) }
}
