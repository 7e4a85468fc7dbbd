// One platform's controller and bindings, and the search for clashes among them.
import json { Json }
import unicode
import ./controls { Button, collide, Control, Press, sets_off }
import ./names { are_distinct, Name }
import ./situations {
  are_compatible, are_kept_apart, choices_decide, choices_for, declares, is_active, is_possible,
  no_overlap_is_invented, Situation, SituationName, Situations,
}

// A binding holds in its situation, and so in every situation that's nested in it.
pub data Binding is Json { situation: SituationName, action: Name, control: Control }

// "A" and "a" would be one button to a player, and two to the search for clashes.
pub type Buttons = List<Button>
  where it.size <= 64, "must have at most 64 buttons",
    are_distinct(it.map(button => unicode.name_key(button))), "must not repeat a button"

pub type Bindings = List<Binding> where it.size <= 500, "must have at most 500 bindings"

pub data Layout is Json { buttons: Buttons, bindings: Bindings }

// Whether the controller has every button of this control.
pub fn Layout.can_perform(self, control: Control) -> Bool {
  @buttons.has(control.button) and control.modifiers.all(modifier => @buttons.has(modifier))
}

// A tap and a hold of each button, and then each combination of them that's bound.
pub fn Layout.controls(self) -> List<Control> {
  var all = @buttons.flat_map(button => Press.all.map(press => Control { button, press }))
  for control in Set.of(@bindings.map(binding => binding.control)) {
    if not control.modifiers.is_empty() and @can_perform(control) { all.push(control) }
  }

  all
}

pub data Clash is Json { first: Binding, second: Binding }

// Pairs each binding with the first earlier one that it clashes with. Listing every pair could make
// a report hundreds of times as long as the layout.
pub fn find_clashes(situations: [Situation], bindings: [Binding]) -> List<Clash> {
  claim if result.is_empty() { is_unambiguous(situations, bindings) }
  claim every clash in result {
    bindings.has(clash.first)
      and bindings.has(clash.second)
      and are_rivals(situations, clash.first, clash.second)
  }

  choices = bindings.map(binding => choices_for(situations, binding.situation))
  var clashes = List<Clash>()
  for at, second in bindings {
    invariant if clashes.is_empty() {
      every j in 0..at {
        every i in 0..j { not are_rivals(situations, bindings[i], bindings[j]) }
      }
    }

    for earlier, first in bindings[..at] {
      invariant every i in 0..earlier { not are_rivals(situations, bindings[i], second) }

      if first.action == second.action or not collide(first.control, second.control) { continue }
      proof choices_decide(situations, first.situation, second.situation)
      if are_compatible(choices[earlier], choices[at]) {
        clashes.push(Clash { first, second })
        break
      }
    }
  }

  clashes
}

// Two bindings of different actions, whose controls collide, and which no group keeps apart.
pub spec fn are_rivals(situations: [Situation], a: Binding, b: Binding) -> Bool {
  a.action != b.action
    and (sets_off(a.control, b.control) or sets_off(b.control, a.control))
    and not are_kept_apart(situations, a.situation, b.situation)
}

// At no moment of play can performing one binding's control trigger another's action.
pub spec fn is_unambiguous(situations: [Situation], bindings: [Binding]) -> Bool {
  every now: List<Text> {
    every a in bindings {
      every b in bindings {
        are_live = is_active(now, a.situation) and is_active(now, b.situation)
        if is_possible(situations, now) and are_live and sets_off(a.control, b.control) {
          a.action == b.action
        }
      }
    }
  }
}

// A clash that's reported can really happen, so no playable layout is refused for one.
pub proof fn rivals_can_meet(situations: Situations, bindings: [Binding], a: Binding, b: Binding) {
  require bindings.has(a), bindings.has(b), are_rivals(situations, a, b)
  require declares(situations, a.situation), declares(situations, b.situation)

  claim not is_unambiguous(situations, bindings)

  no_overlap_is_invented(situations, a.situation, b.situation)
}

// A tap or a hold of one button, and all the other buttons that are down just then.
pub spec data Input { button: Text, press: Press, others_down: List<Text> }

// README.md's rule for reading a controller: whether this input fires this binding.
pub spec fn fires(bindings: [Binding], now: [Text], input: Input, binding: Binding) -> Bool {
  is_active(now, binding.situation) and is_read_as(bindings, now, input, binding.control)
}

// Of the modifiers that active bindings of the same button use, exactly the control's own are down.
pub spec fn is_read_as(bindings: [Binding], now: [Text], input: Input, control: Control) -> Bool {
  input.button == control.button
    and input.press == control.press
    and every needed in control.modifiers { input.others_down.has(needed) }
    and every other in bindings {
      every modifier in other.control.modifiers {
        is_in_use = is_active(now, other.situation) and other.control.button == control.button
        if is_in_use and input.others_down.has(modifier) { control.modifiers.has(modifier) }
      }
    }
}

// Whatever else the player is holding down, one tap or hold never fires two actions.
pub proof fn one_input_one_action(
  situations: [Situation],
  bindings: [Binding],
  now: List<Text>,
  input: Input,
  a: Binding,
  b: Binding,
) {
  require is_unambiguous(situations, bindings),
    is_possible(situations, now),
    bindings.has(a),
    bindings.has(b)
  require fires(bindings, now, input, a), fires(bindings, now, input, b)

  claim a.action == b.action
}

// Holding down a binding's modifiers and nothing else is always a way to fire it.
pub proof fn each_binding_can_fire(bindings: [Binding], now: [Text], input: Input, own: Binding) {
  require is_active(now, own.situation), input.others_down == own.control.modifiers
  require input.button == own.control.button, input.press == own.control.press

  claim fires(bindings, now, input, own)
}
