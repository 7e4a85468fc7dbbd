// Why looking at each binding by itself gives the same answer as trying every moment of play.
part of holds

// The binding combines the button with the modifier, and can be active along with the situation.
spec fn combines(
  situations: [Situation],
  situation: Str,
  binding: Binding,
  button: Button,
  modifier: Button,
) -> Bool {
  binding.control.button == button
    and binding.control.modifiers.has(modifier)
    and not are_kept_apart(situations, situation, binding.situation)
}

// It combines the control's button with one of `other`'s, which the control doesn't use.
spec fn interferes(
  situations: [Situation],
  situation: Str,
  binding: Binding,
  control: Control,
  other: Control,
) -> Bool {
  any modifier in binding.control.modifiers {
    combines(situations, situation, binding, control.button, modifier)
      and (modifier == other.button or other.modifiers.has(modifier))
      and not control.modifiers.has(modifier)
  }
}

proof fn only_interference_stops(
  situations: Situations,
  bindings: [Binding],
  situation: Text,
  control: Control,
  other: Control,
) {
  claim always_fires(situations, bindings, situation, control, other) == every binding in bindings {
    not interferes(situations, situation, binding, control, other)
  }

  if bindings.first_where(binding => interferes(situations, situation, binding, control, other))
      is some(rival) {
    no_overlap_is_invented(situations, situation, rival.situation)
    prove not is_read_as(
      bindings,
      [situation, rival.situation],
      input_during(control, other),
      control,
    )
  } else {
    prove every now: List<Text> {
      if is_possible(situations, now) and is_active(now, situation) {
        is_read_as(bindings, now, input_during(control, other), control)
      }
    } by {
      prove every binding in bindings {
        if is_active(now, binding.situation) {
          not are_kept_apart(situations, situation, binding.situation)
        }
      }
    }
  }
}

// What `suits_every_hold` says of one hold, at one moment.
pub proof fn suits_this_hold(
  situations: [Situation],
  bindings: [Binding],
  prompt: Instruction,
  shown: Mention,
  hold: Hold,
  now: List<Text>,
  down: List<Text>,
) {
  require can_be_held_through(situations, bindings, prompt), prompt.controls.has(shown)
  require is_held_in(situations, bindings, prompt.situation, hold)
  require is_possible(situations, now), is_active(now, prompt.situation)
  require is_on_the_way(down, hold.control, shown.control)

  spec (kept, asked) = (input_of(hold.control, down), input_of(shown.control, down))
  claim if shown.control.press is :tap {
    shown.control.button != hold.control.button
      and (shown.action != hold.action or not needs(hold.control, shown.control.button))
  }

  claim is_read_as(bindings, now, kept, hold.control)
    or (shown.action == hold.action and is_read_as(bindings, now, kept, shown.control))
  claim if every modifier in shown.control.modifiers { down.has(modifier) } {
    is_read_as(bindings, now, asked, shown.control)
      or (shown.action == hold.action and is_read_as(bindings, now, asked, hold.control))
  }

  prove suits_every_hold(situations, bindings, prompt.situation, shown)
  fires_with_less_down(
    situations, bindings, prompt.situation, hold.control, shown.control, now, down,
  )
  fires_with_less_down(
    situations, bindings, prompt.situation, shown.control, hold.control, now, down,
  )
}

// A control that fires with all of another's buttons down also does with only some of them.
proof fn fires_with_less_down(
  situations: [Situation],
  bindings: [Binding],
  situation: Text,
  control: Control,
  other: Control,
  now: List<Text>,
  down: List<Text>,
) {
  require is_possible(situations, now), is_active(now, situation)
  require every button in down { needs(control, button) or needs(other, button) }

  spec is_ready = every modifier in control.modifiers { down.has(modifier) }
  claim if is_ready and always_fires(situations, bindings, situation, control, other) {
    is_read_as(bindings, now, input_of(control, down), control)
  }
}
