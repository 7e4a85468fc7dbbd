// Why looking at each binding by itself gives the same answer as trying every moment of play.
part of holds

// The binding combines the button with the modifier, and can be active along with the situation.
spec fn combines(
  all: [Situation],
  situation: Str,
  binding: Binding,
  button: Button,
  modifier: Button,
) -> Bool {
  binding.control.button == button
    and binding.control.modifiers.has(modifier)
    and not are_kept_apart(all, situation, binding.situation)
}

// It combines the control's button with one of `down`'s, which the control doesn't use.
spec fn interferes(
  all: [Situation],
  situation: Str,
  binding: Binding,
  control: Control,
  down: Control,
) -> Bool {
  any modifier in binding.control.modifiers {
    combines(all, situation, binding, control.button, modifier)
      and (modifier == down.button or down.modifiers.has(modifier))
      and not control.modifiers.has(modifier)
  }
}

proof fn only_interference_stops(
  all: Situations,
  bindings: [Binding],
  situation: Text,
  control: Control,
  down: Control,
) {
  claim always_fires(all, bindings, situation, control, down)
    == every binding in bindings { not interferes(all, situation, binding, control, down) }

  if bindings.first_where(binding => interferes(all, situation, binding, control, down))
      is some(rival) {
    situations.no_overlap_is_invented(all, situation, rival.situation)
    prove not is_read_as(
      bindings,
      [situation, rival.situation],
      input_during(control, down),
      control,
    )
  } else {
    prove every now: List<Text> {
      if is_possible(all, now) and is_active(now, situation) {
        is_read_as(bindings, now, input_during(control, down), control)
      }
    } by {
      prove every binding in bindings {
        if is_active(now, binding.situation) {
          not are_kept_apart(all, situation, binding.situation)
        }
      }
    }
  }
}

// What `suits_every_hold` says of one hold, at one moment.
pub proof fn suits_this_hold(
  all: [Situation],
  bindings: [Binding],
  prompt: Instruction,
  shown: Mention,
  held: Mention,
  now: List<Text>,
  down: List<Text>,
) {
  require can_be_held_through(all, bindings, prompt), prompt.controls.has(shown)
  require is_held_in(all, bindings, prompt.situation, held)
  require is_possible(all, now), is_active(now, prompt.situation)
  require is_on_the_way(down, held.control, shown.control)

  spec (hold, asked) = (input_of(held.control, down), input_of(shown.control, down))
  claim if shown.control.press is :tap {
    shown.control.button != held.control.button
      and (shown.action != held.action or not needs(held.control, shown.control.button))
  }

  claim is_read_as(bindings, now, hold, held.control)
    or (shown.action == held.action and is_read_as(bindings, now, hold, shown.control))
  claim if every modifier in shown.control.modifiers { down.has(modifier) } {
    is_read_as(bindings, now, asked, shown.control)
      or (shown.action == held.action and is_read_as(bindings, now, asked, held.control))
  }

  prove suits_every_hold(all, bindings, prompt.situation, shown)
  fires_with_less_down(all, bindings, prompt.situation, held.control, shown.control, now, down)
  fires_with_less_down(all, bindings, prompt.situation, shown.control, held.control, now, down)
}

// A control that fires with all of another's buttons down also does with only some of them.
proof fn fires_with_less_down(
  all: [Situation],
  bindings: [Binding],
  situation: Text,
  control: Control,
  other: Control,
  now: List<Text>,
  down: List<Text>,
) {
  require is_possible(all, now), is_active(now, situation)
  require every button in down { needs(control, button) or needs(other, button) }

  spec is_ready = every modifier in control.modifiers { down.has(modifier) }
  claim if is_ready and always_fires(all, bindings, situation, control, other) {
    is_read_as(bindings, now, input_of(control, down), control)
  }
}
