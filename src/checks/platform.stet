// One platform's problems, in the script's own language.
part of checks

// Finding a platform's problems takes filling in its prompts, so a check keeps those that it could.
pub data PlatformCheck { prompts: List<Instruction>, problems: List<Problem> }

pub fn check_platform(draft: Draft, platform: Platform) -> PlatformCheck {
  claim every prompt in result.prompts { prompt.is_backed_by(platform.layout.bindings) }
  claim every prompt in result.prompts { prompt.has_best_of(platform.layout.bindings) }
  claim result.problems.is_empty() == works_on(draft, platform)
  claim if result.problems.is_empty() { draft.script.is_rendered_by(result.prompts, platform.name) }
  claim if result.problems.is_empty() {
    every prompt in result.prompts {
      can_be_held_through(draft.situations, platform.layout.bindings, prompt)
    }
  }

  wanted = draft.script.prompts_for(platform.name)
  (prompts, unbound_actions) = fill_in(wanted, platform, draft.script.wording)
  proof if unbound_actions.is_empty() {
    instructions_keep_holds(
      draft.situations, platform.layout.bindings, draft.script.wording, wanted, prompts,
    )
  }

  problems = layout_problems(draft.situations, platform)
    + legibility_problems(platform, Vocabulary { wording: draft.script.wording })
    + unbound_actions
    + hold_problems(draft.situations, platform, wanted)
  PlatformCheck { prompts, problems }
}

fn layout_problems(situations: Situations, platform: Platform) -> List<Problem> {
  claim result.is_empty() == is_playable(situations, platform.layout)

  var problems = List<Problem>()
  for at, binding in platform.layout.bindings {
    invariant problems.is_empty() == every i in 0..at {
      is_usable(situations, platform.layout, platform.layout.bindings[i])
    }

    if not is_declared(situations, binding.situation) {
      problems.push(:binding_in_unknown_situation(BadBinding { platform: platform.name, binding }))
    }

    if not platform.layout.can_perform(binding.control) {
      problems.push(:unknown_button(BadBinding { platform: platform.name, binding }))
    }
  }

  spec are_usable = problems.is_empty()
  clashes = find_clashes(situations, platform.layout.bindings)
  proof if are_usable and clashes.first() is some(clash) {
    layouts.rivals_can_meet(situations, platform.layout.bindings, clash.first, clash.second)
  }

  for clash in clashes {
    problems.push(:clash(Clashing {
      platform: platform.name,
      first: clash.first,
      second: clash.second,
    }))
  }

  problems
}

// The prompts that can be filled in, and a problem for each of the others.
fn fill_in(
  prompts: [Prompt],
  platform: Platform,
  wording: Wording,
) -> (List<Instruction>, List<Problem>) {
  spec bindings = platform.layout.bindings
  claim every shown in result.0 { shown.is_backed_by(bindings) and shown.has_best_of(bindings) }
  claim result.1.is_empty() == every prompt in prompts { prompt.can_be_followed(bindings) }
  claim if result.1.is_empty() {
    result.0.size == prompts.size
      and every i in 0..prompts.size { result.0[i].renders(prompts[i], wording) }
  }

  var filled = List<Instruction>(), problems = List<Problem>()
  for at, prompt in prompts {
    invariant problems.is_empty() == every i in 0..at { prompts[i].can_be_followed(bindings) }

    // Until a prompt is left out, the two lists line up.
    invariant if problems.is_empty() {
      filled.size == at and every i in 0..at { filled[i].renders(prompts[i], wording) }
    }

    instruction = prompt.instruction(platform.layout.bindings, wording) catch unbound {
      problems.push(:unbound_action(BadMention {
        platform: platform.name,
        prompt: prompt.id,
        action: unbound.action,
      }))

      continue
    }

    filled.push(instruction)
  }

  (filled, problems)
}

fn hold_problems(situations: Situations, platform: Platform, prompts: [Prompt]) -> List<Problem> {
  claim result.is_empty() == keep_every_hold(situations, platform.layout.bindings, prompts)

  var problems = List<Problem>()
  for at, situation in situations {
    invariant problems.is_empty() == every i in 0..at {
      every prompt in prompts {
        not lacks_hold(platform.layout.bindings, prompt.situation, situations[i])
      }
    }

    if is_unbound_hold(situation, platform.layout.bindings, prompts) {
      problems.push(:unbound_hold(BadHold { platform: platform.name, situation: situation.name }))
    }
  }

  for Break { prompt, action } in find_breaks(situations, platform.layout.bindings, prompts) {
    problems.push(:breaks_hold(BadMention { platform: platform.name, prompt, action }))
  }

  problems
}
