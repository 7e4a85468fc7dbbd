// The writers' prompts, and how a platform's controls are filled in.
import json { Json }
import unicode
import ./controls { Button, ButtonNames, Control, is_same_input, name_of }
import ./layouts { Binding, Layout }
import ./names { are_distinct, is_line, look_of, Name }
import ./situations { is_within, lies_in, SituationName }
import ./templates { actions_in, filled_in, named_in, Template }

pub type Platforms = List<Name> where it.size <= 8, "must have at most 8 platforms"

// A prompt that lists no platforms is for all of them.
pub data Prompt is Json {
  id: Name,
  situation: SituationName,
  text: Template,
  platforms: Platforms = [],
}

pub fn Prompt.is_for(self, platform: Str) -> Bool {
  claim result == @appears_on(platform)

  @platforms.is_empty() or @platforms.any(listed => listed == platform)
}

pub type Verb = Text where is_line(it, 48), "must be one line of 1 to 48 bytes"

// Where a verb puts its button's name.
pub const button_slot = `{button}`

// A verb with no slot comes before the name, with a space between them.
fn with_button(verb: Str, name: Str) -> Text {
  claim result == phrase(verb, name)

  (before, rest) = verb.cut_text(button_slot)
  after = rest else return "{verb} {name}"
  "{before}{name}{after}"
}

// Unlike other lines, it may begin or end with a space.
pub type Join = Text where is_join(it), "must be one line of 1 to 24 bytes, with no braces"

fn is_join(text: Str) -> Bool {
  1 <= text.size <= 24
    and not has_brace(text)
    and text.chars.all(char => not char.is_unsafe_to_print())
}

fn has_brace(text: Str) -> Bool { text.has('{') or text.has('}') }

// One language's words for a tap and a hold, and for what goes between the parts of a combination.
pub data Wording is Json { tap: Verb, hold: Verb, join: Join = " + " }
  where look_different(tap, hold), "must tell a tap from a hold"

// With this written out in the `where`, the prover can't prove the store's rules about scripts.
fn look_different(a: Str, b: Str) -> Bool { unicode.name_key(a) != unicode.name_key(b) }

// What a writer may save. Older drafts could have any braces in their verbs, and have to open, so
// this rule isn't part of the stored type.
pub type NewWording = Wording
  where not has_stray_brace(it.tap) and not has_stray_brace(it.hold),
    "must have no braces in tap or hold, apart from one \{button} in each"

fn has_stray_brace(verb: Str) -> Bool { has_brace(with_button(verb, "")) }

pub fn english() -> Wording { Wording { tap: "Press", hold: "Hold" } }

// A control in words, such as "Hold LB + Press A".
pub fn Wording.describe(self, control: Control, names: ButtonNames) -> Text {
  claim result == in_words(self, control, names)

  verb = match control.press {
    :tap => @tap
    :hold => @hold
  }

  control.modifiers.map(modifier => with_button(@hold, name_of(modifier, names)) + @join).join("")
    + with_button(verb, name_of(control.button, names))
}

// The first two of a layout's inputs that would read the same in a prompt. They'd be one input to a
// player, and two to the search for clashes.
pub fn Wording.find_look_alikes(self, layout: Layout, names: ButtonNames) -> (Control, Control)? {
  var by_look = Map<Text, Control>()
  for control in layout.controls() {
    earlier = by_look.get_or_insert(look_of(@describe(control, names)), control)
    if not is_same_input(earlier, control) { return (earlier, control) }
  }

  none
}

pub type Prompts = List<Prompt>
  where it.size <= 1_000, "must have at most 1,000 prompts",
    are_distinct(it.map(prompt => prompt.id)), "must not repeat an id"

// The language of a script that doesn't name one.
pub const undetermined: Name = "und"

pub data Script is Json {
  language: Name = undetermined,
  wording: Wording = english(),
  prompts: Prompts = [],
}

pub fn Script.prompts_for(self, platform: Str) -> List<Prompt> {
  claim result == @prompts_on(platform)

  @prompts.filter(prompt => prompt.is_for(platform))
}

// An action that a prompt names, and the control that it shows for it.
pub data Mention is Json { action: Text, control: Control }

// A prompt as a player sees it. `controls` has those in its text, in order, for a game that draws
// buttons as pictures.
pub data Instruction is Json {
  id: Name,
  situation: SituationName,
  text: Text,
  controls: List<Mention>,
}

// The prompt names an action that has no control in its situation.
pub data Unbound { action: Text }

pub fn Prompt.instruction(self, bindings: [Binding], wording: Wording) -> Instruction {
  claim if succeeds {
    result.renders(self, wording) and result.is_backed_by(bindings)
  }

  claim if succeeds { result.has_best_of(bindings) }
  claim succeeds == @can_be_followed(bindings)

  actions = actions_in(@text)
  var controls = List<Mention>()
  for action in actions {
    binding = binding_for(bindings, @situation, action) else fail Unbound { action }
    controls.push(Mention { action, control: binding.control })
  }

  text = templates.fill(@text, controls.map(mention => wording.describe(mention.control, Map())))
  Instruction { id: @id, situation: @situation, text, controls }
}

// If an action has several controls here, this picks the innermost, and then the first listed.
pub fn binding_for(bindings: [Binding], situation: Str, action: Str) -> Binding? {
  claim (result is not none) == is_bound(bindings, situation, action)
  claim if result is some(found) { bindings.has(found) and binds(found, situation, action) }
  claim if result is some(found) { is_best(bindings, situation, action, found.control) }

  bindings
    .filter(binding => binding.action == action and is_within(situation, binding.situation))
    .min_by(binding => -binding.situation.size)
}

spec fn Prompt.appears_on(self, platform: Str) -> Bool {
  @platforms.size == 0 or any i in 0..@platforms.size { @platforms[i] == platform }
}

pub spec fn Script.prompts_on(self, platform: Str) -> List<Prompt> {
  @prompts.filter(prompt => prompt.appears_on(platform))
}

// These are the script's prompts for this platform, in order, with none left out or added.
pub spec fn Script.is_rendered_by(self, instructions: [Instruction], platform: Str) -> Bool {
  wanted = @prompts_on(platform)
  instructions.size == wanted.size
    and every i in 0..wanted.size { instructions[i].renders(wanted[i], @wording) }
}

pub spec fn binds(binding: Binding, situation: Str, action: [u8]) -> Bool {
  binding.action == action and lies_in(situation.bytes, binding.situation.bytes)
}

pub spec fn is_bound(bindings: [Binding], situation: Str, action: [u8]) -> Bool {
  any binding in bindings { binds(binding, situation, action) }
}

pub spec fn Prompt.can_be_followed(self, bindings: [Binding]) -> Bool {
  every action in named_in(@text) { is_bound(bindings, @situation, action) }
}

// Among the action's bindings here, this control's is nested in all the others' situations, and no
// earlier one is in the same situation.
pub spec fn is_best(bindings: [Binding], situation: Str, action: Str, control: Control) -> Bool {
  any at, best in bindings {
    best.control == control and binds(best, situation, action) and every i, other in bindings {
      if binds(other, situation, action) {
        lies_in(best.situation, other.situation) and (i >= at or other.situation != best.situation)
      }
    }
  }
}

pub spec fn Instruction.has_best_of(self, bindings: [Binding]) -> Bool {
  every mention in @controls {
    is_best(bindings, @situation, mention.action, mention.control)
  }
}

// It's the same prompt, with a control for each action that the writer named. Its text is the
// writer's, with each of those controls in words where that action's braces were.
pub spec fn Instruction.renders(self, prompt: Prompt, wording: Wording) -> Bool {
  opaque

  @id == prompt.id
    and @situation == prompt.situation
    and @controls.map(mention => mention.action) == named_in(prompt.text)
    and @text
      == filled_in(prompt.text, @controls.map(mention => in_words(wording, mention.control, Map())))
}

// Each modifier to hold, and then the button with the verb for its press.
pub spec fn in_words(wording: Wording, control: Control, names: ButtonNames) -> List<u8> {
  verb = if control.press is :hold { wording.hold } else { wording.tap }
  last = phrase(verb, called(control.button, names))
  match control.modifiers {
    [] => last
    [only] => phrase(wording.hold, called(only, names)) + wording.join + last
    [first, second, ..] => phrase(wording.hold, called(first, names))
      + wording.join
      + phrase(wording.hold, called(second, names))
      + wording.join
      + last
  }
}

// The name in place of the verb's first {button}, or else after the verb and a space.
spec fn phrase(verb: Str, name: [u8]) -> List<u8> {
  match verb.cut_text(`{button}`) {
    (before, some(after)) => before.bytes + name + after.bytes
    (_, none) => verb.bytes + " " + name
  }
}

spec fn called(button: Button, names: ButtonNames) -> List<u8> {
  if names.has(button) { names[button] } else { button }
}

// Each control that it names is bound to that action, in its situation or one around it.
pub spec fn Instruction.is_backed_by(self, bindings: [Binding]) -> Bool {
  every mention in @controls {
    any binding in bindings {
      binds(binding, @situation, mention.action) and binding.control == mention.control
    }
  }
}

// A wording that uses neither a slot nor a join of its own reads as wordings always have.
pub proof fn plain_verbs_come_first(wording: Wording, control: Control, names: ButtonNames) {
  require wording.tap.cut_text(`{button}`).1 is none, wording.hold.cut_text(`{button}`).1 is none
  require wording.join == " + "

  spec hold = wording.hold + " "
  spec verb = if control.press is :hold { hold } else { wording.tap + " " }
  spec last = verb + called(control.button, names)
  claim in_words(wording, control, names) == match control.modifiers {
    [] => last
    [only] => hold + called(only, names) + " + " + last
    [first, second, ..] =>
      hold + called(first, names) + " + " + hold + called(second, names) + " + " + last
  }
}

// No verb, not even an old one with stray braces, leaves a player without the button's whole name.
pub proof fn no_verb_hides_its_button(verb: Verb, name: Text) {
  spec at = verb.cut_text(`{button}`).0.size
    + if verb.cut_text(`{button}`).1 is none { 1 } else { 0 }
  claim at + name.size <= phrase(verb, name).size and phrase(verb, name)[at..at + name.size] == name
}

// Whatever a prompt's wording is, it gets the same controls.
pub proof fn wording_changes_no_control(
  prompt: Prompt,
  bindings: [Binding],
  ours: Wording,
  theirs: Wording,
  a: Instruction,
  b: Instruction,
) {
  require a.renders(prompt, ours), a.has_best_of(bindings)
  require b.renders(prompt, theirs), b.has_best_of(bindings)

  claim a.id == b.id and a.situation == b.situation and a.controls == b.controls
}
