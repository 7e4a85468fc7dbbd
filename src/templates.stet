// A prompt's text, in which each {action} stands for a control.
part proofs/templates

import ./names { is_name }

// A text with no action could only name a control by hand, and nothing could check that.
pub type Template = Text
  where it.size <= 1_000, "must be at most 1,000 bytes",
    is_well_formed(it), "must use braces only around an action's name",
    1 <= actions_in(it).size <= 8, "must name 1 to 8 actions, each in braces"

// A pair of braces, and the words from there to the next pair.
data Slot { action: Str, words_after: Str? }

fn opening_words(text: Str) -> Str { text.cut('{').0 }

fn slots_in(text: Str) -> List<Slot> {
  claim result.size == pieces(text).size
  claim every i in 0..result.size {
    result[i].action == pieces(text)[i].cut('}').0
      and (result[i].words_after is not none) == pieces(text)[i].has('}')
      and if result[i].words_after is some(words) { words == after_slot(pieces(text)[i]) }
  }

  rest = text.cut('{').1 else return []
  rest.split('{').map(part => {
    (action, words_after) = part.cut('}')
    Slot { action, words_after }
  })
}

fn is_well_formed(text: Str) -> Bool {
  claim if result { are_closed(text) }

  not opening_words(text).has('}') and slots_in(text).all(slot => {
    is_name(slot.action) and slot.words_after is some(words) and not words.has('}')
  })
}

// The actions that a text names, in order, with any repeats.
pub fn actions_in(text: Str) -> List<Text> {
  claim if is_well_formed(text) { result == named_in(text) }

  proof if are_closed(text) { pieces_are_named(text) }
  slots_in(text).map(slot => copy slot.action)
}

// The writer's own words, before the first action and after each one.
pub fn words_outside_braces(text: Str) -> List<Str> {
  [opening_words(text)] + slots_in(text).filter_map(slot => slot.words_after)
}

// Puts one phrase in place of each action.
pub fn fill(template: Template, phrases: [Text]) -> Text {
  claim result == filled_in(template, phrases)

  slots = slots_in(template)
  if phrases.size != slots.size { panic("there's one phrase for each action") }

  proof pieces_are_filled(template, phrases)
  var text = copy opening_words(template)
  for at, slot in slots {
    invariant text + spliced(pieces(template)[at..], phrases[at..]) == filled_in(template, phrases)

    text.add(phrases[at])
    text.add(slot.words_after else panic("a template closes each brace"))
  }

  text
}

// What follows is the claims' own account of a text, which reads it from left to right.

// What stands between each { and the next }.
pub spec fn named_in(text: [u8]) -> List<List<u8>> {
  decreases text.size

  inside = text.cut('{').1 else return []
  [inside.cut('}').0] + named_in(after_slot(inside))
}

// The text with a phrase in place of each pair of braces, and every other byte as it was written.
pub spec fn filled_in(text: [u8], phrases: [[u8]]) -> List<u8> {
  decreases text.size

  inside = text.cut('{').1 else return text
  phrase = phrases.first() else return text
  text.cut('{').0 + phrase + filled_in(after_slot(inside), phrases[1..])
}

spec fn after_slot(inside: [u8]) -> List<u8> { inside.cut('}').1 else [] }
