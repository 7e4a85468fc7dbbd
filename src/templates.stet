// A prompt's text, in which each {action} stands for a control.
import ./names { is_name }

// A text with no action could only name a control by hand, and nothing could check that.
pub type Template = Text
  where it.size <= 1_000, "must be at most 1,000 bytes",
    is_well_formed(it), "must use braces only around an action's name",
    1 <= actions_in(it).size <= 8, "must name 1 to 8 actions, each in braces"

// A pair of braces, and the words from there to the next pair.
data Slot { action: Str, words_after: Str? }

fn opening_words(text: Str) -> Str { text.cut('{').0 }

fn slots_in(text: Str) -> List<Slot> {
  rest = text.cut('{').1 else return []
  rest.split('{').map(part => {
    (action, words_after) = part.cut('}')
    Slot { action, words_after }
  })
}

fn is_well_formed(text: Str) -> Bool {
  not opening_words(text).has('}') and slots_in(text).all(slot => {
    is_name(slot.action) and slot.words_after is some(words) and not words.has('}')
  })
}

// The actions that a text names, in order, with any repeats.
pub fn actions_in(text: Str) -> List<Text> { slots_in(text).map(slot => copy slot.action) }

// Puts one phrase in place of each action.
pub fn fill(template: Template, phrases: [Text]) -> Text {
  slots = slots_in(template)
  if phrases.size != slots.size { panic("there's one phrase for each action") }

  var text = copy opening_words(template)
  for at, slot in slots {
    text.add(phrases[at])
    text.add(slot.words_after else panic("a template closes each brace"))
  }

  text
}
