// The search for a control that a writer has typed out, which no layout would keep up to date.
import unicode
import ./prompts { Wording }
import ./templates { Template, words_outside_braces }

// Whether the text has, outside braces, a verb in any case, white space and one of these buttons,
// with no letter or digit on either side.
pub fn names_a_button(text: Template, wording: Wording, buttons: [Text]) -> Bool {
  verbs = [unicode.fold_full(wording.tap), unicode.fold_full(wording.hold)]
  words_outside_braces(text).any(words => verbs.any(verb => has_phrase(words, verb, buttons)))
}

fn has_phrase(words: Str, folded_verb: Str, buttons: [Text]) -> Bool {
  var is_inside_word = false
  for (at, char) in unicode.char_indices(words) {
    if not is_inside_word and starts_with_phrase(words[at..], folded_verb, buttons) { return true }
    is_inside_word = is_letter_or_digit(char)
  }

  false
}

fn starts_with_phrase(words: Str, folded_verb: Str, buttons: [Text]) -> Bool {
  rest = after_verb(words, folded_verb) else return false
  (gap, named) = unicode.split_prefix_where(rest, char => char.is_space())
  not gap.is_empty() and buttons.any(button => {
    named.strip_prefix(button) is some(after)
      and not (after.chars.first() is some(next) and is_letter_or_digit(next))
  })
}

// Folding can change a text's size, as from ß to ss, so this takes one character at a time.
fn after_verb(words: Str, folded_verb: Str) -> Str? {
  var unmatched = folded_verb
  for (at, char) in unicode.char_indices(words) {
    end = at + char.utf8_size()
    unmatched = try unmatched.strip_prefix(unicode.fold_full(words[at..end]))
    if unmatched.is_empty() { return words[end..] }
  }

  none
}

fn is_letter_or_digit(char: Char) -> Bool { unicode.is_letter(char) or unicode.is_digit(char) }
