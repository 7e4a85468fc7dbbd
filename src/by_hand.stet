// The search for a control that a writer has typed out, which no layout would keep up to date.
import unicode
import ./prompts { button_slot, Wording }
import ./templates { Template, words_outside_braces }

// Whether the text has, outside braces, a tap or a hold of one of these buttons as the wording
// would put it, with the verb in any case, and not as part of a longer word.
pub fn names_a_button(text: Template, wording: Wording, buttons: [Text]) -> Bool {
  patterns = [Pattern(wording.tap), Pattern(wording.hold)]
  words_outside_braces(text).any(words => patterns.any(pattern => pattern.is_in(words, buttons)))
}

// A verb's words on one side of its button, and whether white space has to separate them from it.
data Side { folded: Text, needs_gap: Bool }

fn Side.new(words: Str) -> Side {
  trimmed = unicode.trim(words)
  Side { folded: unicode.fold_full(trimmed), needs_gap: trimmed != words }
}

fn Side.allows(self, gap: Str) -> Bool { not (@needs_gap and gap.is_empty()) }

data Pattern { before: Side, after: Side, has_slot: Bool }

fn Pattern.new(verb: Str) -> Pattern {
  match verb.cut_text(button_slot) {
    (before, some(after)) => Pattern { before: Side(before), after: Side(after), has_slot: true }
    (_, none) => Pattern { before: Side("{verb} "), after: Side(""), has_slot: false }
  }
}

// There may be a thousand buttons, so they're only tried where the verb's words are. A verb with no
// words is never found, since "A" by itself needn't be a button.
fn Pattern.is_in(self, words: Str, buttons: [Text]) -> Bool {
  if not @before.folded.is_empty() { return @has_verb_then_button(words, buttons) }
  not @after.folded.is_empty() and @has_button_then_verb(words, buttons)
}

fn Pattern.has_verb_then_button(self, words: Str, buttons: [Text]) -> Bool {
  var is_inside_word = false
  for (at, char) in unicode.char_indices(words) {
    if not is_inside_word and @begins(words[at..], buttons) { return true }
    is_inside_word = @continues_a_word(char)
  }

  false
}

fn Pattern.begins(self, words: Str, buttons: [Text]) -> Bool {
  rest = after_verb(words, @before.folded) else return false
  (gap, named) = unicode.split_prefix_where(rest, char => char.is_space())
  @before.allows(gap)
    and buttons.any(button => named.strip_prefix(button) is some(after) and @is_completed_by(after))
}

fn Pattern.has_button_then_verb(self, words: Str, buttons: [Text]) -> Bool {
  unicode.char_indices(words).any(((at, char)) => {
    end = at + char.utf8_size()
    not char.is_space() and @is_completed_by(words[end..]) and buttons.any(button => {
      earlier = words[..end].strip_suffix(button) else return false
      unicode.split_suffix_where(earlier, last => @continues_a_word(last)).1.is_empty()
    })
  })
}

// Whether what follows a button begins with the rest of the verb, if any, and a word ends there.
fn Pattern.is_completed_by(self, words: Str) -> Bool {
  var rest = words
  if not @after.folded.is_empty() {
    (gap, verb) = unicode.split_prefix_where(words, char => char.is_space())
    if not @after.allows(gap) { return false }
    rest = after_verb(verb, @after.folded) else return false
  }

  not (rest.chars.first() is some(next) and @continues_a_word(next))
}

fn Pattern.continues_a_word(self, char: Char) -> Bool {
  is_letter_or_digit(char) and not (@has_slot and is_written_without_spaces(char))
}

// In these scripts, the next word or a particle can follow with no space. Unicode gives the kana's
// mark for a long vowel no script of its own.
fn is_written_without_spaces(char: Char) -> Bool {
  char == 'ー' or unicode.script(char) is :han | :hiragana | :katakana | :hangul | :thai
}

// Folding can change a text's size, as from ß to ss, so this takes one character at a time.
fn after_verb(words: Str, folded_verb: Str) -> Str? {
  var unmatched = folded_verb
  for (at, char) in unicode.char_indices(words) {
    end = at + char.utf8_size()
    unmatched = try unmatched.strip_prefix(unicode.fold_full(words[at..end]))
    if unmatched.is_empty() { return words[end..] }
  }

  none
}

fn is_letter_or_digit(char: Char) -> Bool { unicode.is_letter(char) or unicode.is_digit(char) }
