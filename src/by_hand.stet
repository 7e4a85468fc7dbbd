// The search for a control that a writer has typed out, which no layout would keep up to date.
import unicode
import ./controls { max_name_bytes }
import ./prompts { button_slot, Wording }
import ./templates { Template, words_outside_braces }

// Whether the text has, outside braces, a tap or a hold of one of these buttons as the wording
// would put it, with the verb in any case, and not as part of a longer word.
pub fn names_a_button(text: Template, wording: Wording, buttons: Set<Text>) -> Bool {
  patterns = [Pattern(wording.tap), Pattern(wording.hold)]
  words_outside_braces(text).any(words => patterns.any(pattern => pattern.is_in(words, buttons)))
}

// A verb's words on one side of its button, and whether white space has to separate them from it.
data Side { folded: Text, needs_gap: Bool }

fn Side.new(words: Str) -> Side {
  trimmed = unicode.trim(words)
  Side { folded: unicode.fold_full(trimmed), needs_gap: trimmed != words }
}

fn Side.allows(self, gap: Str) -> Bool { not (@needs_gap and gap.is_empty()) }

data Pattern { before: Side, after: Side, has_slot: Bool }

fn Pattern.new(verb: Str) -> Pattern {
  match verb.cut_text(button_slot) {
    (before, some(after)) => Pattern { before: Side(before), after: Side(after), has_slot: true }
    (_, none) => Pattern { before: Side("{verb} "), after: Side(""), has_slot: false }
  }
}

// There may be a thousand buttons, so this finds where the verb leaves room for one, and then looks
// up what's there.
fn Pattern.is_in(self, words: Str, buttons: Set<Text>) -> Bool {
  // A verb with no words is never found, since "A" by itself needn't be a button.
  if @before.folded.is_empty() and @after.folded.is_empty() { return false }

  starts = @button_starts(words)
  if starts.is_empty() { return false }

  for (at, char) in unicode.char_indices(words) {
    end = at + char.utf8_size()
    if char.is_space() or not @is_completed_by(words[end..]) { continue }
    for start in reverse starts[..starts.partition_point(start => start < end)] {
      if end - start > max_name_bytes { break }
      if buttons.has(words[start..end]) { return true }
    }
  }

  false
}

// Each place, in order, that has what the verb puts before its button.
fn Pattern.button_starts(self, words: Str) -> List<Int> {
  var starts = List<Int>(), is_inside_word = false
  for (at, char) in unicode.char_indices(words) {
    if not is_inside_word
        and not char.is_space()
        and after_verb(words[at..], @before.folded) is some(rest) {
      (gap, named) = unicode.split_prefix_where(rest, next => next.is_space())
      if @before.allows(gap) { starts.push(words.size - named.size) }
    }

    is_inside_word = @continues_a_word(char)
  }

  starts
}

// Whether what follows a button begins with the rest of the verb, if any, and a word ends there.
fn Pattern.is_completed_by(self, words: Str) -> Bool {
  var rest = words
  if not @after.folded.is_empty() {
    (gap, verb) = unicode.split_prefix_where(words, char => char.is_space())
    if not @after.allows(gap) { return false }
    rest = after_verb(verb, @after.folded) else return false
  }

  not (rest.chars.first() is some(next) and @continues_a_word(next))
}

fn Pattern.continues_a_word(self, char: Char) -> Bool {
  is_letter_or_digit(char) and not (@has_slot and is_written_without_spaces(char))
}

// In these scripts, the next word or a particle can follow with no space. Unicode gives the kana's
// mark for a long vowel no script of its own.
fn is_written_without_spaces(char: Char) -> Bool {
  char == 'ー' or unicode.script(char) is :han | :hiragana | :katakana | :hangul | :thai
}

// Folding can change a text's size, as from ß to ss, so this takes one character at a time.
fn after_verb(words: Str, folded_verb: Str) -> Str? {
  if folded_verb.is_empty() { return words }

  var unmatched = folded_verb
  for (at, char) in unicode.char_indices(words) {
    end = at + char.utf8_size()
    simple = unicode.fold_char(char)  // This is usually the whole fold, and is much quicker.
    unmatched = if unmatched.chars.first() == simple {
      unmatched[simple.utf8_size()..]
    } else {
      try unmatched.strip_prefix(unicode.fold_full(words[at..end]))
    }

    if unmatched.is_empty() { return words[end..] }
  }

  none
}

fn is_letter_or_digit(char: Char) -> Bool { unicode.is_letter(char) or unicode.is_digit(char) }
