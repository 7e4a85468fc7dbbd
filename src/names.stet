// The kinds of short text that people give to things.
import unicode

// A game's title.
pub type Title = Text where is_line(it, 200), "must be one line of 1 to 200 bytes"

// Whether this is text to show on one line, with no space at either end.
pub fn is_line(text: Str, max_bytes: Int) -> Bool {
  1 <= text.size <= max_bytes
    and unicode.trim(text) == text
    and text.chars.all(char => not char.is_unsafe_to_print())
}

expect is_line("Żółw", 7) and not is_line("Żółw", 6)
expect not is_line(each("", " a", "a ", "a\nb"), 9)
