// The kinds of short text that people give to things.
import unicode

// A game's title, or a release's label.
pub type Title = Text where is_line(it, 200), "must be one line of 1 to 200 bytes"

// What a game's code calls an action, a prompt, a platform, a language or a group. Each has just
// one spelling.
pub type Name = Text where is_name(it), "must be 1 to 48 of a-z, 0-9, _ and -"

pub fn is_name(text: Str) -> Bool {
  1 <= text.size <= 48 and text.bytes.all(byte => byte is 'a'..='z' | '0'..='9' | '_' | '-')
}

expect is_name("switch-2") and not is_name(each("", "Fire", "a b", "a/b"))

// Whether server/members takes an account's name for an address. Anyone can type one, so it only
// finds such an account by name once that's confirmed, and here only the admin's ever is.
pub fn is_email_address(name: Str) -> Bool { name.has('@') and not name.starts_with("@") }

pub const email_refusal: Literal = "use a name that isn't an email address"

pub fn are_distinct(names: [Text]) -> Bool { Set.of(names).size == names.size }

// Whether this is text to show on one line, with no space at either end.
pub fn is_line(text: Str, max_bytes: Int) -> Bool {
  1 <= text.size <= max_bytes
    and unicode.trim(text) == text
    and text.chars.all(char => not char.is_unsafe_to_print())
}

expect is_line("Żółw", 7) and not is_line("Żółw", 6)
expect not is_line(each("", " a", "a ", "a\nb"), 9)

// The same for two texts that differ only in case, in spacing, in invisible characters or in how an
// accent was typed.
pub fn look_of(text: Str) -> Text {
  visible = Text.from_chars(text.chars.filter(char => not unicode.is_default_ignorable(char)))
  unicode.name_key(unicode.words(visible).join(" "))
}
