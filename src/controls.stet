// What a player does with a controller, and when two such inputs get in each other's way.
import json { Json }
import ./names { are_distinct, is_line }

// A button goes by the words that a prompt shows for it, such as "R2" or "Cross". In a prompt, +
// joins the buttons of a combination, unless the wording has its own join.
pub type Button = Text
  where is_line(it, 24) and not has_inner_plus(it),
    "must be one line of 1 to 24 bytes, with no + except at either end"

// No button goes by a longer name, in any language.
pub const max_name_bytes = 48

// What a translation calls a button.
pub type ButtonName = Text
  where is_line(it, max_name_bytes) and not has_inner_plus(it),
    "must be one line of 1 to 48 bytes, with no + except at either end"

// "L1+Cross" would pass a combination off as a button.
fn has_inner_plus(name: Str) -> Bool { name.trim_prefix("+").trim_suffix("+").has('+') }

pub type ButtonNames = Map<Button, ButtonName> where it.size <= 64, "must have at most 64 buttons"

// A button that has no other name keeps its own.
pub fn name_of(button: Button, names: ButtonNames) -> Str { names.get(button) else button }

pub type Press = tap | hold

// A tap or a hold of `button`, while the modifiers are kept down.
pub data Control is Json { button: Button, press: Press, modifiers: List<Button> = [] }
  where modifiers.size <= 2, "must have at most 2 modifiers",
    are_distinct(modifiers) and not modifiers.has(button), "must not use a button twice"

// Whether performing either control can trigger the other.
pub fn collide(a: Control, b: Control) -> Bool {
  claim result == (sets_off(a, b) or sets_off(b, a))

  is_same_input(a, b) or a.modifiers.has(b.button) or b.modifiers.has(a.button)
}

pub fn is_same_input(a: Control, b: Control) -> Bool {
  a.press == b.press
    and a.button == b.button
    and a.modifiers.all(modifier => b.modifiers.has(modifier))
    and b.modifiers.all(modifier => a.modifiers.has(modifier))
}

// How a game reads a controller: whether a player who performs one control can trigger the other.
// A modifier goes down first, for as long as the player likes, so it can count as a tap or a hold.
pub spec fn sets_off(performed: Control, other: Control) -> Bool {
  if performed.modifiers.has(other.button) { return true }

  performed.button == other.button
    and performed.press == other.press
    and every held in performed.modifiers { other.modifiers.has(held) }
    and every needed in other.modifiers { performed.modifiers.has(needed) }
}
