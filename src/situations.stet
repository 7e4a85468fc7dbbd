// The situations that a player can be in, and which of them can be active together.
//
// A situation's name is a path, so "driving/aiming" is nested in "driving", which is active
// whenever it is. At most one situation of a group is active at a time. Nothing else keeps two
// apart.
import json { Json }
import ./names { are_distinct, is_name, Name }

pub type SituationName = Text
  where is_path(it), "must be up to 6 names joined by /, in at most 128 bytes"

fn is_path(text: Str) -> Bool {
  text.size <= 128 and text.split('/').count() <= 6 and text.split('/').all(name => is_name(name))
}

// `held_by` is the action that a player holds to stay in it.
pub data Situation is Json { name: SituationName, group: Name? = none, held_by: Name? = none }

pub type Situations = List<Situation>
  where it.size <= 200, "must have at most 200 situations",
    are_distinct(it.map(situation => situation.name)), "must not repeat a name",
    has_every_parent(it), "must include the parent of each nested situation",
    can_each_happen(it), "must not nest a situation inside another of its group"

fn has_every_parent(situations: [Situation]) -> Bool {
  situations.all(situation => {
    (parent, rest) = situation.name.cut_last('/')
    rest is none or is_declared(situations, parent)
  })
}

// A situation that excluded itself would hide every clash in it.
fn can_each_happen(situations: [Situation]) -> Bool {
  situations.all(situation => {
    choices = choices_for(situations, situation.name)
    are_compatible(choices, choices)
  })
}

pub fn is_declared(situations: [Situation], name: Str) -> Bool {
  claim result == declares(situations, name)

  situations.any(situation => situation.name == name)
}

// Whether `inner` is `outer`, or is nested in it at any depth.
pub fn is_within(inner: Str, outer: Str) -> Bool {
  claim result == lies_in(inner.bytes, outer.bytes)

  inner.starts_with(outer) and (inner.size == outer.size or inner[outer.size] == '/')
}

// The situation that each group has to be on, for this one to be active.
pub fn choices_for(situations: [Situation], name: Str) -> List<Situation> {
  situations.filter(outer => outer.group is not none and is_within(name, outer.name))
}

// Given two situations' choices, whether they can be active together.
pub fn are_compatible(first: [Situation], second: [Situation]) -> Bool {
  first.all(a => second.all(b => a.group != b.group or a.name == b.name))
}

// What follows is the claims' own account of a moment of play. `now` lists the situations that the
// game has entered, which makes them and those around them active.

pub spec fn declares(situations: [Situation], name: Str) -> Bool {
  any situation in situations { situation.name == name }
}

pub spec fn lies_in(inner: [u8], outer: [u8]) -> Bool {
  outer.size <= inner.size
    and every i in 0..outer.size { inner[i] == outer[i] }
    and (inner.size == outer.size or inner[outer.size] == '/')
}

pub spec fn is_active(now: [Text], name: Str) -> Bool {
  any entered in now { lies_in(entered.bytes, name.bytes) }
}

pub spec fn is_possible(situations: [Situation], now: [Text]) -> Bool {
  every a in situations {
    every b in situations {
      if a.group is not none and a.group == b.group and a.name != b.name {
        not (is_active(now, a.name) and is_active(now, b.name))
      }
    }
  }
}

// Whether two situations lie in different members of one group.
pub spec fn are_kept_apart(situations: [Situation], first: Str, second: Str) -> Bool {
  any a in situations {
    any b in situations {
      a.group is not none
        and a.group == b.group
        and a.name != b.name
        and lies_in(first.bytes, a.name.bytes)
        and lies_in(second.bytes, b.name.bytes)
    }
  }
}

pub proof fn choices_decide(situations: [Situation], a: Text, b: Text) {
  claim are_compatible(choices_for(situations, a), choices_for(situations, b))
    == not are_kept_apart(situations, a, b)
}

// Two situations that the game can have active at once are never taken for exclusive.
pub proof fn no_overlap_is_missed(situations: [Situation], now: [Text], a: Text, b: Text) {
  require is_possible(situations, now), is_active(now, a), is_active(now, b)

  claim not are_kept_apart(situations, a, b)
}

// No situation that's accepted is impossible, so the claims about play say something of each.
pub proof fn each_can_be_entered(situations: Situations, situation: Situation) {
  require situations.has(situation)

  claim is_possible(situations, [situation.name])
}

// Nor are two taken to overlap unless the game can have them active at once.
pub proof fn no_overlap_is_invented(situations: Situations, a: Text, b: Text) {
  require not are_kept_apart(situations, a, b)

  claim is_possible(situations, [a, b]) and is_active([a, b], a) and is_active([a, b], b)

  prove every situation in situations { is_possible(situations, [situation.name]) } by {
    each_can_be_entered(situations, situation)
  }
}
