// Why the rules about each single change keep a draft safe over any run of changes.
//
// `read` is the state in which someone read the draft. `shows_edits_since` holds at that moment,
// and every change keeps it true, so it still holds when their edit or their release arrives.
part of state

pub spec fn State.revision_of(self, game: Text) -> Int { @revisions.row(game) else 0 }

spec fn State.last_edit_of(self, game: Text, part: Part) -> Int {
  @last_edits.row((game, part.key())) else 0
}

spec fn State.is_up_to_date(self, game: Text, part: Part, based_on: Int) -> Bool {
  0 <= based_on <= @revision_of(game) and @last_edit_of(game, part) <= based_on
}

spec fn State.has_same(self, other: State, game: Text, part: Part) -> Bool {
  match part {
    :situations => identical(@situations.row(game), other.situations.row(game))
    :layout(name) => identical(@layouts.row((game, name)), other.layouts.row((game, name)))
    :script => identical(@scripts.row(game), other.scripts.row(game))
  }
}

// A change either leaves a part alone, or marks it with a new revision.
spec fn is_fair_step(before: State, after: State, game: Text, part: Part) -> Bool {
  (was, now) = (before.revision_of(game), after.revision_of(game))
  is_left_alone = after.has_same(before, game, part)
    and after.last_edit_of(game, part) == before.last_edit_of(game, part)

  (is_left_alone and now >= was) or (now > was and after.last_edit_of(game, part) == now)
}

// If the part is no longer as it was read, its last edit and the draft's revision both show that.
spec fn State.shows_edits_since(self, read: State, game: Text, part: Part) -> Bool {
  then = read.revision_of(game)
  (@has_same(read, game, part) and @revision_of(game) >= then)
    or (@revision_of(game) > then and @last_edit_of(game, part) > then)
}

pub proof fn no_edit_is_hidden(read: State, before: State, after: State, game: Text, part: Part) {
  claim read.shows_edits_since(read, game, part)
  claim if before.shows_edits_since(read, game, part) and is_fair_step(before, after, game, part) {
    after.shows_edits_since(read, game, part)
  }
}

// An edit that `revise` accepts replaces just what its author read.
pub proof fn nothing_is_overwritten_unseen(read: State, now: State, game: Text, part: Part) {
  require now.shows_edits_since(read, game, part)
  require now.is_up_to_date(game, part, read.revision_of(game))

  claim now.has_same(read, game, part)
}

// So a release, which has to name the current revision, is of the draft that the producer read.
pub proof fn a_revision_is_one_draft(read: State, now: State, game: Text, part: Part) {
  require now.shows_edits_since(read, game, part), now.revision_of(game) == read.revision_of(game)

  claim now.has_same(read, game, part)
}
