// Why the rules about each single change keep a draft safe over any run of changes.
//
// `read` is the state in which someone read the draft. `shows_edits_since` holds at that moment,
// and every change keeps it true, so it still holds when their edit or their release arrives.
part of state

pub spec fn State.revision_of(self, game: Text) -> Int { @revisions.row(game) else 0 }

spec fn State.version_of(self, game: Text, part: Part) -> Int {
  @last_edits.row((game, part.key())) else 0
}

spec fn State.is_up_to_date(self, game: Text, part: Part, based_on: Int) -> Bool {
  0 <= based_on <= @revision_of(game) and based_on == @version_of(game, part)
}

spec fn State.has_same(self, other: State, game: Text, part: Part) -> Bool {
  match part {
    :situations => identical(@situations.row(game), other.situations.row(game))
    :layout(name) => identical(@layouts.row((game, name)), other.layouts.row((game, name)))
    :script => identical(@scripts.row(game), other.scripts.row(game))
    :translation(name) =>
      identical(@translations.row((game, name)), other.translations.row((game, name)))
  }
}

// A change either leaves a part alone, or marks it with a new revision.
spec fn is_fair_step(before: State, after: State, game: Text, part: Part) -> Bool {
  (was, now) = (before.revision_of(game), after.revision_of(game))
  is_left_alone = after.has_same(before, game, part)
    and after.version_of(game, part) == before.version_of(game, part)

  (is_left_alone and now >= was) or (now > was and after.version_of(game, part) == now)
}

// If the part is no longer as it was read, its version and the draft's revision both show that.
spec fn State.shows_edits_since(self, read: State, game: Text, part: Part) -> Bool {
  then = read.revision_of(game)
  (@has_same(read, game, part) and @revision_of(game) >= then)
    or (@revision_of(game) > then and @version_of(game, part) > then)
}

pub proof fn no_edit_is_hidden(read: State, before: State, after: State, game: Text, part: Part) {
  claim read.shows_edits_since(read, game, part)
  claim if before.shows_edits_since(read, game, part) and is_fair_step(before, after, game, part) {
    after.shows_edits_since(read, game, part)
  }
}

// Both start at 0, so this holds of every state.
pub proof fn no_version_is_ahead(before: State, after: State, game: Text, part: Part) {
  require before.version_of(game, part) <= before.revision_of(game)
  require is_fair_step(before, after, game, part)

  claim after.version_of(game, part) <= after.revision_of(game)
}

// A revision that has been made, and is refused for a part, stays refused. So the one that came
// from saving another part can never be used to replace this one.
pub proof fn a_refusal_is_final(
  before: State,
  after: State,
  game: Text,
  part: Part,
  based_on: Int,
) {
  require based_on <= before.revision_of(game), not before.is_up_to_date(game, part, based_on)
  require is_fair_step(before, after, game, part)

  claim not after.is_up_to_date(game, part, based_on)
}

// An edit that `revise` accepts replaces just the version that its author read.
pub proof fn nothing_is_overwritten_unseen(read: State, now: State, game: Text, part: Part) {
  require now.shows_edits_since(read, game, part)
  require read.version_of(game, part) <= read.revision_of(game)
  require now.is_up_to_date(game, part, read.version_of(game, part))

  claim now.has_same(read, game, part)
}

// So a release, which has to name the current revision, is of the draft that the producer read.
pub proof fn a_revision_is_one_draft(read: State, now: State, game: Text, part: Part) {
  require now.shows_edits_since(read, game, part), now.revision_of(game) == read.revision_of(game)

  claim now.has_same(read, game, part)
}
