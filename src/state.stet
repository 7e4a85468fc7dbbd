// The stored data, and the rules that every change to it has to follow.
part contents, history

import error
import json { Json }
import server/private_rows { Private }
import server/saved_state { Tx }
import server/store
import ./drafts { Draft, Platform, TargetLanguage }
import ./editions { are_editions_of, Edition, ReleasedTranslation }
import ./layouts { Layout }
import ./names { are_distinct, Name, Title }
import ./prompts { Script, undetermined }
import ./situations { Situation, Situations }
import ./translations { Translation }

// The account role of the studio's admin, who counts as a producer of every game.
pub const admin_role = 1

pub data Game { title: Title }

pub data Release {
  label: Text,
  released_at: Moment,
  platforms: List<Text>,
  languages: List<Name> = [undetermined],
}

pub type KeyPlatforms = List<Name>
  where 1 <= it.size <= 8, "must have 1 to 8 platforms",
    are_distinct(it), "must not repeat a platform"

pub type Role = producer | designer | writer | support
pub Role is Json

pub data SeatIndexes { member: store.Index<Text> }

pub SeatIndexes is store.Indexes<(Text, Text), Role> {
  fn add_keys(edit self, key: (Text, Text), _role: Role) { @member.add(key.1) }
}

// Each key begins with a game's id, which is also the owner of each private row.
pub type State {
  pub games: store.Table<Text, Private<Game>> = store.Table(),
  // By game and member.
  pub seats: store.Table<(Text, Text), Role, store.InMemory, SeatIndexes> = store.Table(),

  // The parts of the draft. Layouts are by game and platform, and translations by game and
  // language.
  pub situations: store.Table<Text, Private<Situations>> = store.Table(),
  pub layouts: store.Table<(Text, Text), Private<Layout>> = store.Table(),
  pub scripts: store.Table<Text, Private<Script>> = store.Table(),
  pub translations: store.Table<(Text, Text), Private<Translation>> = store.Table(),

  // The draft's revision, and the revision in which each of its parts was last saved or removed.
  // Only `revise` changes these.
  revisions: store.Table<Text, Int> = store.Table(),
  last_edits: store.Table<(Text, Text), Int> = store.Table(),

  // A release goes by the revision that was released. Editions are by game, platform and revision.
  pub releases: store.Table<(Text, Int), Private<Release>> = store.Table(),
  pub editions: store.Table<(Text, Text, Int), Private<Edition>> = store.Table(),

  // By game and the id of a build's key. A key that has no row reads every platform.
  pub key_platforms: store.Table<(Text, Text), Private<KeyPlatforms>> = store.Table(),
}

pub State is store.Tables

pub const database = saved_state.Database<State>.new()

// A person's role in a game, or none if they aren't on its team.
pub fn State.role(self, game: Str, member: Str, account_role: Int) -> Role? {
  // The rules and the routes both call this, so only these claims would notice a mistake in it.
  claim if account_role < admin_role { result == @seats.row((game, member)) }
  claim if account_role >= admin_role { result == :producer }

  if account_role >= admin_role { :producer } else { @seats.get((game, member)) }
}

// How many times a game's draft has been edited.
pub fn State.revision(self, game: Str) -> Int { @revisions.get(game) else 0 }

// What one edit replaces. A layout goes by its platform, and a translation by its language.
pub type Part = situations | layout(Name) | script | translation(Name)

const layout_prefix = "layouts/"
const translation_prefix = "translations/"

fn Part.key(self) -> Text {
  match self {
    :situations => "situations"
    :layout(platform) => "{layout_prefix}{platform}"
    :script => "script"
    :translation(language) => "{translation_prefix}{language}"
  }
}

// The revision at which a part last changed, or 0 if it never has.
fn State.version(self, game: Str, part: Part) -> Int { @last_edits.get((game, part.key())) else 0 }

// `layouts` and `translations` include those that have been removed.
pub data Versions is Json {
  situations: Int,
  layouts: Map<Text, Int>,
  script: Int,
  translations: Map<Text, Int>,
}

pub fn State.versions(self, game: Str) -> Versions {
  Versions {
    situations: @version(game, :situations),
    layouts: @versions_under(game, layout_prefix),
    script: @version(game, :script),
    translations: @versions_under(game, translation_prefix),
  }
}

fn State.versions_under(self, game: Str, prefix: Str) -> Map<Text, Int> {
  var versions = Map<Text, Int>()
  for ((_, key), version) in @last_edits.all().under(game).to_list() {
    if key.strip_prefix(prefix) is some(name) { versions[name] = version }
  }

  versions
}

// Begins an edit of one part, by someone whose copy of it has the version `based_on`, and returns
// the new revision. Edits of other parts don't matter, so a writer never holds up a designer.
pub fn State.revise(edit self, game: Str, part: Part, based_on: Int) -> Int {
  claim succeeds == (old self).is_up_to_date(game, part, based_on)
  claim if succeeds {
    result == (old self).revision(game) + 1
      and @revision(game) == result
      and @version(game, part) == result
      and @revisions.differs_only_at(old @revisions, game)
      and @last_edits.differs_only_at(old @last_edits, (game, part.key()))
  }

  current = @revision(game)
  error.check(0 <= based_on <= current, "based_on isn't a revision of this draft")
  if @version(game, part) != based_on {
    fail error.conflict("based_on isn't this part's current version", code: "edited_since")
  }

  @revisions.put(game, current + 1)
  @last_edits.put((game, part.key()), current + 1)
  current + 1
}

// Saves the editions of the game's draft under its revision.
pub fn State.add_editions(edit self, game: Str, draft: Draft, built: [Edition]) {
  proved require @has_draft(game, draft), are_editions_of(built, draft)
  claim new_editions_hold_the_draft(old self, self)
  claim every name: Text {
    if @layouts.row((game, name)) is not none { @has_edition(game, name, @revision_of(game)) }
  }

  claim @editions.has_same_origin(old @editions)
  claim every key: (Text, Text, Int) {
    identical(@editions.row(key), (old @editions).row(key))
      or ((old @editions).row(key) is none and key.0 == game and key.2 == @revision_of(game))
  }

  proof editions_are_drafted(self, game, draft, built)
  revision = @revision(game)
  for edition in built {
    invariant identical(@translations, old @translations) and identical(@scripts, old @scripts)
    invariant every made in built { @is_drafted(game, made) }
    invariant new_editions_hold_the_draft(old self, self)

    @editions.insert((game, edition.platform, revision), Private(game, edition))
  }
}

// Takes someone who has deleted their account off every team. Their work stays with the game.
pub fn State.remove_member(edit self, edit tx: Tx, _member_id: Str) {
  for (game, _) in @seats.all_with_key(it => it.member, tx.user_id).keys() {
    @seats.remove((game, tx.user_id))
  }
}

pub State is saved_state.Stored {
  keeps_members = true

  fn rules(before: State, after: State, edit tx: Tx) {
    // A new table won't compile until it's listed here.
    State {
      games,
      seats,
      situations: _,
      layouts: _,
      scripts: _,
      translations: _,
      revisions: _,
      last_edits: _,
      releases,
      editions,
      key_platforms,
    } = after

    by_admin = games.all_changes(before.games, (_, _, _) => tx.role >= admin_role)
    kept_games = tx.keeps_rule("only an admin adds a game", by_admin)
    proved require kept_games

    team_by_producer = seats.all_changes(before.seats, ((game, member), _, seat) => {
      is_leaving = member == tx.user_id and seat is none
      is_leaving or is_by(:producer, before, tx, game)
    })

    kept_team = tx.keeps_rule("only a producer changes the team", team_by_producer)
    proved require kept_team

    by_designer = all_design_edits(before, after, game => is_by(:designer, before, tx, game))
    kept_design = tx.keeps_rule("only a designer changes situations and layouts", by_designer)
    proved require kept_design

    by_writer = all_prompt_edits(before, after, game => is_by(:writer, before, tx, game))
    kept_script = tx.keeps_rule("only a writer changes prompts", by_writer)
    proved require kept_script

    kept_counted = tx.keeps_rule("each edit makes a new revision", edits_are_counted(before, after))
    proved require kept_counted

    kept_noted = tx.keeps_rule("no edit overwrites another unseen", edits_are_noted(before, after))
    proved require kept_noted

    are_final = releases.all_old_rows(before.releases, _ => false)
      and editions.all_old_rows(before.editions, _ => false)
    kept_final = tx.keeps_rule("a release never changes", are_final)
    proved require kept_final

    by_producer = releases.all_changes(before.releases, ((game, _), _, _) => {
      is_by(:producer, before, tx, game)
    })

    kept_by_producer = tx.keeps_rule("only a producer releases", by_producer)
    proved require kept_by_producer

    is_current = releases.all_changes(before.releases, ((game, revision), _, _) => {
      revision == before.revision(game) and revision == after.revision(game)
    })

    kept_current = tx.keeps_rule("only the current draft is released", is_current)
    proved require kept_current

    kept_whole =
      tx.keeps_rule("every platform goes live together", releases_are_whole(before, after))
    proved require kept_whole

    // A row outlasts its key, or a fetch that raced the key's revocation could read everything.
    are_fixed = key_platforms.all_old_rows(before.key_platforms, _ => false)
    kept_fixed = tx.keeps_rule("a key's platforms never change", are_fixed)
    proved require kept_fixed

    // These never run. The `if` only leaves out the tests that break a rule on purpose.
    if not tx.skips_proof {
      proved require every game: Text {
        every part: Part { is_fair_step(before, after, game, part) }
      }

      proved require new_editions_hold_the_draft(before, after)
    }
  }
}

// So a revision stands for one draft, and a producer can name the one that they looked at.
fn edits_are_counted(before: State, after: State) -> Bool {
  only_rises = after.revisions.all_changes(before.revisions, (game, _, _) => {
    is_revised(before, after, game)
  })

  only_rises
    and all_design_edits(before, after, game => is_revised(before, after, game))
    and all_prompt_edits(before, after, game => is_revised(before, after, game))
}

// Each part that changes is marked with the new revision, which takes a successful `revise` of that
// very part, and the next edit from an older copy is then refused.
fn edits_are_noted(before: State, after: State) -> Bool {
  only_to_now = after.last_edits.all_changes(before.last_edits, ((game, _), _, edited) => {
    edited == after.revision(game) and is_revised(before, after, game)
  })

  only_to_now
    and after.situations.all_changes(before.situations, (game, _, _) => {
      after.is_just_edited(game, :situations)
    })
    and after.layouts.all_changes(before.layouts, ((game, platform), _, _) => {
      after.is_just_edited(game, :layout(platform))
    })
    and after.scripts.all_changes(
      before.scripts,
      (game, _, _) => after.is_just_edited(game, :script),
    )
    and after.translations.all_changes(before.translations, ((game, language), _, _) => {
      after.is_just_edited(game, :translation(language))
    })
}

fn State.is_just_edited(self, game: Str, part: Part) -> Bool {
  @version(game, part) == @revision(game)
}

// A new release has an edition for each layout, and no edition is added apart from its release.
fn releases_are_whole(before: State, after: State) -> Bool {
  none_missing = after.releases.all_changes(before.releases, ((game, revision), _, _) => {
    layout_keys = after.layouts.all().under(game).keys()
    layout_keys.all(((_, platform)) => after.editions.has((game, platform, revision)))
  })

  none_apart = after.editions.all_changes(before.editions, ((game, _, revision), _, _) => {
    after.releases.has((game, revision)) and not before.releases.has((game, revision))
  })

  none_missing and none_apart
}

// Whether `holds` is true of each game whose situations or layouts the change edits.
fn all_design_edits(before: State, after: State, holds: fn(Text) -> Bool) -> Bool {
  after.situations.all_changes(before.situations, (game, _, _) => holds(game))
    and after.layouts.all_changes(before.layouts, ((game, _), _, _) => holds(game))
}

// The same for each game whose script or translations it edits.
fn all_prompt_edits(before: State, after: State, holds: fn(Text) -> Bool) -> Bool {
  after.scripts.all_changes(before.scripts, (game, _, _) => holds(game))
    and after.translations.all_changes(before.translations, ((game, _), _, _) => holds(game))
}

// Whether the change is made by someone who had this role in the game, or by its producer.
fn is_by(role: Role, before: State, tx: Tx, game: Str) -> Bool {
  before.role(game, tx.user_id, tx.role) is some(held) and (held == role or held is :producer)
}

fn is_revised(before: State, after: State, game: Str) -> Bool {
  after.revision(game) > before.revision(game)
}
