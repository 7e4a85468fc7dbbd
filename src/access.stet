// Who may do what. Handlers look inside a game's rows only through these functions, and don't test
// the caller themselves.
import error
import server/api_keys
import server/http { SignedIn }
import server/members { Members }
import server/private_rows { Private, Reader }
import server/saved_state { Tx }
import server/store
import ./drafts { Draft, Platform, TargetLanguage }
import ./editions { Edition }
import ./prompts { Script }
import ./state { admin_role, Game, KeyPlatforms, Release, Role, State }

pub type Task = fetch_editions | see_draft | design | write_prompts | release | manage_team

table may(role: Role, task: Task) -> Bool {
  :producer | _                            => true
  :designer | :see_draft or :design        => true
  :writer   | :see_draft or :write_prompts => true
  _         | :fetch_editions              => true
  _         | _                            => false
}

// Someone's access to one game. `listed` is none unless they have a key that lists platforms.
pub check Viewer { reader: Reader, role: Role, listed: KeyPlatforms? }

// Admits the caller of a read.
pub fn viewer_for(state: State, caller: SignedIn<Text>, game: Str, task: Task) -> Viewer {
  claim if succeeds { result.reader.owner == game and may(result.role, task) }
  claim if succeeds { state.role(game, caller.id, caller.role) == result.role }

  role = permitted_role(state, game, state.role(game, caller.id, caller.role), task)
  Viewer { reader: private_rows.read_as(game), role, listed: none }
}

// Admits whoever a change is for, which a handler can't set.
pub fn viewer_for_change(state: State, tx: Tx, game: Str, task: Task) -> Viewer {
  claim if succeeds { result.reader.owner == game and may(result.role, task) }
  claim if succeeds { state.role(game, tx.user_id, tx.role) == result.role }

  role = permitted_role(state, game, state.role(game, tx.user_id, tx.role), task)
  Viewer { reader: private_rows.read_as(game), role, listed: none }
}

// Admits anyone on the team to what's released, and also a build that has one of the game's keys.
pub fn fetcher_for(state: State, accounts: Members, caller: SignedIn<Text>, game: Str) -> Viewer {
  claim if succeeds { result.reader.owner == game }
  claim if succeeds {
    api_keys.team_of(accounts, caller) == game
      or state.role(game, caller.id, caller.role) is not none
  }

  claim if succeeds and api_keys.team_of(accounts, caller) is none { result.listed is none }
  claim if succeeds and api_keys.team_of(accounts, caller) is not none {
    caller.id.strip_prefix("key:") is some(id) and result.listed == state.key_platforms_of(game, id)
  }

  key_game =
    api_keys.team_of(accounts, caller) else return viewer_for(state, caller, game, :fetch_editions)
  if key_game != game { fail error.not_found() }

  key_id = caller.id.strip_prefix("key:") else panic("a key's caller is named after its id")
  reader = private_rows.read_as(key_game)
  listed = platforms_of_key(state, reader, key_id)

  // A build may fetch just what support staff may, so it's given their role.
  Viewer { reader, role: :support, listed }
}

// An outsider gets 404, as if the game didn't exist.
fn permitted_role(state: State, game: Str, held: Role?, task: Task) -> Role {
  if not state.games.has(game) { fail error.not_found() }
  role = error.found(held)
  if not may(role, task) {
    fail error.forbidden("your role may not do this", code: "not_allowed")
  }

  role
}

// The ids of the games that the caller has a role in.
pub fn games_of(state: State, caller: SignedIn<Text>) -> List<Text> {
  if caller.role >= admin_role { return state.games.all().keys() }
  state.seats.all_with_key(it => it.member, caller.id).keys().map(((game, _)) => game)
}

pub fn Viewer.game_id(self) -> Str { @reader.owner }

// Whether they may know that this platform exists.
pub fn Viewer.sees(self, platform: Str) -> Bool {
  // The claims about fetching call this too, so only these would notice a mistake in it.
  claim if @listed is none { result }
  claim if @listed is some(names) {
    result == any name in names { name == platform }
  }

  @listed is not some(names) or names.any(name => name == platform)
}

pub fn Viewer.game(self, state: State) -> Game {
  open(state.games.get(@game_id()) else panic("games are never removed"), @reader)
}

pub fn Viewer.draft(self, state: State) -> Draft {
  claim @role is not :support
  claim state.has_draft(@reader.owner, result)

  if not may(@role, :see_draft) { panic("the route admits its caller for a task on the draft") }
  game = @game_id()
  Draft {
    situations: state.situations.get(game).map(stored => open(stored, @reader)) else [],
    platforms: @platforms(state),
    script: state.scripts.get(game).map(stored => open(stored, @reader)) else Script {},
    translations: @translations(state),
  }
}

fn Viewer.platforms(self, state: State) -> List<Platform> {
  claim state.has_platforms(@reader.owner, result)

  rows = state.layouts.all().under(@game_id()).to_list()
  prove every name: Text {
    if state.layouts.row((@reader.owner, name)) is not none {
      rows.map(row => row.0).has((@reader.owner, name))
    }
  }

  rows.map((((_, name), stored)) => Platform { name, layout: open(stored, @reader) })
}

fn Viewer.translations(self, state: State) -> List<TargetLanguage> {
  claim state.has_translations(@reader.owner, result)

  rows = state.translations.all().under(@game_id()).to_list()
  prove every name: Text {
    if state.translations.row((@reader.owner, name)) is not none {
      rows.map(row => row.0).has((@reader.owner, name))
    }
  }

  rows.map((((_, name), stored)) => TargetLanguage { name, translation: open(stored, @reader) })
}

// The platforms that one of the game's keys lists, or none if it reads them all.
pub fn Viewer.key_platforms(self, state: State, key_id: Str) -> KeyPlatforms? {
  platforms_of_key(state, @reader, key_id)
}

fn platforms_of_key(state: State, reader: Reader, key_id: Str) -> KeyPlatforms? {
  state.key_platforms.get((reader.owner, key_id)).map(stored => open(stored, reader))
}

pub type PageSize = Int where 1 <= it <= 200

// A page of the game's releases with their revisions, newest first, as if it had only the
// platforms that they see.
pub fn Viewer.releases(
  self,
  state: State,
  cursor: Str,
  limit: PageSize,
) -> store.Page<(Int, Release)> {
  claim if succeeds {
    every item in result.items {
      not item.1.platforms.is_empty() and every platform in item.1.platforms { @sees(platform) }
    }
  }

  rows = state.releases.all().under(@game_id()).reversed()
  rows.page(
    cursor,
    limit,
    ((_, revision), stored) => (revision, try @visible_part(open(stored, @reader))),
  )
}

fn Viewer.visible_part(self, release: Release) -> Release? {
  platforms = release.platforms.filter(platform => @sees(platform))
  if platforms.is_empty() { none } else { Release { ..release, platforms } }
}

pub fn Viewer.edition(self, state: State, platform: Str, revision: Int) -> Edition {
  claim succeeds == (@sees(platform) and state.has_edition(@reader.owner, platform, revision))
  claim if succeeds {
    state.edition_of(@reader.owner, platform, revision) == result
  }

  if not @sees(platform) { fail error.not_found() }
  open(error.found(state.editions.get((@game_id(), platform, revision))), @reader)
}

fn open<T: Copy + Owned>(stored: Private<T>, reader: Reader) -> T {
  stored.read(reader) else panic("a row is owned by the game in its key")
}
