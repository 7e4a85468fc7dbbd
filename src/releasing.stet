// The routes with which a producer releases a draft, and others fetch its editions.
import error
import json { Json }
import server/http { Created, Reply, Request, Response, SignedIn }
import server/private_rows { Private }
import server/verbs { Verbs }
import ./access { PageSize, Viewer }
import ./controls { Button }
import ./editions { Candidate }
import ./layouts { Binding }
import ./names { Name, Title }
import ./prompts { Instruction }
import ./reviewing { InLanguage }
import ./situations { Situation }
import ./state { database, Release, State }

pub fn add_routes(edit router: http.Router<Text>) {
  router.write("POST /games/:game/releases", release)

  // These are the only routes that take a build's key.
  router.with(http.Options { caller_kinds: ["_", "team_key"] }, group => {
    group.read("GET /games/:game/releases", list)
    group.read("GET /games/:game/releases/:revision/editions/:platform", show_edition)
    group.read("GET /games/:game/editions/:platform", show_live_edition)
  })
}

data NewRelease is Json { revision: Int, label: Title }

data ReleaseResponse is Json {
  revision: Int,
  label: Text,
  released_at: Moment,
  platforms: List<Text>,
  languages: List<Name>,
}

fn summary(revision: Int, made: Release) -> ReleaseResponse {
  ReleaseResponse {
    revision,
    label: made.label,
    released_at: made.released_at,
    platforms: made.platforms,
    languages: made.languages,
  }
}

fn release(caller: SignedIn<Text>, request: Request, game: Str, new: NewRelease) -> Response {
  // Checking a large draft would hold up every other write, so that's done before the change. The
  // refusals wait for the change, so that a repeated request gets its first response.
  candidate = database.read(request, state => {
    Candidate(access.viewer_for(state, caller, game, :release).draft(state))
  })

  database.write(request, caller, (state, tx) => {
    viewer = access.viewer_for_change(state, tx, game, :release)
    revision = new.revision
    if state.releases.has((game, revision)) {
      fail error.conflict("that revision is already released", code: "already_released")
    }

    stored = viewer.draft(state)
    if revision != state.revision(game) or not candidate.is_of(stored) {
      fail error.conflict("that isn't the draft's current revision", code: "not_current")
    }

    editions = match candidate.outcome {
      :ready(built) => built[..]
      :has_problems => fail error.conflict("the draft has problems", code: "has_problems")
      :too_large => fail error.new(413, "a release can store at most 64 MiB", code: "too_large")
    }

    if editions.is_empty() {
      fail error.conflict("the draft has no layout", code: "no_layouts")
    }

    state.add_editions(game, stored, editions)
    made = Release {
      label: new.label,
      released_at: tx.now,
      platforms: editions.map(edition => edition.platform),
      languages: stored.languages(),
    }

    state.releases.insert((game, revision), Private(game, made))
    Created(summary(revision, made)).respond()
  })
}

data Wanted is http.Query { from: Text = "", limit: PageSize = 50 }
data Releases { releases: List<ReleaseResponse>, next: Text? }
Releases is Json { writes_null = true }

fn list(caller: SignedIn<Text>, request: Request, game: Str, wanted: Wanted) -> Releases {
  accounts = database.members()
  database.read(request, state => {
    viewer = access.fetcher_for(state, accounts, caller, game)
    page = viewer.releases(state, wanted.from, wanted.limit)
    Releases {
      releases: page.items.map(((revision, made)) => summary(revision, made)),
      next: page.next,
    }
  })
}

// Bindings and prompts are only ever sent together, so a client can't get them from two releases.
data EditionResponse is Json {
  revision: Int,
  platform: Text,
  language: Text,
  situations: List<Situation>,
  buttons: List<Button>,
  bindings: List<Binding>,
  prompts: List<Instruction>,
}

// The response is the stored edition of the revision that it names, as it's shown to someone who
// asks for this language, with nothing left out.
spec fn EditionResponse.is_stored(
  self,
  state: State,
  game: Text,
  platform: Text,
  language: Name?,
) -> Bool {
  stored = state.edition_of(game, platform, @revision) else return false
  edition = stored.in_language(language)
  @platform == edition.platform
    and @language == edition.language
    and @situations == edition.situations
    and @buttons == edition.buttons
    and @bindings == edition.bindings
    and @prompts == edition.prompts
}

// Nor does its JSON lose anything.
pub proof fn an_edition_reads_back(sent: EditionResponse) {
  claim json.try_decode<EditionResponse>(json.encode(sent)) == sent
}

fn pinned_edition(
  state: State,
  viewer: Viewer,
  platform: Str,
  revision: Int,
  language: Name?,
) -> EditionResponse {
  spec game = viewer.game_id()
  claim succeeds == (viewer.sees(platform) and state.has_edition(game, platform, revision))
  claim if succeeds {
    result.revision == revision and result.is_stored(state, game, platform, language)
  }

  edition = viewer.edition(state, platform, revision).in_language(language)
  EditionResponse {
    revision,
    platform: edition.platform,
    language: edition.language,
    situations: edition.situations,
    buttons: edition.buttons,
    bindings: edition.bindings,
    prompts: edition.prompts,
  }
}

// A platform that's dropped from the draft keeps its last edition, since its builds are still
// played.
fn live_edition(state: State, viewer: Viewer, platform: Str, language: Name?) -> EditionResponse {
  spec game = viewer.game_id()
  claim if succeeds {
    viewer.sees(platform) and result.is_stored(state, game, platform, language)
  }

  claim every revision: Int {
    if viewer.sees(platform) and state.has_edition(game, platform, revision) {
      succeeds and revision <= result.revision
    }
  }

  newest = state.editions.all().under((viewer.game_id(), platform)).reversed().limit(1).keys()
  (_, _, revision) = error.found(newest.first())
  pinned_edition(state, viewer, platform, revision, language)
}

fn show_edition(
  caller: SignedIn<Text>,
  request: Request,
  game: Str,
  revision: Int,
  platform: Name,
  wanted: InLanguage,
) -> EditionResponse {
  accounts = database.members()
  database.read(request, state => {
    viewer = access.fetcher_for(state, accounts, caller, game)
    pinned_edition(state, viewer, platform, revision, wanted.language)
  })
}

fn show_live_edition(
  caller: SignedIn<Text>,
  request: Request,
  game: Str,
  platform: Name,
  wanted: InLanguage,
) -> EditionResponse {
  accounts = database.members()
  database.read(request, state => {
    viewer = access.fetcher_for(state, accounts, caller, game)
    live_edition(state, viewer, platform, wanted.language)
  })
}
