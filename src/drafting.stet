// The routes with which designers and writers work on a game's draft.
import error
import json { Json }
import server/http { Request, Response, SignedIn }
import server/private_rows { Private }
import server/verbs { Verbs }
import ./access
import ./layouts { Bindings, Buttons, Layout }
import ./names { Name }
import ./prompts { english, Prompts, Script, Wording }
import ./situations { Situations }
import ./state { database, State }

const max_platforms = 8

pub fn add_routes(edit router: http.Router<Text>) {
  router.read("GET /games/:game/draft", show)
  router.write("DELETE /games/:game/draft/layouts/:platform", remove_layout)

  // There's room for the largest script, even if its JSON escapes every character.
  router.with(http.Options { max_body: 12 << 20 }, group => {
    // allow(mass-assignment): a designer is meant to set every field of a situation.
    group.write("PUT /games/:game/draft/situations", save_situations)
    group.write("PUT /games/:game/draft/layouts/:platform", save_layout)
    group.write("PUT /games/:game/draft/script", save_script)
  })
}

data DraftResponse is Json {
  revision: Int,
  situations: Situations,
  layouts: Map<Text, Layout>,
  script: Script,
}

fn show(caller: SignedIn<Text>, request: Request, game: Str) -> DraftResponse {
  database.read(request, state => {
    draft = access.viewer_for(state, caller, game, :see_draft).draft(state)
    DraftResponse {
      revision: state.revision(game),
      situations: draft.situations,
      layouts: Map.of(draft.platforms, platform => (platform.name, platform.layout)),
      script: draft.script,
    }
  })
}

data NewSituations is Json { based_on: Int, situations: Situations }

fn save_situations(
  caller: SignedIn<Text>,
  request: Request,
  game: Str,
  new: NewSituations,
) -> Response {
  database.write(request, caller, (state, tx) => {
    _ = access.writer_for(state, tx, game, :design)
    revision = revise(edit state, game, "situations", new.based_on)
    state.situations.put(game, Private(game, new.situations))
    http.json_of(200, Saved { revision })
  })
}

data NewLayout is Json { based_on: Int, buttons: Buttons, bindings: Bindings }

fn save_layout(
  caller: SignedIn<Text>,
  request: Request,
  game: Str,
  platform: Name,
  new: NewLayout,
) -> Response {
  database.write(request, caller, (state, tx) => {
    _ = access.writer_for(state, tx, game, :design)
    revision = revise(edit state, game, "layouts/{platform}", new.based_on)
    state.layouts.put((game, platform), Private(game, Layout {
      buttons: new.buttons,
      bindings: new.bindings,
    }))

    if state.layouts.count_under(game) > max_platforms {
      fail error.conflict("a game has at most 8 platforms", code: "too_many_platforms")
    }

    http.json_of(200, Saved { revision })
  })
}

data Removal is http.Query { based_on: Int }

fn remove_layout(
  caller: SignedIn<Text>,
  request: Request,
  game: Str,
  platform: Name,
  removal: Removal,
) -> Response {
  database.write(request, caller, (state, tx) => {
    _ = access.writer_for(state, tx, game, :design)
    if not state.layouts.has((game, platform)) { fail error.not_found() }
    revision = revise(edit state, game, "layouts/{platform}", removal.based_on)
    state.layouts.remove((game, platform))
    http.json_of(200, Saved { revision })
  })
}

data NewScript is Json { based_on: Int, wording: Wording = english(), prompts: Prompts }

fn save_script(caller: SignedIn<Text>, request: Request, game: Str, new: NewScript) -> Response {
  database.write(request, caller, (state, tx) => {
    _ = access.writer_for(state, tx, game, :write_prompts)
    revision = revise(edit state, game, "script", new.based_on)
    state.scripts.put(game, Private(game, Script { wording: new.wording, prompts: new.prompts }))
    http.json_of(200, Saved { revision })
  })
}

data Saved is Json { revision: Int }

// Begins an edit of one part, by someone who last read the draft at revision `based_on`, and
// returns the new revision. Edits of other parts since then don't matter, so a writer never holds
// up a designer.
fn revise(edit state: State, game: Str, part: Str, based_on: Int) -> Int {
  current = state.revision(game)
  error.check(0 <= based_on <= current, "based_on isn't a revision of this draft")
  if state.last_edits.get((game, part)) is some(edited) and edited > based_on {
    fail error.conflict("this part has changed since you read it", code: "edited_since")
  }

  state.revisions.put(game, current + 1)
  state.last_edits.put((game, part), current + 1)
  current + 1
}
