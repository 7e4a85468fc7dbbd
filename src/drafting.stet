// The routes with which designers and writers work on a game's draft.
import error
import json { Json }
import server/http { Request, Response, SignedIn }
import server/private_rows { Private }
import server/verbs { Verbs }
import ./access
import ./layouts { Bindings, Buttons, Layout }
import ./names { Name }
import ./prompts { english, NewWording, Prompts, Script, undetermined }
import ./situations { Situations }
import ./state { database, State, Versions }
import ./translations { NamesByPlatform, TranslatedPrompts, Translation }

const max_platforms = 8
const max_translations = 12

pub fn add_routes(edit router: http.Router<Text>) {
  router.read("GET /games/:game/draft", show)
  router.write("DELETE /games/:game/draft/layouts/:platform", remove_layout)
  router.write("DELETE /games/:game/draft/translations/:language", remove_translation)

  // There's room for the largest script, even if its JSON escapes every character.
  router.with(http.Options { max_body: 12 << 20 }, group => {
    // allow(mass-assignment): a designer is meant to set every field of a situation.
    group.write("PUT /games/:game/draft/situations", save_situations)
    group.write("PUT /games/:game/draft/layouts/:platform", save_layout)
    group.write("PUT /games/:game/draft/script", save_script)
  })

  // A translation has each prompt's text twice.
  router.with(http.Options { max_body: 16 << 20 }, group => {
    group.write("PUT /games/:game/draft/translations/:language", save_translation)
  })
}

data DraftResponse is Json {
  revision: Int,
  versions: Versions,
  situations: Situations,
  layouts: Map<Text, Layout>,
  script: Script,
  translations: Map<Text, Translation>,
}

fn show(caller: SignedIn<Text>, request: Request, game: Str) -> Response {
  shown = database.read(request, state => {
    draft = access.viewer_for(state, caller, game, :see_draft).draft(state)
    DraftResponse {
      revision: state.revision(game),
      versions: state.versions(game),
      situations: draft.situations,
      layouts: Map.of(draft.platforms, platform => (platform.name, platform.layout)),
      script: draft.script,
      translations: Map.of(draft.translations, language => (language.name, language.translation)),
    }
  })

  // The largest draft's JSON can take longer to write than a request may keep its core.
  request.compute(() => http.json_of(200, shown))
}

data NewSituations is Json { based_on: Int, situations: Situations }

fn save_situations(
  caller: SignedIn<Text>,
  request: Request,
  game: Str,
  new: NewSituations,
) -> Response {
  claim before State.revise(_, _, _, based_on) { based_on == new.based_on }

  database.write(request, caller, (state, tx) => {
    _ = access.viewer_for_change(state, tx, game, :design)
    revision = state.revise(game, :situations, new.based_on)
    state.situations.put(game, Private(game, new.situations))
    http.json_of(200, Saved { revision })
  })
}

data NewLayout is Json { based_on: Int, buttons: Buttons, bindings: Bindings }

fn save_layout(
  caller: SignedIn<Text>,
  request: Request,
  game: Str,
  platform: Name,
  new: NewLayout,
) -> Response {
  claim before State.revise(_, _, _, based_on) { based_on == new.based_on }

  database.write(request, caller, (state, tx) => {
    _ = access.viewer_for_change(state, tx, game, :design)
    revision = state.revise(game, :layout(platform), new.based_on)
    state.layouts.put((game, platform), Private(game, Layout {
      buttons: new.buttons,
      bindings: new.bindings,
    }))

    if state.layouts.count_under(game) > max_platforms {
      fail error.conflict("a game has at most 8 platforms", code: "too_many_platforms")
    }

    http.json_of(200, Saved { revision })
  })
}

data Removal is http.Query { based_on: Int }

fn remove_layout(
  caller: SignedIn<Text>,
  request: Request,
  game: Str,
  platform: Name,
  removal: Removal,
) -> Response {
  claim before State.revise(_, _, _, based_on) { based_on == removal.based_on }

  database.write(request, caller, (state, tx) => {
    _ = access.viewer_for_change(state, tx, game, :design)
    if not state.layouts.has((game, platform)) { fail error.not_found() }
    revision = state.revise(game, :layout(platform), removal.based_on)
    state.layouts.remove((game, platform))
    http.json_of(200, Saved { revision })
  })
}

data NewScript is Json {
  based_on: Int,
  language: Name = undetermined,
  wording: NewWording = english(),
  prompts: Prompts,
}

fn save_script(caller: SignedIn<Text>, request: Request, game: Str, new: NewScript) -> Response {
  claim before State.revise(_, _, _, based_on) { based_on == new.based_on }

  database.write(request, caller, (state, tx) => {
    _ = access.viewer_for_change(state, tx, game, :write_prompts)
    revision = state.revise(game, :script, new.based_on)
    script = Script { language: new.language, wording: new.wording, prompts: new.prompts }
    state.scripts.put(game, Private(game, script))
    http.json_of(200, Saved { revision })
  })
}

data NewTranslation is Json {
  based_on: Int,
  wording: NewWording,
  prompts: TranslatedPrompts,
  button_names: NamesByPlatform = Map(),
}

fn save_translation(
  caller: SignedIn<Text>,
  request: Request,
  game: Str,
  language: Name,
  new: NewTranslation,
) -> Response {
  claim before State.revise(_, _, _, based_on) { based_on == new.based_on }

  database.write(request, caller, (state, tx) => {
    _ = access.viewer_for_change(state, tx, game, :write_prompts)
    revision = state.revise(game, :translation(language), new.based_on)
    state.translations.put((game, language), Private(game, Translation {
      wording: new.wording,
      prompts: new.prompts,
      button_names: new.button_names,
    }))

    if state.translations.count_under(game) > max_translations {
      fail error.conflict("a game has at most 12 translations", code: "too_many_translations")
    }

    http.json_of(200, Saved { revision })
  })
}

fn remove_translation(
  caller: SignedIn<Text>,
  request: Request,
  game: Str,
  language: Name,
  removal: Removal,
) -> Response {
  claim before State.revise(_, _, _, based_on) { based_on == removal.based_on }

  database.write(request, caller, (state, tx) => {
    _ = access.viewer_for_change(state, tx, game, :write_prompts)
    if not state.translations.has((game, language)) { fail error.not_found() }
    revision = state.revise(game, :translation(language), removal.based_on)
    state.translations.remove((game, language))
    http.json_of(200, Saved { revision })
  })
}

data Saved is Json { revision: Int }
