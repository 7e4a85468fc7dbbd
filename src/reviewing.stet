// The routes that show what a draft would be like if it were released.
import error
import json { Json }
import server/http { Request, SignedIn }
import server/verbs { Verbs }
import ./access
import ./drafts { Problem }
import ./names { Name }
import ./prompts { Instruction }
import ./state { database }

pub fn add_routes(edit router: http.Router<Text>) {
  router.read("GET /games/:game/draft/problems", list_problems)
  router.read("GET /games/:game/draft/previews/:platform", show_preview)
}

data Report is Json { revision: Int, problems: List<Problem> }

fn list_problems(caller: SignedIn<Text>, request: Request, game: Str) -> Report {
  database.read(request, state => {
    draft = access.viewer_for(state, caller, game, :see_draft).draft(state)
    Report { revision: state.revision(game), problems: draft.problems() }
  })
}

data PreviewResponse is Json {
  revision: Int,
  language: Text,
  prompts: List<Instruction>,
  problems: List<Problem>,
}

fn show_preview(
  caller: SignedIn<Text>,
  request: Request,
  game: Str,
  platform: Name,
) -> PreviewResponse {
  database.read(request, state => {
    draft = access.viewer_for(state, caller, game, :see_draft).draft(state)
    preview =
      draft.preview(error.found(draft.platforms.first_where(known => known.name == platform)))
    PreviewResponse {
      revision: state.revision(game),
      language: draft.script.language,
      prompts: preview.prompts,
      problems: draft.script_problems() + preview.problems,
    }
  })
}
