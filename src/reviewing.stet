// The routes that show what a draft would be like if it were released.
import error
import json { Json }
import server/http { Request, SignedIn }
import server/verbs { Verbs }
import ./access
import ./checks { all_problems }
import ./names { Name }
import ./previews { preview_of }
import ./problems { Problem }
import ./prompts { Instruction }
import ./state { database }

pub fn add_routes(edit router: http.Router<Text>) {
  router.read("GET /games/:game/draft/problems", list_problems)
  router.read("GET /games/:game/draft/previews/:platform", show_preview)
}

data Report is Json { revision: Int, problems: List<Problem> }

fn list_problems(caller: SignedIn<Text>, request: Request, game: Str) -> Report {
  database.read(request, state => {
    draft = access.viewer_for(state, caller, game, :see_draft).draft(state)
    Report { revision: state.revision(game), problems: all_problems(draft) }
  })
}

data PreviewResponse is Json {
  revision: Int,
  language: Text,
  prompts: List<Instruction>,
  problems: List<Problem>,
}

// An empty `language` is a badly spelled one.
pub data InLanguage { language: Name? }
pub InLanguage is http.Query { null_is_none = false }

fn show_preview(
  caller: SignedIn<Text>,
  request: Request,
  game: Str,
  platform: Name,
  wanted: InLanguage,
) -> PreviewResponse {
  database.read(request, state => {
    draft = access.viewer_for(state, caller, game, :see_draft).draft(state)
    shown = error.found(draft.platforms.first_where(known => known.name == platform))
    language = wanted.language else draft.script.language
    preview = error.found(preview_of(draft, shown, language))
    PreviewResponse {
      revision: state.revision(game),
      language,
      prompts: preview.prompts,
      problems: preview.problems,
    }
  })
}
