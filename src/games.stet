// The routes for games.
import json { Json }
import server/http { Created, Reply, Request, Response, Staff }
import server/private_rows { Private }
import server/verbs { Verbs }
import ./names { Title }
import ./state { database, Game }

pub fn add_routes(edit router: http.Router<Text>) { router.write("POST /games", create) }

data NewGame is Json { title: Title }
data GameResponse is Json { id: Text, title: Text }

fn create(caller: Staff<Text>, request: Request, new: NewGame) -> Response {
  database.write(request, caller, (state, tx) => {
    id = tx.new_id()
    state.games.insert(id, Private(id, Game { title: new.title }))
    Created(GameResponse { id, title: new.title }).respond()
  })
}
