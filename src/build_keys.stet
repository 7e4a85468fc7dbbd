// The routes for the keys with which a game's builds fetch its editions. A key belongs to the game,
// so a shipped build keeps working after the producer who made its key has left.
import format { Flat }
import json { Json }
import server/account
import server/api_keys { Key }
import server/http { Request, Response, SignedIn }
import server/members
import server/private_rows { Private }
import server/verbs { Verbs }
import ./access
import ./names { Title }
import ./state { database, KeyPlatforms }

pub fn add_routes(edit router: http.Router<Text>) {
  router.with(members.slow, group => group.write("POST /games/:game/keys", create))
  router.read("GET /games/:game/keys", list)
  router.write("DELETE /games/:game/keys/:id", revoke)
}

data NewKey is Json {
  label: Title,
  platforms: KeyPlatforms? = none,
  password: account.Password? = none,
}

data KeyResponse is Json { key: Flat<Key>, platforms: KeyPlatforms? }

// Ten minutes after logging in, a producer has to send their password to do this.
fn create(caller: SignedIn<Text>, request: Request, game: Str, new: NewKey) -> Response {
  // This is checked first too, or the library's refusals would tell an outsider about the game.
  _ = access.viewer_for(database.state(), caller, game, :manage_team)

  api_keys.create(
    request,
    caller,
    new.password,
    new.label,
    database,
    password_grace: 600s,
    (state, tx, key) => {
      _ = access.viewer_for_change(state, tx, game, :manage_team)
      if new.platforms is some(platforms) {
        state.key_platforms.insert((game, key.id), Private(game, platforms))
      }

      http.json_of(201, KeyResponse { key: Flat(key), platforms: new.platforms })
    },
    rights: :team(game),
  )
}

data KeyList is Json { keys: List<KeyResponse> }

fn list(caller: SignedIn<Text>, game: Str) -> KeyList {
  // The keys are read first, so that even the newest one's platforms are in the state.
  keys = api_keys.list(database.members(), :team(game))
  state = database.state()
  viewer = access.viewer_for(state, caller, game, :manage_team)
  KeyList {
    keys: keys.map(key => KeyResponse {
      key: Flat(key),
      platforms: viewer.key_platforms(state, key.id),
    }),
  }
}

fn revoke(caller: SignedIn<Text>, request: Request, game: Str, id: Str) -> Response {
  database.write(request, caller, (state, tx) => {
    _ = access.viewer_for_change(state, tx, game, :manage_team)
    api_keys.revoke(edit tx, :team(game), id)
    tx.log_after_commit("revoked key {id}")  // A restored backup would bring it back.
    http.empty(204)
  })
}
