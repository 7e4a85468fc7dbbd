// The routes for games and their teams.
import error
import json { Json }
import server/http { Created, Reply, Request, Response, SignedIn, Staff }
import server/private_rows { Private }
import server/verbs { Verbs }
import ./access
import ./names { email_refusal, is_email_address, Title }
import ./state { database, Game, Role }

pub fn add_routes(edit router: http.Router<Text>) {
  router.write("POST /games", create)
  router.read("GET /games", list)
  router.read("GET /games/:game/team", list_team)
  router.write("POST /games/:game/team", add_to_team)
  router.write("DELETE /games/:game/team/:member", remove_from_team)
}

data NewGame is Json { title: Title }
data GameResponse is Json { id: Text, title: Text }

fn create(caller: Staff<Text>, request: Request, new: NewGame) -> Response {
  database.write(request, caller, (state, tx) => {
    id = tx.new_id()
    state.games.insert(id, Private(id, Game { title: new.title }))
    Created(GameResponse { id, title: new.title }).respond()
  })
}

data Games is Json { games: List<GameResponse> }

fn list(caller: SignedIn<Text>, request: Request) -> Games {
  database.read(request, state => {
    games = access.games_of(state, caller).map(id => {
      viewer = access.viewer_for(state, caller, id, :fetch_editions)
      GameResponse { id, title: viewer.game(state).title }
    })

    Games { games }
  })
}

data Seat is Json { id: Text, name: Text, role: Role }
data Team is Json { team: List<Seat> }

fn list_team(caller: SignedIn<Text>, request: Request, game: Str) -> Team {
  seats = database.read(request, state => {
    viewer = access.viewer_for(state, caller, game, :manage_team)
    state.seats.all().under(viewer.game_id()).to_list()
  })

  // A deleted account keeps its seats until a background task removes them.
  accounts = database.members()
  Team {
    team: seats.filter_map((((_, id), role)) => Seat {
      id,
      name: (try accounts.get(id)).name,
      role,
    }),
  }
}

data NewSeat is Json { name: Text, role: Role }

// Adds someone to the team, or changes their role.
fn add_to_team(caller: SignedIn<Text>, request: Request, game: Str, new: NewSeat) -> Response {
  database.write(request, caller, (state, tx) => {
    _ = access.viewer_for_change(state, tx, game, :manage_team)

    // An address is looked up too, since the admin's name may be one.
    reason = if is_email_address(new.name) { email_refusal } else { "isn't anyone's account" }
    member = error.check_field("name", tx.members.by_name(new.name), reason)

    if state.seats.has((game, member.id)) { tx.withhold_stored_responses(member.id) }
    state.seats.put((game, member.id), new.role)
    http.json_of(200, Seat { id: member.id, name: member.name, role: new.role })
  })
}

fn remove_from_team(caller: SignedIn<Text>, request: Request, game: Str, member: Str) -> Response {
  database.write(request, caller, (state, tx) => {
    _ = access.viewer_for_change(state, tx, game, :manage_team)
    if not state.seats.has((game, member)) { fail error.not_found() }
    state.seats.remove((game, member))
    tx.withhold_stored_responses(member)
    http.empty(204)
  })
}
