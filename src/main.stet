// Publishes a ported game's control layouts together with its tutorial prompts. README.md describes
// the API, and NOTES.md lists the rules that must always hold.

import cores
import settings
import system
import server/auth
import server/config
import server/http
import server/members
import server/private_rows
import server/saved_state
import ./access
import ./accounts
import ./build_keys
import ./drafting
import ./games
import ./releasing
import ./reviewing
import ./state { admin_role, database }

// A game's rows can only be read for someone whom src/access.stet has admitted to that game.
claim never uses private_rows.read_as except [
  access.viewer_for,
  access.viewer_for_change,
  access.fetcher_for,
]

fn add_routes(edit router: http.Router<Text>) {
  accounts.add_routes(edit router)
  games.add_routes(edit router)
  drafting.add_routes(edit router)
  reviewing.add_routes(edit router)
  releasing.add_routes(edit router)
  build_keys.add_routes(edit router)
  router.health("/healthz", () => true)
}

fn sign_in(request: http.SignInRequest) -> auth.SignIn<Text> {
  members.identify_caller(request, database.members())
}

// HOSTS lists the names that the server answers to, and DATA is the folder for its data.
fn main() {
  system.private_file_modes()  // so that this machine's other users can't read what it saves
  host = settings.host("HOST") else "127.0.0.1"
  port = settings.port("PORT") else 8080

  http_config = http.Config {
    max_body: 65_536,
    staff_role: admin_role,
    // These are logged as they're sent. A key's id is left out, since it may be the key itself.
    logged_params: ["game", "member", "platform"],
  }

  // Check the settings first, since opening the data may upgrade it, and that can't be undone.
  http_config.validate(host)
  with saved_state.Store = database.open() {
    members.add_admin_from_env("ADMIN_NAME", "ADMIN_PASSWORD", database, admin_role)
    cores.each(config.core_count(port), _ => {
      http.serve(
        host,
        port,
        http_config,
        sign_in,
        http.coded_errors,
        add_routes,
        store: database.upkeep(),
      )
    })
  }
}
