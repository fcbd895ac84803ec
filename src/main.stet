// The Hillside Door Directory. NOTES.md has the rules that must always hold.

import cores
import settings
import system
import server/auth
import server/config
import server/http
import server/members
import server/saved_state
import ./accounts { Role }
import ./addresses
import ./directions
import ./duplicates
import ./maps
import ./moves
import ./removals
import ./state { database }
import ./syncs
import ./twins

fn add_routes(edit router: http.Router<Text>) {
  accounts.add_routes(edit router)
  addresses.add_routes(edit router)
  directions.add_routes(edit router)
  duplicates.add_routes(edit router)
  maps.add_routes(edit router)
  moves.add_routes(edit router)
  removals.add_routes(edit router)
  syncs.add_routes(edit router)
  twins.add_routes(edit router)
  router.health("/healthz", () => true)
}

fn sign_in(request: http.SignInRequest) -> auth.SignIn<Text> {
  members.identify_caller(request, database.members())
}

fn main() {
  system.private_file_modes()  // so that this machine's other users can't read the map
  host = settings.host("HOST") else "127.0.0.1"
  port = settings.port("PORT") else 8080
  http_config = http.Config {
    max_body: 65_536,
    logged_params: ["id"],
    staff_role: Role.supervisor.rank,
  }

  // Check the settings first, since opening the data may upgrade it, and that can't be undone.
  http_config.validate(host)
  with saved_state.Store = database.open() {
    accounts.add_supervisor_from_settings()
    cores.each(config.core_count(port), _ => {
      http.serve(
        host,
        port,
        http_config,
        sign_in,
        http.coded_errors,
        add_routes,
        store: database.upkeep(),
      )
    })
  }
}
