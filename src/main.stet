// Starts the server. NOTES.md lists the rules that must always hold.

import cores
import settings
import system
import server/auth
import server/config
import server/http
import server/members
import server/saved_state
import ./access { Role }
import ./agents
import ./approvals
import ./elevations
import ./endings
import ./handovers
import ./hosts
import ./openings
import ./people
import ./privacy
import ./repairs
import ./runbooks
import ./runs
import ./state { database }

fn add_routes(edit router: http.Router<Text>) {
  people.add_routes(edit router)
  hosts.add_routes(edit router)
  runbooks.add_routes(edit router)
  elevations.add_routes(edit router)
  openings.add_routes(edit router)
  endings.add_routes(edit router)
  approvals.add_routes(edit router)
  handovers.add_routes(edit router)
  repairs.add_routes(edit router)
  runs.add_routes(edit router)
  agents.add_routes(edit router)
  router.health("/healthz", () => true)
}

fn sign_in(request: http.SignInRequest) -> auth.SignIn<Text> {
  members.identify_caller(request, database.members())
}

fn main() {
  system.private_file_modes()
  host = settings.host("HOST") else "127.0.0.1"
  port = settings.port("PORT") else 8080
  http_config = http.Config {
    max_body: 262_144,
    staff_role: Role.senior.rank,
    logged_params: ["id", "host"],
  }

  // Check the settings first, since opening the data may upgrade it, and that can't be undone.
  http_config.validate(host)
  with saved_state.Store = database.open() {
    members.add_admin_from_env("OWNER_NAME", "OWNER_PASSWORD", database, role: Role.owner.rank)
    cores.each(config.core_count(port), _ => {
      http.serve(
        host,
        port,
        http_config,
        sign_in,
        http.coded_errors,
        add_routes,
        store: database.upkeep(),
      )
    })
  }
}
