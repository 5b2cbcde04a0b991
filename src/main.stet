// A crawl frontier, which hands web addresses to volunteer archivists' machines. NOTES.md lists
// what must always hold, and `State.rules` in rules.stet enforces it on every change.

import cores
import settings
import system
import server/auth
import server/config
import server/http
import server/members
import server/saved_state
import ./access { Role }
import ./accounts
import ./addresses
import ./claims
import ./shapes
import ./sites
import ./state { database }

fn add_routes(edit router: http.Router<Text>) {
  accounts.add_routes(edit router)
  sites.add_routes(edit router)
  addresses.add_routes(edit router)
  claims.add_routes(edit router)
  shapes.add_routes(edit router)
  router.health("/healthz", () => true)
}

fn sign_in(request: http.SignInRequest) -> auth.SignIn<Text> {
  members.identify_caller(request, database.members())
}

// One volunteer may run many machines, each with a session of its own, and send a key with every
// claim and report. Keys are held in memory, so they're limited by age and not by number.
const store_options: saved_state.Options = saved_state.Options {
  members: members.Options { max_sessions_per_member: 200 },
  idempotency_key_ttl: 1h,
  max_idempotency_keys_per_caller: system.no_limit,
}

fn main() {
  system.private_file_modes()  // so that this machine's other users can't read what it saves
  host = settings.host("HOST") else "127.0.0.1"
  port = settings.port("PORT") else 8080
  http_config = http.Config {
    max_body: 65_536,
    logged_params: ["id", "domain"],
    staff_role: Role.coordinator.rank,
  }

  // Check the settings first, since opening the data may upgrade it, and that can't be undone.
  http_config.validate(host)
  with saved_state.Store = database.open(store_options) {
    members.add_admin_from_env("ADMIN_NAME", "ADMIN_PASSWORD", database, role: Role.admin.rank)
    cores.each(config.core_count(port), _ => {
      http.serve(
        host,
        port,
        http_config,
        sign_in,
        http.coded_errors,
        add_routes,
        store: database.upkeep(),
      )
    })
  }
}
