// A service that charges exoplanet programs for telescope time. NOTES.md has the rules that must
// always hold.

import cores
import settings
import system
import server/account
import server/auth
import server/config
import server/http
import server/members
import server/saved_state
import ./access
import ./accounts
import ./booking_routes
import ./night_routes
import ./privacy
import ./program_routes
import ./promises
import ./state { database }

// Nobody joins, by any route, under a name with a character outside ASCII.
claim before members.sign_up_and_log_in(_, login, _, _) {
  every byte in login.name.bytes { byte < 128 }
}

claim never uses account.sign_up_with_rules except [members.sign_up_and_log_in]

fn add_routes(edit router: http.Router<Text>) {
  accounts.add_routes(edit router)
  program_routes.add_routes(edit router)
  booking_routes.add_routes(edit router)
  night_routes.add_routes(edit router)
  router.health("/healthz", () => true)
}

fn sign_in(request: http.SignInRequest) -> auth.SignIn<Text> {
  members.identify_caller(request, database.members())
}

fn main() {
  system.private_file_modes()  // so that this machine's other users can't read what it saves
  host = settings.host("HOST") else "127.0.0.1"
  port = settings.port("PORT") else 8080
  http_config = http.Config {
    max_body: 65_536,
    staff_role: access.operator_role,
    logged_params: ["code", "date", "id"],
  }

  // Check the settings first, since opening the data may upgrade it, and that can't be undone.
  http_config.validate(host)
  with saved_state.Store = database.open() {
    members.add_admin_from_env("ADMIN_NAME", "ADMIN_PASSWORD", database, role: access.admin_role)
    cores.each(config.core_count(port), _ => {
      http.serve(
        host,
        port,
        http_config,
        sign_in,
        http.coded_errors,
        add_routes,
        store: database.upkeep(),
      )
    })
  }
}
