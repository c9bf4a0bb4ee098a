// A service where coordinators edit repeating crew rotations. NOTES.md lists the rules that must
// always hold, and README.md says what checks each of them.

import cores
import settings
import system
import server/auth
import server/config
import server/http
import server/members
import server/saved_state
import ./accounts
import ./edit_routes
import ./exception_routes
import ./job_edit_routes
import ./job_routes
import ./privacy
import ./report_routes
import ./rotation_routes
import ./state { admin_role, coordinator_role, database }
import ./worker_routes

fn add_routes(edit router: http.Router<Text>) {
  accounts.add_routes(edit router)
  job_routes.add_routes(edit router)
  rotation_routes.add_routes(edit router)
  edit_routes.add_routes(edit router)
  job_edit_routes.add_routes(edit router)
  exception_routes.add_routes(edit router)
  report_routes.add_routes(edit router)
  worker_routes.add_routes(edit router)
  router.health("/healthz", () => true)
}

fn sign_in(request: http.SignInRequest) -> auth.SignIn<Text> {
  members.identify_caller(request, database.members())
}

fn main() {
  system.private_file_modes()  // so that this machine's other users can't read what it saves
  host = settings.host("HOST") else "127.0.0.1"
  port = settings.port("PORT") else 8080
  http_config = http.Config {
    max_body: 65_536,
    staff_role: coordinator_role,
    logged_params: ["id"],
  }

  // Check the settings first, since opening the data may upgrade it, and that can't be undone.
  http_config.validate(host)
  with saved_state.Store = database.open() {
    members.add_admin_from_env("ADMIN_NAME", "ADMIN_PASSWORD", database, role: admin_role)
    cores.each(config.core_count(port), _ => {
      http.serve(
        host,
        port,
        http_config,
        sign_in,
        http.coded_errors,
        add_routes,
        store: database.upkeep(),
      )
    })
  }
}
