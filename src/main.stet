// A service for linked records with undo. NOTES.md lists the rules that must always hold, and
// README.md says how each one is checked. The routes are in api/, and the data is in state.stet.

import cores
import semaphore
import settings
import system
import server/auth
import server/config
import server/http
import server/members
import server/saved_state
import ./api/accounts
import ./api/definitions
import ./api/deleting
import ./api/records
import ./api/stray_input
import ./api/trash
import ./api/turns
import ./limits
import ./problems
import ./state { admin_role, database }

fn add_routes(edit router: http.Router<Text>) {
  accounts.add_routes(edit router)
  router.with(limits.for_data_routes, group => {
    definitions.add_routes(edit group)
    records.add_routes(edit group)
    deleting.add_routes(edit group)
    trash.add_routes(edit group)
  })

  router.health("/healthz", () => true)
}

fn sign_in(request: http.SignInRequest) -> auth.SignIn<Text> {
  members.identify_caller(request, database.members())
}

pub fn main() {
  system.private_file_modes()  // so that this machine's other users can't read what it saves
  host = settings.host("HOST") else "127.0.0.1"
  port = settings.port("PORT") else 8080
  http_config = http.Config {
    max_body: limits.max_body,
    staff_role: admin_role,
    logged_params: ["id", "name", "field"],
  }

  // Check the settings first, since opening the data may upgrade it, and that can't be undone.
  http_config.validate(host)
  with saved_state.Store =
        database.open(saved_state.Options { max_change_bytes: limits.max_change_bytes }),
      turns.Door = semaphore.Semaphore.new(1) {
    members.add_admin_from_env_with(
      "ADMIN_NAME",
      "ADMIN_PASSWORD",
      database,
      admin_role,
      (draft, admin) => { draft.state.number_admin(admin.id) },
    )
    cores.each(config.core_count(port), _ => {
      http.serve(
        host,
        port,
        http_config,
        sign_in,
        problems.error_response,
        add_routes,
        store: database.upkeep(),
        order: stray_input.Strict {},
      )
    })
  }
}
