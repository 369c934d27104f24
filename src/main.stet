// A service that estimates mainframe software charges from rolling peaks, and tries out caps and
// moved jobs. NOTES.md lists the rules that must always hold, and README.md says what checks each.

import cores
import settings
import system
import server/auth
import server/config
import server/http
import server/members
import server/saved_state
import ./access { Role }
import ./accounts
import ./estimates
import ./jobs
import ./partitions
import ./products
import ./readings
import ./state { database }
import ./trials

fn add_routes(edit router: http.Router<Text>) {
  accounts.add_routes(edit router)
  partitions.add_routes(edit router)
  products.add_routes(edit router)
  readings.add_routes(edit router)
  jobs.add_routes(edit router)
  estimates.add_routes(edit router)
  trials.add_routes(edit router)
  router.health("/healthz", () => true)
}

fn sign_in(request: http.SignInRequest) -> auth.SignIn<Text> {
  members.identify_caller(request, database.members())
}

// HOSTS lists the names that the server answers to, and DATA is the folder for its data.
// ADMIN_NAME and ADMIN_PASSWORD add an administrator, the first time that the name is given.
pub fn main() {
  system.private_file_modes()  // so that this machine's other users can't read what it saves
  host = settings.host("HOST") else "127.0.0.1"
  port = settings.port("PORT") else 8080

  http_config = http.Config {
    max_body: 65_536,
    staff_role: Role.administrator.number,
    logged_params: ["id", "partition", "product", "date", "month", "job", "trial"],
  }

  // Check the settings first, since opening the data may upgrade it, and that can't be undone.
  http_config.validate(host)
  with saved_state.Store = database.open() {
    number = access.number_for_new_administrator(database.members().list().items)
    members.add_admin_from_env("ADMIN_NAME", "ADMIN_PASSWORD", database, number)
    cores.each(config.core_count(port), _ => {
      http.serve(
        host,
        port,
        http_config,
        sign_in,
        http.coded_errors,
        add_routes,
        store: database.upkeep(),
      )
    })
  }
}
