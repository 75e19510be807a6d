// Scout the Field, a season-long game for crop drone trainees. NOTES.md lists the rules that must
// always hold, and README.md says what checks each.

import cores
import settings
import system
import server/auth
import server/config
import server/http
import server/members
import server/private_rows
import server/saved_state
import ./access
import ./accounts
import ./farms
import ./flights
import ./results
import ./state { database }
import ./trainees
import ./treatments

// These are the only ways to learn what's in a field.
claim never uses private_rows.read_as except [access.outbreaks, access.readings]

fn add_routes(edit router: http.Router<Text>) {
  accounts.add_routes(edit router)
  farms.add_routes(edit router)
  trainees.add_routes(edit router)
  flights.add_routes(edit router)
  treatments.add_routes(edit router)
  results.add_routes(edit router)
  router.health("/healthz", () => true)
}

fn sign_in(request: http.SignInRequest) -> auth.SignIn<Text> {
  members.identify_caller(request, database.members())
}

// README.md lists the settings. HOST and PORT are read here, and the library reads HOSTS and DATA.
fn main() {
  system.private_file_modes()  // so that this machine's other users can't read what it saves
  host = settings.host("HOST") else "127.0.0.1"
  port = settings.port("PORT") else 8080

  http_config = http.Config { max_body: 65_536, logged_params: ["farm"] }

  // Check the settings first, since opening the data may upgrade it, and that can't be undone.
  http_config.validate(host)
  with saved_state.Store = database.open() {
    cores.each(config.core_count(port), _ => {
      http.serve(
        host,
        port,
        http_config,
        sign_in,
        http.coded_errors,
        add_routes,
        store: database.upkeep(),
      )
    })
  }
}
