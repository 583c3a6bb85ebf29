// A store for teams' files, which keeps each distinct chunk of them once. NOTES.md lists what must
// always hold, and README.md says what checks it.

import cores
import error
import settings
import system
import server/auth
import server/config
import server/http
import server/members
import server/saved_state
import server/saved_state_disk
import ./accounts
import ./deletions
import ./downloads
import ./intake
import ./listing
import ./offers
import ./pins
import ./privacy
import ./retention
import ./space
import ./state { admin_role, database }
import ./teams
import ./upgrades
import ./uploads

fn add_routes(edit router: http.Router<Text>) {
  accounts.add_routes(edit router)
  teams.add_routes(edit router)
  uploads.add_routes(edit router)
  offers.add_routes(edit router)
  downloads.add_routes(edit router)
  listing.add_routes(edit router)
  deletions.add_routes(edit router)
  pins.add_routes(edit router)
  retention.add_routes(edit router)
  space.add_routes(edit router)
  router.health("/healthz", () => true)

  intake.add_background_tasks(edit router)
  upgrades.add_background_task(edit router)
}

fn sign_in(request: http.SignInRequest) -> auth.SignIn<Text> {
  members.identify_caller(request, database.members())
}

fn errors(request: http.Request, failure: error.Error) -> http.Response {
  // The library sends a 413 straight here, past the route and any `with_errors` around it.
  if failure.status == 413 and "{request.method} {request.route()}" == offers.route {
    return http.coded_errors(request, offers.body_too_large())
  }

  http.coded_errors(request, failure)
}

fn main() {
  system.private_file_modes()  // so that this machine's other users can't read what it saves
  host = settings.host("HOST") else "127.0.0.1"
  port = settings.port("PORT") else 8080
  http_config = http.Config {
    max_body: 65_536,
    calls_per_tenant: 256,  // so that one member's waiting transfers can't take every connection
    staff_role: admin_role,
    logged_params: ["team", "id"],
  }

  // Check the settings first, since opening the data may upgrade it, and that can't be undone.
  http_config.validate(host)
  with saved_state.Store = saved_state_disk.open(database) {
    members.add_admin_from_env("ADMIN_NAME", "ADMIN_PASSWORD", database, admin_role)

    // If either of these can't be done yet, a background task keeps trying.
    _ = retention.try_to_place_files()
    _ = database.upkeep().run(() => upgrades.try_to_trim_records())
    cores.each(config.core_count(port), _ => {
      http.serve(host, port, http_config, sign_in, errors, add_routes, store: database.upkeep())
    })
  }
}
