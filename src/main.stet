// Sets each shop's daily tortilla delivery, and settles each driver's day. Any number of copies can
// share the database. NOTES.md lists the rules that must always hold, and README.md says what
// checks each of them.

import cores
import keys
import settings
import system
import server/config
import server/db { Db }
import server/http
import ./access { Role }
import ./accounts
import ./calendar
import ./database
import ./evenings
import ./forecast_route
import ./losses
import ./marks
import ./plans
import ./shops
import ./terms
import ./trips
import ./visits

fn add_routes(edit router: http.Router<Text>) {
  accounts.add_routes(edit router)
  terms.add_routes(edit router)
  shops.add_routes(edit router)
  marks.add_routes(edit router)
  plans.add_routes(edit router)
  trips.add_routes(edit router)
  visits.add_routes(edit router)
  forecast_route.add_routes(edit router)
  losses.add_routes(edit router)
  evenings.add_routes(edit router)
  router.health("/healthz", () => true)
}

// HOSTS lists the names that the server answers to, and DATABASE_URL names the database.
fn main() {
  system.private_file_modes()  // so that this machine's other users can't read what it saves
  host = settings.host("HOST") else "127.0.0.1"
  port = settings.port("PORT") else 8080
  admin_token = Keys.get("ADMIN_TOKEN") else fail config.invalid("ADMIN_TOKEN", "it isn't set")
  if not keys.has_min_size(admin_token, 16) {
    fail config.invalid("ADMIN_TOKEN", "it's under 16 bytes, so it could be guessed")
  }

  factory_zone = calendar.zone_from_settings()
  http_config = http.Config { max_body: 65_536, staff_role: Int(Role.lead) }

  // Check the settings first, since a migration can't be undone.
  http_config.validate(host)

  // Transactions behave as if they ran one at a time, across all copies of the server. So what a
  // handler has checked is still true when it commits.
  var opened = db.open_from_settings(db.all_serializable())

  // A plan that keeps conflicting with the drivers' writes is run alone, but only if it takes less
  // than this. The largest can take longer than the default of 2 s.
  opened.max_write_pause = 10s
  opened.migrate<database.Migrations>()

  // Up to four cores serve requests. They share what's created above, and the database's
  // connections.
  cores.each(config.core_count(port), _ => {
    with Db = opened, settings.Given = settings.give(factory_zone) {
      http.serve(
        host,
        port,
        http_config,
        request => access.sign_in(request, admin_token),
        http.json_errors,
        add_routes,
      )
    }
  })
}
