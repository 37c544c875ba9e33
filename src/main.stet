// A service that finds interpreters for remote court hearings. Any number of copies can share the
// database. database.stet has the tables, and access.stet says who may reach which rows. NOTES.md
// lists the rules that must always hold.
//
// staffing.stet joins the routes to the planner. It reads the interpreters through pool.stet, which
// asks conflicts.stet whose clients are parties.
//
// The planner is pure: eligibility.stet says who may work, ways.stet which languages connect,
// seating.stet and its parts who should go where, and planner.stet puts those together, with
// partners.stet. requests.stet fits in someone who was asked for, and reports.stet says what's
// missing. time_search.stet asks the planner about other times, and times.stet ranks them.

import cores
import keys
import settings
import system
import server/config
import server/db { Db, Tx }
import server/http
import server/slots
import ./access { Role }
import ./accounts
import ./bookings
import ./courts
import ./database
import ./earlier_work
import ./hearings
import ./interpreters
import ./languages
import ./privacy

fn add_routes(edit router: http.Router<Text>) {
  accounts.add_routes(edit router)
  languages.add_routes(edit router)
  courts.add_routes(edit router)
  bookings.add_routes(edit router)

  // Any of these may staff a hearing, which is one long computation if it's very large.
  router.with(http.Options { max_body: 1 << 20, cpu: 2s }, group => {
    interpreters.add_routes(edit group)
    earlier_work.add_routes(edit group)
    hearings.add_routes(edit group)
  })

  router.health("/healthz", () => true)
}

// HOSTS lists the names that the server answers to, and DATABASE_URL names the database.
fn main() {
  system.private_file_modes()  // so that this machine's other users can't read what it saves
  host = settings.host("HOST") else "127.0.0.1"
  port = settings.port("PORT") else 8080
  admin_token = Keys.get("ADMIN_TOKEN") else fail config.invalid("ADMIN_TOKEN", "it isn't set")
  if not keys.has_min_size(admin_token, 16) {
    fail config.invalid("ADMIN_TOKEN", "it's under 16 bytes, so it could be guessed")
  }

  http_config = http.Config { max_body: 65_536, staff_role: Int(Role.admin) }

  // Check the settings first, since a migration can't be undone.
  http_config.validate(host)

  // Transactions behave as if they ran one at a time, across all copies of the server. So what a
  // handler has checked is still true when it commits.
  var opened = db.open_from_settings(db.all_serializable())

  // Restaffing all of one interpreter's hearings can take seconds, and would lose to every shorter
  // write unless those waited for it. A request has 30 s, for a try that loses and one that's
  // alone.
  opened.max_write_pause = 15s
  opened.migrate<database.Migrations>()

  // Up to four cores serve requests. They share what's created above, and the database's
  // connections. Each has its own copy of anything that's created inside `cores.each`.
  with slots.Slots = slots.SlotTable.new() {
    cores.each(config.core_count(port), _ => {
      with Db = opened {
        http.serve(
          host,
          port,
          http_config,
          request => access.sign_in(request, admin_token),
          http.json_errors,
          add_routes,
        )
      }
    })
  }
}
