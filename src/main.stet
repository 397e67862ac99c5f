// Design rainfall for culverts: an HTTP service on Postgres. Any number of copies can share the
// database. NOTES.md has the rules that must always hold, and README.md says what checks each.

import backoff
import cores
import keys
import settings
import system
import server/config
import server/db { Db, Tx }
import server/http
import ./access { Bearer, Role }
import ./accounts
import ./culverts
import ./database
import ./findings
import ./gauges
import ./rainfall
import ./rating_routes
import ./readings
import ./reports
import ./roads
import ./summaries
import ./locks

// No route can change the readings without the summaries, or the summaries without the readings.
claim never uses access.Technician.days except [readings.save_days]
claim never uses access.Technician.years except [readings.save_days]

// Nor can one approve a report without the check in `review`.
claim never uses access.Reviewer.reports except [reports.review]
claim never uses access.Designer.reports except [reports.add_report]

// A route gets each of these tables only from the function that takes its locks. So none can add a
// gauge without the lock that keeps two from taking one name. `hold_gauge` and `hold_road` need a
// table to lock a row, and don't pass it on.
claim never uses access.Technician.gauges except [locks.for_new_gauge, locks.hold_gauge]
claim never uses access.Designer.roads except [locks.for_new_road, locks.hold_road]
claim never uses access.Designer.culverts except [locks.for_culvert_change]
claim never uses access.Admin.accounts except [locks.for_account_change]

// A load saves whole days that it read earlier, so it has to hold their gauge's lock in the same
// transaction, or it could overwrite another load's readings.
claim before readings.save_days(_, _, gauge, _) inside db.bulk_transaction {
  any locks.hold_gauge(_, _, _) returned locked { locked == gauge }
}

fn add_routes(edit router: http.Router<Bearer>) {
  accounts.add_routes(edit router)
  gauges.add_routes(edit router)
  readings.add_routes(edit router)
  rainfall.add_routes(edit router)
  roads.add_routes(edit router)
  culverts.add_routes(edit router)
  findings.add_routes(edit router)
  rating_routes.add_routes(edit router)
  reports.add_routes(edit router)
  router.health("/healthz", () => true)
}

// HOSTS lists the names that the server answers to, and DATABASE_URL names the database.
fn main() {
  system.private_file_modes()  // so that this machine's other users can't read what it saves
  host = settings.host("HOST") else "127.0.0.1"
  port = settings.port("PORT") else 8080
  admin_token = Keys.get("ADMIN_TOKEN") else fail config.invalid("ADMIN_TOKEN", "it isn't set")
  if not keys.has_min_size(admin_token, 16) {
    fail config.invalid("ADMIN_TOKEN", "it's under 16 bytes, so it could be guessed")
  }

  http_config = http.Config { max_body: 65_536, staff_role: Int(Role.admin) }

  // Check the settings first, since a migration can't be undone.
  http_config.validate(host)

  // Writes wait their turn (locks.stet). If they were serializable, a long one would lose to short
  // ones every time, and wouldn't see what was saved while it waited.
  var opened = db.open_from_settings(db.all_read_committed())

  // A transaction is idle while its core works out a long list, so allow more than the usual 3 s.
  opened.idle_transaction_timeout = 10s
  opened.migrate<database.Migrations>()

  // This can take minutes, so it waits out a database that's away for up to about one.
  with Db = opened {
    backoff.retry_any_failure(() => summaries.refresh_outdated(), max_attempts: 15)
  }

  // Up to four cores serve requests. They share what's created above, and the database's
  // connections. Each has its own copy of anything that's created inside this call.
  cores.each(config.core_count(port), _ => {
    with Db = opened {
      http.serve(
        host,
        port,
        http_config,
        request => access.sign_in(request, admin_token),
        http.json_errors,
        add_routes,
      )
    }
  })
}
