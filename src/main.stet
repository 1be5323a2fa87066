// A recovery shop's register of where customers' copies are kept. Any number of servers can share
// the database. database.stet has the tables, and access.stet says who may do what.

import cores
import keys
import settings
import system
import server/config
import server/db { Db, Tx }
import server/http
import ./access { Login, Role }
import ./accounts
import ./confirmations
import ./copies
import ./database
import ./disks
import ./erasure
import ./jobs
import ./retirement
import ./shortfalls
import ./statements
import ./wipes

fn add_routes(edit router: http.Router<Login>) {
  accounts.add_routes(edit router)
  disks.add_routes(edit router)
  retirement.add_routes(edit router)
  jobs.add_routes(edit router)
  erasure.add_routes(edit router)
  copies.add_routes(edit router)
  wipes.add_routes(edit router)
  confirmations.add_routes(edit router)
  shortfalls.add_routes(edit router)
  statements.add_routes(edit router)
  router.health("/healthz", () => true)
}

// HOSTS lists the names that the server answers to, and DATABASE_URL names the database.
fn main() {
  system.private_file_modes()  // so that this machine's other users can't read what it saves
  host = settings.host("HOST") else "127.0.0.1"
  port = settings.port("PORT") else 8080
  admin_token = Keys.get("ADMIN_TOKEN") else fail config.invalid("ADMIN_TOKEN", "it isn't set")
  if not keys.has_min_size(admin_token, 16) {
    fail config.invalid("ADMIN_TOKEN", "it's under 16 bytes, so it could be guessed")
  }

  http_config = http.Config { staff_role: Int(Role.technician) }

  // Check the settings first, since a migration can't be undone.
  http_config.validate(host)

  // Changes take turns (turns.stet), and each has to see what was saved while it waited.
  var opened = db.open_from_settings(db.all_read_committed())
  opened.migrate<database.Migrations>()

  // Up to four cores serve requests. They share what's created above, and the database's
  // connections.
  cores.each(config.core_count(port), _ => {
    with Db = opened {
      http.serve(
        host,
        port,
        http_config,
        request => access.sign_in(request, admin_token),
        http.json_errors,
        add_routes,
      )
    }
  })
}
