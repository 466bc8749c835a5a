// A service that accrues the cost of purchases at each month's end. Any number of copies can share
// the database. database/ has the tables and their rules, and access.stet says who may do what.
// NOTES.md lists the rules that must always hold.

import cores
import keys
import settings
import system
import server/config
import server/db { Db, Tx }
import server/http
import ./access { Role }
import ./accounts
import ./books
import ./closed_months
import ./closing
import ./confirmations
import ./database
import ./draft
import ./draft_journal
import ./invoices
import ./journal
import ./ledger
import ./lines
import ./orders
import ./owner_estimates
import ./stale

fn add_routes(edit router: http.Router<Text>) {
  accounts.add_routes(edit router)
  books.add_routes(edit router)
  ledger.add_routes(edit router)
  orders.add_routes(edit router)
  lines.add_routes(edit router)
  confirmations.add_routes(edit router)
  invoices.add_routes(edit router)
  closing.add_routes(edit router)
  closed_months.add_routes(edit router)
  draft.add_routes(edit router)
  journal.add_routes(edit router)
  draft_journal.add_routes(edit router)
  stale.add_routes(edit router)
  owner_estimates.add_routes(edit router)
  router.health("/healthz", () => true)
}

fn open_database() -> db.Database {
  url = settings.postgres("DATABASE_URL") else fail config.invalid("DATABASE_URL", "it isn't set")

  // A closing looks up each line's documents by an index. If a table was small when Postgres last
  // sampled it, it would scan the whole table for each line instead, and take minutes. Compiling is
  // off because the few scans that are left would look costly enough to need it.
  by_index = url.with_setting("enable_seqscan", "off").with_setting("jit", "off")

  // Writers take turns by a lock (`access.Turn`). A serializable closing, which reads every line,
  // would start again whenever a document came in.
  db.open(by_index, db.all_read_committed())
}

// HOSTS lists the names that the server answers to, and DATABASE_URL names the database.
fn main() {
  system.private_file_modes()  // so that this machine's other users can't read what it saves
  host = settings.host("HOST") else "127.0.0.1"
  port = settings.port("PORT") else 8080
  admin_token = Keys.get("ADMIN_TOKEN") else fail config.invalid("ADMIN_TOKEN", "it isn't set")
  if not keys.has_min_size(admin_token, 16) {
    fail config.invalid("ADMIN_TOKEN", "it's under 16 bytes, so it could be guessed")
  }

  http_config = http.Config { max_body: 1 << 20, staff_role: Int(Role.accountant) }

  // Check the settings first, since a migration can't be undone.
  http_config.validate(host)

  var opened = open_database()
  opened.migrate<database.Migrations>()

  // Up to four cores serve requests. They share what's created above, and the database's
  // connections. Each has its own copy of anything that's created inside this call.
  cores.each(config.core_count(port), _ => {
    with Db = opened {
      http.serve(
        host,
        port,
        http_config,
        request => access.sign_in(request, admin_token),
        http.json_errors,
        add_routes,
      )
    }
  })
}
