// An HTTP service that matches translation deliveries and invoices to ordered passages. Any number
// of copies can share the database. NOTES.md lists the rules that must always hold.

import cores
import keys
import settings
import system
import server/config
import server/db { Db, Tx }
import server/http
import server/kept_replies
import server/slots
import server/verbs
import ./access
import ./accounts
import ./agencies
import ./database
import ./shipping
import ./invoices
import ./change_orders
import ./reviews
import ./deliveries
import ./orders
import ./manuals
import ./route_limits
import ./turns
import ./arrivals

// Whatever its kind of caller, a write's handler runs only once its transaction has the lock.
claim before turns.run_handler(_, _, _, _) inside verbs.change_once { Tx.lock returned _ }

fn add_routes(edit router: http.Router<access.Credential>) {
  accounts.add_routes(edit router)
  agencies.add_routes(edit router)
  reviews.add_routes(edit router)
  router.with(route_limits.whole_manual, group => {
    manuals.add_routes(edit group)
    orders.add_routes(edit group)
    deliveries.add_routes(edit group)
    change_orders.add_routes(edit group)
    invoices.add_routes(edit group)
    shipping.add_routes(edit group)
  })

  kept_replies.delete_when_expired(edit router)
  router.health("/healthz", () => true)
}

// HOSTS lists the names that the server answers to, and DATABASE_URL names the database.
pub fn main() {
  system.private_file_modes()  // so that this machine's other users can't read what it saves
  host = settings.host("HOST") else "127.0.0.1"
  port = settings.port("PORT") else 8080
  admin_token = Keys.get("ADMIN_TOKEN") else fail config.invalid("ADMIN_TOKEN", "it isn't set")
  if not keys.has_min_size(admin_token, 16) {
    fail config.invalid("ADMIN_TOKEN", "it's under 16 bytes, so it could be guessed")
  }

  http_config = http.Config { max_body: 65_536 }

  // Check the settings first, since a migration can't be undone.
  http_config.validate(host)

  // Writes take turns, by the lock in access.stet, so each sees all that the last one saved.
  var opened = db.open_from_settings(db.all_read_committed())

  // Pricing computes between statements, for as long as route_limits.stet lets it.
  opened.idle_transaction_timeout = 90s
  opened.migrate<database.Migrations>()

  // Up to four cores serve requests. They share what's created above, and the database's
  // connections. Each has its own copy of anything that's created inside this call
  // (`stet doc SERVICE.cores`).
  with slots.Slots = slots.SlotTable.new(), arrivals.Arrivals = arrivals.UnderWay() {
    cores.each(config.core_count(port), _ => {
      with Db = opened {
        http.serve(
          host,
          port,
          http_config,
          request => arrivals.while_checking(
            :token,
            request.without_body(),
            () => access.sign_in(request, admin_token),
          ),
          http.json_errors,
          add_routes,
        )
      }
    })
  }
}
