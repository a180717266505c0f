// Tonight's Date Checks: works out which shelves of one supermarket could still hold expiring
// goods. Any number of copies can share the database. NOTES.md lists the rules that must always
// hold.

import cores
import keys
import settings
import system
import tasks
import tzdata
import zone { Zone }
import server/config
import server/db { Db, Tx }
import server/http
import ./access { Requester, Role }
import ./accounts
import ./aisles
import ./database
import ./products
import ./sales
import ./stock

fn add_routes(edit router: http.Router<Requester>) {
  // No route lets a stranger write, including any that's added later.
  claim before http.Router.adds(_, route, _) {
    route.entry is :credential | :staff or not route.writes
  }

  accounts.add_routes(edit router)
  products.add_routes(edit router)
  stock.add_routes(edit router)
  sales.add_routes(edit router)
  aisles.add_routes(edit router)
  router.health("/healthz", can_reach_database)
}

// This runs outside a transaction, where it has connections that waiting tills can't take.
fn can_reach_database() -> Bool {
  _ = tasks.limit_waits(3s, () => db.one<Int>("select 1")) catch _ { return false }
  true
}

// HOSTS lists the names that the server answers to, and DATABASE_URL names the database.
fn main() {
  system.private_file_modes()  // so that this machine's other users can't read what it saves
  host = settings.host("HOST") else "127.0.0.1"
  port = settings.port("PORT") else 8080
  admin_token = Keys.get("ADMIN_TOKEN") else fail config.invalid("ADMIN_TOKEN", "it isn't set")
  if not keys.has_min_size(admin_token, 16) {
    fail config.invalid("ADMIN_TOKEN", "it's under 16 bytes, so it could be guessed")
  }

  store_zone = settings.parsed("TIME_ZONE", tzdata.load, "a time zone, such as Europe/London")
    else Zone.new_utc()

  http_config = http.Config { max_body: 262_144, staff_role: Int(Role.manager) }

  // Check the settings first, since a migration can't be undone.
  http_config.validate(host)

  // Many tills sell the same few products, so they wait for a product's lock (see ledger.stet).
  // Serializable transactions would keep running each other's work again.
  var opened = db.open_from_settings(db.all_read_committed())
  opened.migrate<database.Migrations>()

  // Up to four cores serve requests. They share what's created above, and the database's
  // connections. Each has its own copy of anything that's created inside this call.
  cores.each(config.core_count(port), _ => {
    with Db = opened, settings.Given = settings.give(copy store_zone) {
      http.serve(
        host,
        port,
        http_config,
        request => access.sign_in(request, admin_token),
        http.json_errors,
        add_routes,
      )
    }
  })
}
