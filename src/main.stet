// A service that lays out the picture menu of loose produce on each store's self-checkouts. Any
// number of copies can share the database. NOTES.md lists the rules that must always hold.

import cores
import error
import keys
import settings
import system
import server/config
import server/db { Db }
import server/http
import server/slots { SlotTable, Slots }
import ./access { Role }
import ./accounts
import ./attendants
import ./categories
import ./database
import ./merges
import ./pins
import ./products
import ./promotions
import ./ranges
import ./refreshes
import ./sales
import ./screens
import ./stores
import ./turns

fn add_routes(edit router: http.Router<Text>) {
  categories.add_routes(edit router)
  stores.add_routes(edit router)
  accounts.add_routes(edit router)
  products.add_routes(edit router)
  ranges.add_routes(edit router)
  screens.add_routes(edit router)
  sales.add_routes(edit router)
  pins.add_routes(edit router)
  refreshes.add_routes(edit router)
  attendants.add_routes(edit router)
  merges.add_routes(edit router)
  promotions.add_routes(edit router)
  router.health("/healthz", () => true)
}

// The library also uses 503 when the reply to a commit is lost, but our callers take it to mean
// that nothing was saved.
fn respond_to_failure(request: http.Request, failure: error.Error) -> http.Response {
  claim if result.status == 503 { failure.effect is :not_applied }

  if failure.status != 503 or failure.effect is :not_applied {
    return http.json_errors(request, failure)
  }

  http.json_errors(request, error.new(504, "It's not known whether the write was saved."))
}

// HOSTS lists the names that the server answers to, and DATABASE_URL names the database.
pub fn main() {
  system.private_file_modes()  // so that this machine's other users can't read what it saves
  host = settings.host("HOST") else "127.0.0.1"
  port = settings.port("PORT") else 8080
  admin_token = Keys.get("ADMIN_TOKEN") else fail config.invalid("ADMIN_TOKEN", "it isn't set")
  if not keys.has_min_size(admin_token, 16) {
    fail config.invalid("ADMIN_TOKEN", "it's under 16 bytes, so it could be guessed")
  }

  http_config = http.Config { max_body: 256 << 10, staff_role: Int(Role.head_office) }

  // Check the settings first, since a migration can't be undone.
  http_config.validate(host)

  // Writes take turns by the locks in access.stet. At the serializable level, a change to every
  // store's menu would keep being started again as the checkouts reported their sales.
  var opened = db.open_from_settings(db.all_read_committed())

  // turns.stet shares these out, so that reads always have some.
  connections = max(settings.int("SQL_POOL", min: 1) else 16, turns.min_connections)
  opened.set_max_connections(connections)
  opened.migrate<database.Migrations>()

  // Up to four cores serve requests. They share what's created above, the database's connections
  // and the writes' turns. Each has its own copy of anything that's created inside this call.
  with Slots = SlotTable.new(), settings.Given = settings.give(turns.Pool { connections }) {
    cores.each(config.core_count(port), _ => {
      with Db = opened {
        http.serve(
          host,
          port,
          http_config,
          request => access.sign_in(request, admin_token),
          respond_to_failure,
          add_routes,
        )
      }
    })
  }
}
