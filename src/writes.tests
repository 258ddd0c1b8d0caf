// One request for each route that writes, and the locks that they wait for, for tests.
import server/db { Db }
import server/scenarios { TestClient }
import server/test_db
import ./scene {
  new_account, new_category, new_products, new_store, office, pin_in_place, restock, sell,
}

const fifth_for_second: Str =
  `{"revision":2,"swaps":[{"forward":{"page_id":2,"slot":1},"back":{"page_id":1,"slot":1}}]}`

// Each of these works after `set_up`, and changes something.
pub table Write   | method: Str | path: Str             | body: Str {
  report_sales    | "POST"      | "/stores/1/sales"     | `{"sales":[{"product_id":1,"count":1}]}`
  change_range    | "PATCH"     | "/stores/1/range"     | `{"remove":[2]}`
  pin             | "POST"      | "/stores/1/pins"      | `{"product_id":2}`
  unpin           | "DELETE"    | "/stores/1/pins/1"    | "\{}"
  refresh         | "POST"      | "/stores/1/refresh"   | fifth_for_second
  add_product     | "POST"      | "/products"           | `{"name":"a","code":"a","category_id":1}`
  edit_product    | "PATCH"     | "/products/1"         | `{"name":"a"}`
  merge           | "POST"      | "/products/1/merge"   | `{"into":2}`
  promote         | "POST"      | "/products/2/promote" | `{"slot":3}`
  remove_product  | "DELETE"    | "/products/1"         | "\{}"
  add_category    | "POST"      | "/categories"         | `{"name":"a"}`
  rename_category | "PUT"       | "/categories/1"       | `{"name":"a"}`
  remove_category | "DELETE"    | "/categories/2"       | "\{}"
  add_store       | "POST"      | "/stores"             | `{"name":"a","slots_per_page":4}`
  add_account     | "POST"      | "/accounts"           | `{"name":"a","role":"head_office"}`
  remove_account  | "DELETE"    | "/accounts/2"         | "\{}"
}

pub fn Write.is_in_a_store(self) -> Bool { @path.starts_with("/stores/1/") }
pub fn Write.takes_turns(self) -> Bool { self is not :add_store | :add_account | :remove_account }
pub fn Write.send(self, by: TestClient) -> Int { by.call(@method, @path, @body).status() }

// Returns account 1, which has this role.
pub fn set_up(role: Str) -> TestClient {
  new_products(5, new_category("Fruit"))
  _ = new_category("Herbs")
  restock(new_store("North"), add: [1, 2, 3, 4, 5])
  sell(1, 5, 1)
  pin_in_place(1, 1)
  leaver = new_account("lee", role, if role == "head_office" { none } else { 1 })
  _ = new_account("al", "attendant", 1)
  leaver
}

// All that a write could change. Account 1 is left out, so that a test can remove it.
pub fn everything() -> List<Text> {
  paths: List<Str> = ["/stores", "/stores/1/menu", "/stores/1/taps", "/categories", "/products"]
  paths.map(path => office().get(path).body)
    + test_db.rows("select name from account where id > 1").map(row => row[0] else "")
}

pub type Lock = catalog | store

// Holds the lock as a long change would. A transaction can't sleep, but each statement takes time.
pub fn hold(lock: Lock, time: Duration) {
  until = Clock.now() + time
  with db.Pool = db.new_pool(), Db = test_db.of_scene() {
    db.transaction(
      tx => while Clock.now() < until {
        match lock {
          :catalog => _ = tx.one<Text>("select pg_advisory_xact_lock(1)::text")
          :store => _ = tx.one<Int>("select id from store for no key update")
        }
      }
    )
  }
}
