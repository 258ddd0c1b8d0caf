// An account is removed while one of its requests is on its way, or waiting for its turn.
import keys
import tasks
import server/db { Db }
import server/scenarios { TestClient }
import server/test_db
import ./scene {
  new_account, new_category, new_products, new_store, office, pin_in_place, restock, with_server,
}

with scenarios
with Keys, keys.KeyChecks = scene.test_keys()

// Each of these works after `set_up`, and changes something.
table Write       | method: Str | path: Str           | body: Str {
  report_sales    | "POST"      | "/stores/1/sales"   | `{"sales":[{"product_id":1,"count":1}]}`
  change_range    | "PATCH"     | "/stores/1/range"   | `{"remove":[2]}`
  pin             | "POST"      | "/stores/1/pins"    | `{"product_id":2}`
  unpin           | "DELETE"    | "/stores/1/pins/1"  | "\{}"
  add_product     | "POST"      | "/products"         | `{"name":"a","code":"a","category_id":1}`
  edit_product    | "PATCH"     | "/products/1"       | `{"name":"a"}`
  merge           | "POST"      | "/products/1/merge" | `{"into":2}`
  remove_product  | "DELETE"    | "/products/1"       | "\{}"
  add_category    | "POST"      | "/categories"       | `{"name":"a"}`
  rename_category | "PUT"       | "/categories/1"     | `{"name":"a"}`
  remove_category | "DELETE"    | "/categories/2"     | "\{}"
  add_store       | "POST"      | "/stores"           | `{"name":"a","slots_per_page":4}`
  add_account     | "POST"      | "/accounts"         | `{"name":"a","role":"head_office"}`
  remove_account  | "DELETE"    | "/accounts/2"       | "\{}"
}

fn Write.is_in_a_store(self) -> Bool { @path.starts_with("/stores/1/") }
fn Write.takes_turns(self) -> Bool { self is not :add_store | :add_account | :remove_account }
fn Write.send(self, by: TestClient) -> Int { by.call(@method, @path, @body).status() }

// Returns account 1, which has this role.
fn set_up(role: Str) -> TestClient {
  new_products(2, new_category("Fruit"))
  _ = new_category("Herbs")
  restock(new_store("North"), add: [1, 2])
  pin_in_place(1, 1)
  leaver = new_account("lee", role, if role == "head_office" { none } else { 1 })
  _ = new_account("al", "attendant", 1)
  leaver
}

// All that a write could change. Account 1 is left out, since it's about to be removed.
fn everything() -> List<Text> {
  paths: List<Str> = ["/stores", "/stores/1/menu", "/stores/1/taps", "/categories", "/products"]
  paths.map(path => office().get(path).body)
    + test_db.rows("select name from account where id > 1").map(row => row[0] else "")
}

fn remove_account_1_after(time: Duration) {
  scenarios.wait(time)
  expect office().delete("/accounts/1").status() == 204
}

fn Write.any_role(self) -> Str {
  if @is_in_a_store() { each("head_office", "manager") } else { "head_office" }
}

test "a write whose body is still on its way is refused once its account is removed" {
  set_time_limit(5m)
  write = each(Write.all)
  role = write.any_role()
  with_server(() => {
    leaver = set_up(role)
    before = everything()
    (status, _) =
      tasks.all(() => write.send(leaver.with_slow_body(2s)), () => remove_account_1_after(1s))
    expect status == 401 and everything() == before

    // Nothing else was wrong with it.
    expect write.send(office()) is 200..=204 and everything() != before
  })
}

type Lock = catalog | store

// Holds the lock as a long change would. A transaction can't sleep, but each statement takes time.
fn hold(lock: Lock, time: Duration) {
  until = Clock.now() + time
  with db.Pool = db.new_pool(), Db = test_db.of_scene() {
    db.transaction(
      tx => while Clock.now() < until {
        match lock {
          :catalog => _ = tx.one<Text>("select pg_advisory_xact_lock(1)::text")
          :store => _ = tx.one<Int>("select id from store for no key update")
        }
      }
    )
  }
}

test "a write that's waiting for its turn is refused once its account is removed" {
  set_time_limit(5m)
  write = each(Write.all.filter(write => write.takes_turns()))
  role = write.any_role()
  lock: Lock = if write.is_in_a_store() { each(Lock.all) } else { :catalog }
  with_server(() => {
    leaver = set_up(role)
    before = everything()
    (_, status, _) = tasks.all(
      () => hold(lock, 600ms),
      () => write.send(leaver.with_slow_body(200ms)),
      () => remove_account_1_after(400ms),
    )

    expect status == 401 and everything() == before
  })
}
