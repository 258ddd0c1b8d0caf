// Helpers for tests that run the real server beside an empty database. views.tests reads its
// replies.
import json
import keys { FakeKeys }
import sql
import time { Date }
import server/db { Db }
import server/scenarios { Reply, TestClient, as_user }
import server/test_db
import ./database
import ./layout/pages { Spot }
import ./layout/requests { Swap }
import ./main

const admin_token: Str = "the admin's token for tests"

// The test database accepts any client, so its password is empty.
pub fn test_keys() -> FakeKeys {
  FakeKeys.with_keys([("DATABASE_URL", "".bytes), ("ADMIN_TOKEN", admin_token.bytes)])
}

pub fn with_server(scene: fn()) { with_settings([], scene) }

// The database starts as an older build left it, after this many migration steps and with these
// rows.
pub fn with_upgrade(step_count: Int, inserts: [Sql], scene: fn()) {
  test_db.run(main.main, database.Migrations.steps[..step_count], inserts: inserts, scene)
}

pub fn with_settings(settings: [Str], scene: fn()) {
  test_db.run(main.main, database.Migrations.steps, settings: settings, scene)
}

fn with_token(name: Str, token: Str) -> TestClient {
  as_user(name).with_header("authorization", "Bearer {token}")
}

pub fn office() -> TestClient { with_token("office", admin_token) }

pub fn days_ago(days: Int) -> Date { time.date(Clock.now() - 24h * days) }

// Changes the database behind the server's back.
pub fn edit_in_sql(statement: sql.Statement) {
  with db.Pool = db.new_pool(), Db = test_db.of_scene() { _ = db.execute(statement) }
}

// ## Requests
// Each returns the reply, whatever it is. A test only writes a body itself if that's its subject.

pub fn send_range(
  store: Int,
  add: List<Int> = [],
  remove: List<Int> = [],
  by: TestClient = office(),
) -> Reply {
  by.patch("/stores/{store}/range", json.object().put("add", add).put("remove", remove).finish())
}

data Line is json.Json { product_id: Int, count: Int }

// Each line is a product and its count.
pub fn send_report(
  store: Int,
  lines: [(Int, Int)],
  day: Date? = none,
  by: TestClient = office(),
) -> Reply {
  var body =
    json.object().put("sales", lines.map(((product_id, count)) => Line { product_id, count }))
  if day is some(given) { body = body.put("day", given) }
  by.post("/stores/{store}/sales", body.finish())
}

data Pin is json.Json { product_id: Int, at: Spot? }

pub fn send_pin(store: Int, product: Int, at: Spot? = none, by: TestClient = office()) -> Reply {
  by.post("/stores/{store}/pins", json.encode(Pin { product_id: product, at }))
}

pub fn send_unpin(store: Int, product: Int, by: TestClient = office()) -> Reply {
  by.delete("/stores/{store}/pins/{product}")
}

data Refresh is json.Json { revision: Int, swaps: List<Swap> }

pub fn send_refresh(store: Int, revision: Int, swaps: [Swap], by: TestClient = office()) -> Reply {
  by.post("/stores/{store}/refresh", json.encode(Refresh { revision, swaps }))
}

pub fn send_merge(product: Int, into: Int, by: TestClient = office()) -> Reply {
  by.post("/products/{product}/merge", json.object().put("into", into).finish())
}

pub fn send_promotion(product: Int, slot: Int, by: TestClient = office()) -> Reply {
  by.post("/products/{product}/promote", json.object().put("slot", slot).finish())
}

// ## Steps
// Each is a request from head office that has to succeed. Ids count up from 1 in each scene.

pub fn new_category(name: Str) -> Int {
  office().post("/categories", json.object().put("name", name).finish()).int_at("id")
}

pub fn new_store(name: Str, slots: Int = 4) -> Int {
  office()
    .post("/stores", json.object().put("name", name).put("slots_per_page", slots).finish())
    .int_at("id")
}

pub fn new_account(name: Str, role: Str, store: Int?) -> TestClient {
  body = json.object().put("name", name).put("role", role).put("store_id", store).finish()
  with_token(name, office().post("/accounts", body).text_at("token"))
}

// Its code is its name, unless it's given one.
pub fn new_product(name: Str, category: Int, code: Str? = none) -> Int {
  body = json.object().put("name", name).put("code", code else name).put("picture", "{name}.png")
  office().post("/products", body.put("category_id", category).finish()).int_at("id")
}

pub fn new_products(count: Int, category: Int) {
  for number in 1..=count { _ = new_product("c{category}p{number}", category) }
}

// Each row is a category and its products, like ("Veg", "Kale Leeks").
pub fn new_catalog(rows: [(Str, Str)]) {
  for (name, products) in rows {
    category = new_category(name)
    for product in products.words() { _ = new_product(product, category) }
  }
}

pub fn restock(store: Int, add: List<Int> = [], remove: List<Int> = []) {
  expect send_range(store, add, remove).status() == 200
}

pub fn sell(store: Int, product: Int, count: Int, day: Date? = none) {
  expect send_report(store, [(product, count)], day).int_at("unknown_products.size") == 0
}

pub fn pin_in_place(store: Int, product: Int) { expect send_pin(store, product).status() == 200 }
