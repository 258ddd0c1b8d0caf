// Helpers for tests that run the real server beside an empty database.
import json
import keys { FakeKeys }
import sql
import time { Date }
import server/db { Schema }
import server/scenarios { TestClient, as_user }
import server/test_db
import ./database
import ./main

const admin_token: Str = "the admin's token for tests"

// The test database accepts any client, so its password is empty.
pub fn test_keys() -> FakeKeys {
  FakeKeys.with_keys([("DATABASE_URL", "".bytes), ("ADMIN_TOKEN", admin_token.bytes)])
}

pub fn with_server(scene: fn()) { with_settings([], scene) }

// The database starts as an older build left it, after this many steps and with these rows.
pub fn with_upgrade(step_count: Int, inserts: [Sql], scene: fn()) {
  test_db.run(main.main, database.Migrations.steps[..step_count], inserts: inserts, scene)
}

pub fn with_settings(settings: [Str], scene: fn()) {
  test_db.run(main.main, database.Migrations.steps, settings: settings, scene)
}

fn with_token(name: Str, token: Str) -> TestClient {
  as_user(name).with_header("authorization", "Bearer {token}")
}

pub fn office() -> TestClient { with_token("office", admin_token) }

pub fn new_category(name: Str) -> Int {
  office().post("/categories", json.object().put("name", name).finish()).int_at("id")
}

pub fn new_store(name: Str, slots: Int = 4) -> Int {
  office()
    .post("/stores", json.object().put("name", name).put("slots_per_page", slots).finish())
    .int_at("id")
}

pub fn new_account(name: Str, role: Str, store: Int?) -> TestClient {
  body = json.object().put("name", name).put("role", role).put("store_id", store).finish()
  with_token(name, office().post("/accounts", body).text_at("token"))
}

pub fn new_product(name: Str, category: Int) -> Int {
  body = json.object().put("name", name).put("code", name).put("picture", "{name}.png")
  office().post("/products", body.put("category_id", category).finish()).int_at("id")
}

// Adds this many products. Ids count up from 1 in each scene.
pub fn new_products(count: Int, category: Int) {
  for number in 1..=count { _ = new_product("c{category}p{number}", category) }
}

pub fn restock(store: Int, add: List<Int> = [], remove: List<Int> = []) {
  body = json.object().put("add", add).put("remove", remove).finish()
  expect office().patch("/stores/{store}/range", body).status() == 200
}

pub fn days_ago(days: Int) -> Date { time.date(Clock.now() - 24h * days) }

pub fn sell(store: Int, product: Int, count: Int, day: Date? = none) {
  line = json.object().put("product_id", product).put("count", count).finish()
  dated = if day is some(given) { "\"day\":\"{given}\"," } else { "" }
  receipt = office().post("/stores/{store}/sales", "\{{dated}\"sales\":[{line}]}")
  expect receipt.int_at("unknown_products.size") == 0
}

pub fn pin_in_place(store: Int, product: Int) {
  body = json.object().put("product_id", product).finish()
  expect office().post("/stores/{store}/pins", body).status() == 200
}
