// Tests that span the routes: races, failures and who may do what.
import error
import sql
import tasks
import server/access_test { Customer }
import server/scenarios
import server/test_db
import server/two_worlds
import ./layout/changes { Spot }
import ./layout/swaps { Swap }
import ./scene {
  edit_in_sql, new_account, new_category, new_products, new_store, office, restock, sell,
  send_merge, send_pin, send_promotion, send_range, send_refresh, with_server,
}
import ./views { drawing_of, moves_since, sales_and_pace }

with scenarios
with Keys, keys.KeyChecks = scene.test_keys()

// Stores 1 and 2 sell the first three of six fruits.
fn set_up() {
  new_products(6, new_category("Fruit"))
  for name in ["North", "South"] { restock(new_store(name), add: [1, 2, 3]) }
}

test "changes to one store that arrive at once are all kept" {
  with_server(() => {
    set_up()
    expect tasks.map_index(3, i => send_range(1, add: [4 + i]).status()) == [200, 200, 200]
    taps = office().get("/stores/1/taps")
    expect taps.int_at("revision") == 4 and taps.int_at("products.size") == 6
  })
}

test "a product that's removed just as a store adds it leaves no button" {
  with_server(() => {
    set_up()
    remover = each(0, 1)
    statuses = tasks.map_index(2, i => if i == remover {
      office().delete("/products/4").status()
    } else {
      send_range(1, add: [4]).status()
    })

    expect statuses[remover] == 204 and statuses[1 - remover] is 200 | 422
    expect drawing_of(1) == "Fruit[1 2 3 .] . . ."
  })
}

test "whatever fails, a merge reaches every store or none, and counts its sales once" {
  set_time_limit(5m)
  with_server(() => {
    set_up()
    sell(2, 1, 5)
    retrying = office().with_header("idempotency-key", "k")
    _ = simulate(() => send_merge(1, into: 4, by: retrying))
    expect test_db.rows("select 1 from button where product_id = 1").size is 0 | 2

    expect send_merge(1, into: 4, by: retrying).status() == 200
    for store in [1, 2] { expect drawing_of(store) == "Fruit[4 2 3 .] . . ." }
    expect sales_and_pace(2, 4).0 == 5
    expect moves_since(2, 1).size == 2
  })
}

test "whatever fails, a promotion is saved whole or not at all, and no store is skipped for it" {
  set_time_limit(5m)
  with_server(() => {
    set_up()
    retrying = office().with_header("idempotency-key", "k")
    reply = simulate(() => send_promotion(1, slot: 3, by: retrying))
    pin_count = test_db.rows("select 1 from button where is_pinned").size
    expect pin_count is 0 | 2
    if reply.end is :status(200) { expect pin_count == 2 }
    if reply.end is :status(503) { expect pin_count == 0 }

    expect send_promotion(1, slot: 3, by: retrying).body == `{"pinned":[1,2],"skipped":[]}`
    for store in [1, 2] {
      expect drawing_of(store) == "Fruit[. 2 3 .] . . 1*"
      expect moves_since(store, 1).size == 1
    }
  })
}

test "the database refuses a product with no button, and a button with no product" {
  with_server(() => {
    set_up()
    statement: sql.Statement = each(
      "delete from button where product_id = 1",
      "delete from listing where product_id = 1",
      "delete from product where id = 1",
    )

    expect edit_in_sql(statement) fails error.Error { cause: :foreign_key(_), .. }
  })
}

test "a menu that was damaged from outside isn't built on, and the log names its store" {
  with_server(() => {
    set_up()
    edit_in_sql("delete from button where store_id = 2 and category_id = 1")
    since = scenarios.checkpoint()
    expect office().delete("/products/1").status() == 500
    expect since.was_logged("Store 2 has a damaged menu.")
    expect send_range(1, add: [4]).status() == 200 and drawing_of(1) == "Fruit[1 2 3 4] . . ."
  })
}

fn with_catalog(steps: fn()) {
  with_server(() => {
    new_products(10, new_category("Fruit"))
    steps()
  })
}

fn set_up_store(name: Str) -> Customer {
  store = new_store(name)
  manager = new_account("{name}-manager", "manager", store)
  checkout = new_account("{name}-checkout", "checkout", store)
  attendant = new_account("{name}-attendant", "attendant", store)

  // Each store sells different products, so that it shows if their menus are mixed up.
  first = 5 * store - 4
  _ = send_range(store, add: List.filled_by(5, n => first + n), by: manager)
  _ = send_pin(store, first, Spot { page_id: 1, slot: 2 }, by: manager)
  for product in [first, first + 3, first + 4] { sell(store, product, 1) }
  swaps =
    [0, 1].map(slot => Swap { forward: Spot { page_id: 2, slot }, back: Spot { page_id: 1, slot } })

  _ = send_refresh(store, 2, swaps, by: manager)
  sell(store, first + 1, 5)  // so that a preview has something to propose
  Customer {
    people: [manager, checkout, attendant],
    staff: [office(), new_account("{name}-buyer", "head_office", none)],
    staff_only: [
      "/accounts/*",
      "/stores",
      "POST PUT DELETE /categories/*",
      "POST PATCH DELETE /products/*",
    ],
    refused: [
      (attendant, "GET /stores/:store_id/refresh"),
      (checkout, "GET /stores/:store_id/refresh"),
      (attendant, "POST PATCH DELETE /stores/:store_id/*"),
      (checkout, "POST PATCH DELETE /stores/:store_id/* except /stores/:store_id/sales"),
    ],
  }
}

// This finds each route by itself, and fails if one store can see or change another's data.
test "each route keeps stores and roles apart" {
  set_time_limit(5m)
  access_test.run(with_catalog, set_up_store, [
    :shared("GET /categories"),
    :shared("GET /products/*"),

    // Products are head office's, so any store may name any of them.
    :shared_input("PATCH /stores/:store_id/range", ""),  // The items of a list have no name.
    :shared_input("/stores/:store_id/*", "product_id"),

    // Each store numbers its own pages and slots, so they all use the same numbers.
    :shared_input("POST /stores/:store_id/pins", "page_id"),
    :shared_input("POST /stores/:store_id/pins", "slot"),
  ])
}

// Store 1's manager does one thing or the other, and nothing that store 2 is sent may show which.
test "a store can't tell what another sells, pins or has sold" {
  set_time_limit(5m)
  (method, path, first, second) = each(
    ("PATCH", "/stores/1/range", `{"add":[4,5]}`, `{"remove":[1]}`),
    ("POST", "/stores/1/pins", `{"product_id":1}`, `{"product_id":2}`),
    ("POST", "/stores/1/sales", `{"sales":[{"product_id":1,"count":7}]}`, `{"sales":[]}`),
  )

  two_worlds.run(with_server, worlds => {
    set_up()
    (north, south) = (new_account("ann", "manager", 1), new_account("bo", "manager", 2))
    _ = worlds.secretly_either(
      owner: north,
      outsiders: [south, scenarios.anonymous()],
      () => north.call(method, path, first),
      () => north.call(method, path, second),
    )

    // New pages' ids, and who is pushed back, mustn't depend on it either.
    expect send_range(2, add: [4, 5, 6], by: south).status() == 200
    sell(2, 6, 1)
    swap = Swap { forward: Spot { page_id: 3, slot: 2 }, back: Spot { page_id: 1, slot: 0 } }
    expect send_refresh(2, 2, [swap], by: south).status() == 200
  })
}
