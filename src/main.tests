// Who may call each route, and what one store can learn of another.
import server/access_test { Customer }
import server/scenarios
import server/two_worlds
import ./greengrocers
import ./layout/pages { Spot }
import ./layout/requests { Swap }
import ./scene {
  new_account, new_category, new_products, new_store, office, sell, send_pin, send_range,
  send_refresh, with_server,
}

with scenarios
with Keys, keys.KeyChecks = scene.test_keys()

fn with_catalog(steps: fn()) {
  with_server(() => {
    new_products(10, new_category("Fruit"))
    steps()
  })
}

fn set_up_store(name: Str) -> Customer {
  store = new_store(name)
  manager = new_account("{name}-manager", "manager", store)
  checkout = new_account("{name}-checkout", "checkout", store)
  attendant = new_account("{name}-attendant", "attendant", store)

  // Each store sells different products, so that it shows if their menus are mixed up.
  first = 5 * store - 4
  _ = send_range(store, add: List.filled_by(5, n => first + n), by: manager)
  _ = send_pin(store, first, Spot { page_id: 1, slot: 2 }, by: manager)
  for product in [first, first + 3, first + 4] { sell(store, product, 1) }
  swaps =
    [0, 1].map(slot => Swap { forward: Spot { page_id: 2, slot }, back: Spot { page_id: 1, slot } })

  _ = send_refresh(store, 2, swaps, by: manager)
  sell(store, first + 1, 5)  // so that a preview has something to propose
  Customer {
    people: [manager, checkout, attendant],
    staff: [office(), new_account("{name}-buyer", "head_office", none)],
    staff_only: [
      "/accounts/*",
      "/stores",
      "POST PUT DELETE /categories/*",
      "POST PATCH DELETE /products/*",
    ],
    refused: [
      (attendant, "GET /stores/:store_id/refresh"),
      (checkout, "GET /stores/:store_id/refresh"),
      (attendant, "POST PATCH DELETE /stores/:store_id/*"),
      (checkout, "POST PATCH DELETE /stores/:store_id/* except /stores/:store_id/sales"),
    ],
  }
}

// This finds each route by itself, and fails if one store can see or change another's data.
test "each route keeps stores and roles apart" {
  set_time_limit(5m)
  access_test.run(with_catalog, set_up_store, [
    :shared("GET /categories"),
    :shared("GET /products/*"),

    // Products are head office's, so any store may name any of them.
    :shared_input("PATCH /stores/:store_id/range", ""),  // The items of a list have no name.
    :shared_input("/stores/:store_id/*", "product_id"),

    // Each store numbers its own pages and slots, so they all use the same numbers.
    :shared_input("POST /stores/:store_id/pins", "page_id"),
    :shared_input("POST /stores/:store_id/pins", "slot"),
  ])
}

// Store 1's manager does one thing or the other, and nothing that store 2 is sent may show which.
test "a store can't tell what another sells, pins or has sold" {
  set_time_limit(5m)
  (method, path, first, second) = each(
    ("PATCH", "/stores/1/range", `{"add":[4,5]}`, `{"remove":[1]}`),
    ("POST", "/stores/1/pins", `{"product_id":1}`, `{"product_id":2}`),
    ("POST", "/stores/1/sales", `{"sales":[{"product_id":1,"count":7}]}`, `{"sales":[]}`),
  )

  two_worlds.run(with_server, worlds => {
    greengrocers.open_two_fruit_shops()
    (north, south) = (new_account("ann", "manager", 1), new_account("bo", "manager", 2))
    _ = worlds.secretly_either(
      owner: north,
      outsiders: [south, scenarios.anonymous()],
      () => north.call(method, path, first),
      () => north.call(method, path, second),
    )

    // New pages' ids, and who is pushed back, mustn't depend on it either.
    expect send_range(2, add: [4, 5, 6], by: south).status() == 200
    sell(2, 6, 1)
    swap = Swap { forward: Spot { page_id: 3, slot: 2 }, back: Spot { page_id: 1, slot: 0 } }
    expect send_refresh(2, 2, [swap], by: south).status() == 200
  })
}
