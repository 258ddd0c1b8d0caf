// Three stores that have pinned Tomatoes, which head office then merges away, for tests.
import ./scene { new_catalog, new_store, pin_in_place, restock, send_merge, send_pin }
import ./views { spot_at_home }

// Fruit is products 1 to 3, and Veg is 4 to 6. Store 2 doesn't sell Vine tomatoes, and store 3's
// pin is at home. The merge leaves them all at revision 3.
pub fn merge_tomatoes() {
  new_catalog([("Fruit", "Apples Bananas Tomatoes"), ("Veg", "Kale Leeks VineTomatoes")])
  restock(new_store("One", slots: 6), add: [1, 2, 3, 4, 5, 6])
  restock(new_store("Two", slots: 6), add: [1, 2, 3, 4, 5])
  restock(new_store("Three", slots: 6), add: [1, 2, 3, 4, 5, 6])

  for store in [1, 2] { pin_in_place(store, 3) }
  expect send_pin(3, 3, spot_at_home(3, slot: 4)).int_at("revision") == 2
  expect send_merge(3, into: 6).status() == 200
}
