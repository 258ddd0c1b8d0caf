// The stores that several files of tests start from.
import ./scene {
  new_catalog, new_category, new_products, new_store, pin_in_place, restock, send_merge, send_pin,
}
import ./views { revisions, spot_at_home }

// Stores 1 and 2 sell the first three of six fruits.
pub fn open_two_fruit_shops() {
  new_products(6, new_category("Fruit"))
  for name in ["North", "South"] { restock(new_store(name), add: [1, 2, 3]) }
}

// Fruit is products 1 to 3, and Veg is 4 to 6. Stores 1 and 2 sell them all, and store 3 only sells
// Kale. Store 1 has pinned Cherries where they are.
pub fn pin_cherries() {
  new_catalog([("Fruit", "Apples Bananas Cherries"), ("Veg", "Kale Leeks Onions")])
  for name in ["One", "Two"] { restock(new_store(name, slots: 6), add: [1, 2, 3, 4, 5, 6]) }
  restock(new_store("Three", slots: 6), add: [4])
  pin_in_place(1, 3)
  expect revisions() == [2, 1, 1]
}

// Three stores have pinned Tomatoes, which head office then merges into Vine tomatoes.
// Fruit is products 1 to 3, and Veg is 4 to 6. Store 2 doesn't sell Vine tomatoes, and store 3's
// pin is at home. The merge leaves them all at revision 3.
pub fn merge_tomatoes() {
  new_catalog([("Fruit", "Apples Bananas Tomatoes"), ("Veg", "Kale Leeks VineTomatoes")])
  restock(new_store("One", slots: 6), add: [1, 2, 3, 4, 5, 6])
  restock(new_store("Two", slots: 6), add: [1, 2, 3, 4, 5])
  restock(new_store("Three", slots: 6), add: [1, 2, 3, 4, 5, 6])

  for store in [1, 2] { pin_in_place(store, 3) }
  expect send_pin(3, 3, spot_at_home(3, slot: 4)).int_at("revision") == 2
  expect send_merge(3, into: 6).status() == 200
}
