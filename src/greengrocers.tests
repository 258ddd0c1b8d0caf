// Three stores that have pinned Tomatoes, which head office then merges away, for tests.
import json
import ./scene { new_category, new_product, new_store, office, pin_in_place, restock }

// Fruit is products 1 to 3, and Veg is 4 to 6. Store 2 doesn't sell Vine tomatoes, and store 3's
// pin is at home. The merge leaves them all at revision 3.
pub fn merge_tomatoes() {
  (fruit, veg) = (new_category("Fruit"), new_category("Veg"))
  for name in ["Apples", "Bananas", "Tomatoes"] { _ = new_product(name, fruit) }
  for name in ["Kale", "Leeks", "VineTomatoes"] { _ = new_product(name, veg) }
  restock(new_store("One", slots: 6), add: [1, 2, 3, 4, 5, 6])
  restock(new_store("Two", slots: 6), add: [1, 2, 3, 4, 5])
  restock(new_store("Three", slots: 6), add: [1, 2, 3, 4, 5, 6])

  for store in [1, 2] { pin_in_place(store, 3) }
  home = office().get("/stores/3/menu").int_at("pages.0.id")
  at = json.object().put("page_id", home).put("slot", 4)
  pin = json.object().put("product_id", 3).object("at", at).finish()
  expect office().post("/stores/3/pins", pin).int_at("revision") == 2

  expect office().post("/products/3/merge", `{"into":6}`).status() == 200
}
