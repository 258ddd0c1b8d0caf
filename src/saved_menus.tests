// Menus that have been edited by hand in SQL.
import keys
import server/db { Db }
import server/scenarios
import server/test_db
import ./scene { menu_of, new_category, new_products, new_store, office, restock, with_server }

with scenarios
with Keys, keys.KeyChecks = scene.test_keys()

fn set_up() {
  new_products(6, new_category("Fruit"))
  restock(new_store("North"), add: [1, 2, 3, 4, 5, 6])
  expect menu_of(1) == "Fruit[1 2 3 More[4 5 6 .]] . . ."
}

test "the log names a store whose pages were made too small for their buttons" {
  with_server(() => {
    set_up()
    with db.Pool = db.new_pool(), Db = test_db.of_scene() {
      _ = db.execute("update store set slots_per_page = 3")
    }

    since = scenarios.checkpoint()
    expect office().delete("/products/1").status() == 500
    expect since.was_logged("Store 1 has a damaged menu.")
  })
}
