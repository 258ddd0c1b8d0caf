// Menus that have been edited by hand in SQL.
import error
import keys
import sql
import server/scenarios
import ./greengrocers
import ./scene {
  edit_in_sql, new_category, new_products, new_store, office, restock, send_range, send_refresh,
  with_server,
}
import ./views { drawing_of }

with scenarios
with Keys, keys.KeyChecks = scene.test_keys()

fn set_up() {
  new_products(6, new_category("Fruit"))
  restock(new_store("North"), add: [1, 2, 3, 4, 5, 6])
  expect drawing_of(1) == "Fruit[1 2 3 More[4 5 6 .]] . . ."
}

test "the database refuses a product with no button, and a button with no product" {
  with_server(() => {
    greengrocers.open_two_fruit_shops()
    statement: sql.Statement = each(
      "delete from button where product_id = 1",
      "delete from listing where product_id = 1",
      "delete from product where id = 1",
    )

    expect edit_in_sql(statement) fails error.Error { cause: :foreign_key(_), .. }
  })
}

test "a menu that was damaged from outside isn't built on, and the log names its store" {
  with_server(() => {
    greengrocers.open_two_fruit_shops()
    edit_in_sql("delete from button where store_id = 2 and category_id = 1")
    since = scenarios.checkpoint()
    expect office().delete("/products/1").status() == 500
    expect since.was_logged("Store 2 has a damaged menu.")
    expect send_range(1, add: [4]).status() == 200 and drawing_of(1) == "Fruit[1 2 3 4] . . ."
  })
}

test "the log names a store whose pages were made too small for their buttons" {
  with_server(() => {
    set_up()
    edit_in_sql("update store set slots_per_page = 3")
    since = scenarios.checkpoint()
    expect office().delete("/products/1").status() == 500
    expect since.was_logged("Store 1 has a damaged menu.")
  })
}

test "a damaged menu doesn't stop a new name, and still gets a new revision for it" {
  with_server(() => {
    set_up()
    edit_in_sql("update store set next_page_id = 0")
    expect office().delete("/products/1").status() == 500
    expect office().patch("/products/1", `{"name":"Figs"}`).status() == 200
    expect views.revision_of(1) == 2
  })
}

type Column =
  | slots_per_page
  | next_page_id
  | category_of_page
  | slot_of_product
  | page_of_product
  | slot_of_more
  | page_of_more
  | slot_of_category
  | page_of_category

fn Column.set_to(self, n: Int) {
  match self {
    :slots_per_page => edit_in_sql("update store set slots_per_page = {n}")
    :next_page_id => edit_in_sql("update store set next_page_id = {n}")
    :category_of_page => edit_in_sql("update page set category_id = 1 where id = {n}")
    :slot_of_product => edit_in_sql("update button set slot = {n} where product_id = 6")
    :page_of_product => edit_in_sql("update button set page_id = {n} where product_id = 6")
    :slot_of_more => edit_in_sql("update button set slot = {n} where page_id = 1 and slot = 3")
    :page_of_more => edit_in_sql("update button set page_id = {n} where page_id = 1 and slot = 3")
    :slot_of_category => edit_in_sql("update button set slot = {n} where category_id = 1")
    :page_of_category =>
      edit_in_sql("update button set page_id = {n}, slot = 3 where category_id = 1")
  }
}

test "whatever is edited, the next change leaves a whole menu, or the log names the store" {
  set_time_limit(5m)
  (column, value) = (each(Column.all), each(0, 2, 3, 4, 201))
  with_server(() => {
    set_up()

    // Postgres refuses some edits itself.
    column.set_to(value) catch error.Error { cause: :foreign_key(_) | :duplicate(_), .. } { return }

    since = scenarios.checkpoint()
    status = office().delete("/products/1").status()
    if since.was_logged("Store 1 has a damaged menu.") {
      expect status == 500 and office().get("/products/1").status() == 200
    } else {
      expect status == 204
      shown = views.read_menu(office().get("/stores/1/menu")).seen
      expect Set.of(views.directions_to_products(shown).keys()) == Set.of([2, 3, 4, 5, 6])
    }
  })
}

test "a menu that has lost its More button gets no preview or refresh, until a change mends it" {
  with_server(() => {
    set_up()
    edit_in_sql("delete from button where page_id = 1 and slot = 3")
    since = scenarios.checkpoint()
    expect office().get("/stores/1/refresh").status() == 500
    expect send_refresh(1, 1, []).status() == 500
    expect since.was_logged("Store 1 has a damaged menu.")
    restock(1)
    expect office().get("/stores/1/refresh").status() == 200
  })
}
