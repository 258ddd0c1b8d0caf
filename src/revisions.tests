// A checkout only redraws its menu when the revision is new.
import keys
import server/scenarios
import ./scene { new_catalog, new_store, office, restock, send_pin, send_unpin, with_server }
import ./views { drawing_of, moves_since, revisions, spot_at_home }

with scenarios
with Keys, keys.KeyChecks = scene.test_keys()

// Store 1 sells all four products, and store 2 only sells the leeks.
fn set_up() {
  new_catalog([("Fruit", "Figs Limes"), ("Veg", "Leeks Kale")])
  restock(new_store("A"), add: [1, 2, 3, 4])
  restock(new_store("B"), add: [3])
  expect drawing_of(1) == "Fruit[1 2 . .] Veg[3 4 . .] . ." and revisions() == [1, 1]
}

fn edit_product(id: Int, body: Str) {
  expect office().patch("/products/{id}", body).status() == 200
}

fn change_a_code() {
  for _ in 0..2 {
    edit_product(1, `{"code":"94266"}`)
    expect office().get("/stores/1/menu").text_at("pages.1.buttons.0.code") == "94266"
    expect drawing_of(1) == "Fruit[1 2 . .] Veg[3 4 . .] . ." and revisions() == [2, 1]
    expect moves_since(1, 1).is_empty()
  }
}

fn rename_a_category() {
  for _ in 0..2 {
    expect office().put("/categories/2", `{"name":"Vegetables"}`).status() == 200
    expect revisions() == [3, 1]
  }
}

fn pin_at_home_and_unpin(id: Int) {
  expect send_pin(1, id, spot_at_home(1, slot: 3)).status() == 200
  expect drawing_of(1) == "{3 - id} Vegetables[3 4 . .] . {id}*"
  expect send_unpin(1, id).status() == 200
  expect drawing_of(1) == "Fruit[1 2 . .] Vegetables[3 4 . .] . ."
}

fn rename_and_move_a_product() {
  edit_product(4, `{"name":"Curly kale","category_id":1}`)
  expect drawing_of(1) == "Fruit[1 2 4 .] 3 . ." and revisions() == [8, 1]
  edit_product(3, `{"picture":"leeks.png"}`)
  expect revisions() == [9, 2]
}

test "each change raises the revision of just the stores that show it, and buttons stay familiar" {
  with_server(() => {
    set_up()
    change_a_code()
    rename_a_category()
    pin_at_home_and_unpin(1)
    expect revisions() == [5, 1]
    pin_at_home_and_unpin(2)
    expect revisions() == [7, 1]
    rename_and_move_a_product()
  })
}
