// A checkout only redraws its menu when the revision is new.
import keys
import server/scenarios
import ./greengrocers
import ./scene { new_catalog, new_store, office, restock, send_pin, send_unpin, with_server }
import ./views { drawing_of, labels_on, moves_since, revision_of, revisions, spot_at_home }

with scenarios
with Keys, keys.KeyChecks = scene.test_keys()

// Store 1 sells all four products, and store 2 only sells the leeks.
fn set_up() {
  new_catalog([("Fruit", "Figs Limes"), ("Veg", "Leeks Kale")])
  restock(new_store("A"), add: [1, 2, 3, 4])
  restock(new_store("B"), add: [3])
  expect drawing_of(1) == "Fruit[1 2 . .] Veg[3 4 . .] . ." and revisions() == [1, 1]
}

fn edit_product(id: Int, body: Str) {
  expect office().patch("/products/{id}", body).status() == 200
}

test "a new code raises the revision of the stores that sell it, moves nothing and counts once" {
  with_server(() => {
    set_up()
    for _ in 0..2 {
      edit_product(1, `{"code":"94266"}`)
      expect office().get("/stores/1/menu").text_at("pages.1.buttons.0.code") == "94266"
      expect drawing_of(1) == "Fruit[1 2 . .] Veg[3 4 . .] . ." and revisions() == [2, 1]
      expect moves_since(1, 1).is_empty()
    }
  })
}

test "a new picture raises the revision of every store that sells the product" {
  with_server(() => {
    set_up()
    edit_product(3, `{"picture":"leeks.jpg"}`)
    expect revisions() == [2, 2]
  })
}

test "a category's new name only raises the revision where it has a button, and counts once" {
  with_server(() => {
    set_up()
    for _ in 0..2 {
      expect office().put("/categories/2", `{"name":"Vegetables"}`).status() == 200
      expect drawing_of(1) == "Fruit[1 2 . .] Vegetables[3 4 . .] . ." and revisions() == [2, 1]
    }
  })
}

test "pinning a product at home and unpinning it each raise the revision, and restore the menu" {
  with_server(() => {
    set_up()
    for (product, other) in [(1, 2), (2, 1)] {
      revision = revision_of(1)
      expect send_pin(1, product, spot_at_home(1, slot: 3)).status() == 200
      expect drawing_of(1) == "{other} Veg[3 4 . .] . {product}*"
      expect send_unpin(1, product).status() == 200
      expect drawing_of(1) == "Fruit[1 2 . .] Veg[3 4 . .] . ." and revisions() == [revision + 2, 1]
    }
  })
}

test "a request that both renames a product and moves it raises the revision by just one" {
  with_server(() => {
    set_up()
    edit_product(4, `{"name":"Curly kale","category_id":1}`)
    expect drawing_of(1) == "Fruit[1 2 4 .] 3 . ." and revisions() == [2, 1]
  })
}

test "a renamed product that a pin keeps from moving raises that store's revision by one too" {
  with_server(() => {
    greengrocers.pin_cherries()
    for _ in 0..2 {
      edit_product(3, `{"name":"Radishes","category_id":2}`)
      expect revisions() == [3, 2, 1]
      expect labels_on(1, "Fruit") == ["Apples, Bananas, Radishes"] and moves_since(1, 2).is_empty()
      expect drawing_of(1).starts_with("Fruit[1 2 3* . . .]")
      expect labels_on(2, "Veg") == ["Kale, Leeks, Onions, Radishes"]
      expect moves_since(2, 1) == ["Radishes moved"]
    }
  })
}
