import keys
import server/scenarios
import ./scene {
  new_account, new_category, new_product, new_products, new_store, office, pin_in_place, restock,
  send_range, with_server,
}
import ./views { drawing_of }

with scenarios
with Keys, keys.KeyChecks = scene.test_keys()

test "head office adds products, and stores read them" {
  with_server(() => {
    (fruit, herbs) = (new_category("Fruit"), new_category("Herbs"))
    (apple, _) = (new_product("apple", fruit), new_product("basil", herbs))
    ann = new_account("ann", "manager", new_store("North"))
    expect ann.get("/products/{apple}").body
      == `{"id":1,"name":"apple","code":"apple","picture":"apple.png","category_id":1}`
    expect ann.get("/products").int_at("items.size") == 2
    expect ann.get("/products?category_id={herbs}").text_at("items.0.name") == "basil"
    expect ann.post("/products", `{"name":"a","code":"1","category_id":1}`).status() == 403
  })
}

test "a product needs a category, and a code of its own" {
  with_server(() => {
    _ = new_product("apple", new_category("Fruit"))
    expect office().post("/products", `{"name":"a","code":"apple","category_id":1}`).status() == 409
    expect office().post("/products", `{"name":"a","code":"40 11","category_id":1}`).status() == 400
    expect office().post("/products", `{"name":"a","code":"4011","category_id":2}`).status() == 422
  })
}

// Products 1 to 5 are fruit. Store 1 sells them all, store 2 sells two, and store 3 sells none.
fn set_up() {
  new_products(5, new_category("Fruit"))
  restock(new_store("North"), add: [1, 2, 3, 4, 5])
  restock(new_store("South"), add: [1, 2])
  _ = new_store("West")
}

test "a new product goes on sale in all of the stores that it names, or in none" {
  with_server(() => {
    set_up()
    body = `{"name":"Fig","code":"4266","category_id":1,"store_ids":[2,3,3,9]}`
    expect office().post("/products", body).text_at("code") == "unknown_store"
    expect drawing_of(3) == ""

    id = office().post("/products", body.replace(",9", "")).int_at("id")
    expect drawing_of(1) == "Fruit[1 2 3 More[4 5 . .]] . . ."
    expect drawing_of(2) == "Fruit[1 2 {id} .] . . ." and drawing_of(3) == "{id} . . ."
  })
}

test "a removed product leaves every menu, even where it's pinned, and attendants are told" {
  with_server(() => {
    set_up()
    pin_in_place(2, 2)
    expect office().delete("/products/2").status() == 204
    expect drawing_of(1) == "Fruit[1 4 3 5] . . ." and drawing_of(2) == "1 . . ."
    expect office().get("/stores/2/moves").body.contains(`"kind":"removed","label":"c1p2"`)
    expect office().delete("/products/2").status() == 404
    expect send_range(3, add: [2]).status() == 422
  })
}

test "a product follows its new category, except where it's pinned" {
  with_server(() => {
    set_up()
    _ = new_product("basil", new_category("Herbs"))
    restock(1, add: [6])
    pin_in_place(2, 2)
    expect office().patch("/products/2", `{"category_id":2}`).text_at("name") == "c1p2"
    expect drawing_of(1) == "Fruit[1 4 3 5] Herbs[2 6 . .] . ."
    expect drawing_of(2) == "Fruit[1 2* . .] . . ."
  })
}

test "a category that gains a second product gets the slot of its first" {
  (first, second) = each((1, 2), (2, 1))
  with_server(() => {
    for name in ["c1", "c2"] { new_products(1, new_category(name)) }
    restock(new_store("North"), add: [1, 2])
    expect drawing_of(1) == "1 2 . ."
    body = json.object().put("category_id", first).finish()
    expect office().patch("/products/{second}", body).status() == 200
    expect drawing_of(1) == if first == 1 { "c1[1 2 . .] . . ." } else { ". c2[1 2 . .] . ." }
  })
}

test "an edit to a product shows on its buttons, and is checked as a new product is" {
  with_server(() => {
    set_up()
    expect office().patch("/products/1", `{"name":"Fig","picture":null}`).body
      == `{"id":1,"name":"Fig","code":"c1p1","category_id":1}`
    expect office().get("/stores/2/menu").text_at("pages.1.buttons.0.label") == "Fig"
    expect office().patch("/products/1", `{"code":"c1p2"}`).text_at("code") == "code_taken"
    expect office().patch("/products/1", `{"category_id":9}`).status() == 422
    expect office().patch("/products/1", `{"name":""}`).status() == 400
    expect office().patch("/products/9", `{}`).status() == 404
  })
}
