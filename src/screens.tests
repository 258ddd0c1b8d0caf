import keys
import server/scenarios { kill, start }
import ./scene { new_category, new_products, new_store, office, restock, with_server }
import ./views { drawing_of }

with scenarios
with Keys, keys.KeyChecks = scene.test_keys()

test "a menu has all that a checkout needs to draw it" {
  with_server(() => {
    new_products(5, new_category("Fruit"))
    store = new_store("North")
    expect office().get("/stores/{store}/menu").body
      == `{"revision":0,"slots_per_page":4,"pages":[]}`

    restock(store, add: [1, 2, 3, 4, 5])
    menu = office().get("/stores/{store}/menu")
    expect menu.json_at("pages.0.buttons")
      == `[{"slot":0,"kind":"category","label":"Fruit","opens_page":1,"category_id":1}]`
    expect menu.text_at("pages.0.title") == "Home" and menu.text_at("pages.1.title") == "Fruit"
    expect menu.json_at("pages.1.buttons.0")
      == `{"slot":0,"kind":"product","label":"c1p1","product_id":1,`
        + `"code":"c1p1","picture":"c1p1.png","is_pinned":false}`
    expect menu.json_at("pages.1.buttons.3")
      == `{"slot":3,"kind":"more","label":"More","opens_page":2}`
  })
}

test "pages are divided and folded as the range changes, and outlast a restart" {
  with_server(() => {
    new_products(6, new_category("Fruit"))
    store = new_store("North")
    restock(store, add: [1, 2, 3, 4])
    expect drawing_of(store) == "Fruit[1 2 3 4] . . ."
    restock(store, add: [5, 6])
    expect drawing_of(store) == "Fruit[1 2 3 More[4 5 6 .]] . . ."

    kill()
    start([])
    restock(store, remove: [2])
    expect drawing_of(store) == "Fruit[1 4 3 More[. 5 6 .]] . . ."
    restock(store, remove: [5])
    expect drawing_of(store) == "Fruit[1 4 3 6] . . ."
    restock(store, remove: [1, 3, 4])
    expect drawing_of(store) == "6 . . ."
    restock(store, remove: [6])
    expect drawing_of(store) == ""
  })
}

test "the revision only goes up if the menu has changed" {
  with_server(() => {
    new_products(2, new_category("Fruit"))
    path = "/stores/{new_store("North")}/range"
    expect office().patch(path, `{"add":[1]}`).int_at("revision") == 1
    expect office().patch(path, `{"add":[1],"remove":[2]}`).int_at("revision") == 1
  })
}
