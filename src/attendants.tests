import keys
import server/scenarios
import ./greengrocers
import ./scene {
  new_account, new_category, new_product, new_store, office, pin_in_place, restock, sell,
  with_server,
}
import ./views { moves_since, revisions, summarize_moves }

with scenarios
with Keys, keys.KeyChecks = scene.test_keys()

// Store 1's Fruit page is full at revision 1, and divided at revision 2.
fn set_up() -> scenarios.TestClient {
  fruit = new_category("Fruit")
  for name in ["Pear", "apple", "Fig", "Kiwi", "Lime"] { _ = new_product(name, fruit) }
  restock(new_store("North"), add: [1, 2, 3, 4])
  restock(1, add: [5])
  new_account("al", "attendant", 1)
}

test "an attendant gets the taps to each product, by name" {
  with_server(() => {
    al = set_up()
    sell(1, 2, 7)
    pin_in_place(1, 2)
    taps = al.get("/stores/1/taps")
    expect taps.json_at("products.0")
      == `{"product_id":2,"name":"apple","code":"apple","sales":7,"pace":7,"is_pinned":true,`
        + `"at":{"title":"Fruit","page_number":1,"page_id":1,"slot":1,"taps":2}}`
    expect List.filled_by(
      5,
      i => "{taps.text_at("products.{i}.name")} {taps.int_at("products.{i}.at.taps")}",
    ) == ["apple 2", "Fig 2", "Kiwi 3", "Lime 3", "Pear 2"]
  })
}

test "an attendant gets the moves since a revision, with where each button was and is" {
  with_server(() => {
    moves = set_up().get("/stores/1/moves?since=1")
    expect summarize_moves(moves) == ["Lime added", "Kiwi moved"]
    expect moves.json_at("items.1.was_at")
      == `{"title":"Fruit","page_number":1,"page_id":1,"slot":3,"taps":2}`
    expect moves.json_at("items.1.now_at")
      == `{"title":"Fruit","page_number":2,"page_id":3,"slot":0,"taps":3}`
  })
}

test "moves come newest first, a page at a time, and include a category's button" {
  with_server(() => {
    al = set_up()
    restock(1, remove: [1, 2, 3, 4])
    first = al.get("/stores/1/moves?limit=5")
    expect summarize_moves(first)
      == ["Lime moved", "Kiwi removed", "Fig removed", "apple removed", "Pear removed"]
    expect summarize_moves(al.get("/stores/1/moves?limit=2&after={first.text_at("next")}"))
      == ["Fruit removed", "Lime added"]
  })
}

test "moves keep the names of their time" {
  with_server(() => {
    greengrocers.pin_cherries()
    expect office().patch("/products/3", `{"name":"Radishes","category_id":2}`).status() == 200
    expect office().put("/categories/2", `{"name":"Greens"}`).status() == 200
    expect revisions() == [4, 3, 1]

    moves = office().get("/stores/2/moves?since=1")
    expect summarize_moves(moves) == ["Radishes moved"]
    expect moves.text_at("items.0.was_at.title") == "Fruit"
    expect moves.text_at("items.0.now_at.title") == "Veg"
    expect moves_since(2, 0).has("Cherries added")
  })
}

test "the list of taps ignores case, but puts an accented letter after z" {
  with_server(() => {
    greengrocers.pin_cherries()
    added = [
      new_product("Äpfel", 1, code: "1"),
      new_product("Zucchini", 2),
      new_product("beans", 2),
    ]
    restock(3, add: added + [5])
    taps = office().get("/stores/3/taps")
    expect List.filled_by(taps.int_at("products.size"), at => taps.text_at("products.{at}.name"))
      == ["beans", "Kale", "Leeks", "Zucchini", "Äpfel"]
  })
}
