import json
import keys
import server/scenarios { anonymous }
import ./scene {
  new_category, new_products, new_store, office, pin_in_place, restock, send_unpin, with_server,
}
import ./views { drawing_of }

with scenarios
with Keys, keys.KeyChecks = scene.test_keys()

test "head office adds categories, each with a name of its own" {
  with_server(() => {
    id = new_category("Fruit")
    expect office().get("/categories").int_at("items.0.id") == id
    expect office().post("/categories", `{"name":"Fruit"}`).text_at("code") == "name_taken"
    expect anonymous().get("/categories").status() == 401
  })
}

test "two names are only the same if they're spelled exactly alike" {
  with_server(() => {
    _ = new_category("Fruit")
    expect ["fruit", "Fruit ", "Fruit"].map(
      name => office().post("/categories", json.object().put("name", name).finish()).status()
    ) == [201, 201, 409]
  })
}

test "a name has to be fit for a button" {
  with_server(() => {
    for name in ["", " ", `a\nb`, `a\u0000`, "x".repeat(101)] {
      expect office().post("/categories", "\{\"name\":\"{name}\"}").status() == 400
    }

    _ = new_category("é".repeat(100))
  })
}

test "a category's button stays where it is when it's renamed" {
  with_server(() => {
    new_products(2, new_category("Fruit"))
    restock(new_store("North"), add: [1, 2])
    expect office().put("/categories/1", `{"name":"Apples"}`).status() == 200
    expect drawing_of(1) == "Apples[1 2 . .] . . ."
    expect office().put("/categories/{new_category("Herbs")}", `{"name":"Apples"}`).status() == 409
    expect office().put("/categories/9", `{"name":"Nuts"}`).status() == 404
  })
}

test "a category can't be removed while a product or a pin is in it" {
  with_server(() => {
    new_products(2, new_category("Fruit"))
    restock(new_store("North"), add: [1, 2])
    pin_in_place(1, 1)
    expect office().delete("/categories/1").text_at("error") == "Product 1 is in that category."

    _ = new_category("Salad")
    for id in [1, 2] { _ = office().patch("/products/{id}", `{"category_id":2}`) }
    expect office().delete("/categories/1").text_at("error")
      == "Store 1 has a pin in that category."

    _ = send_unpin(1, 1)
    expect office().delete("/categories/1").status() == 204
    expect office().delete("/categories/1").status() == 404
  })
}
