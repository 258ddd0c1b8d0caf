import keys
import server/scenarios
import ./scene { new_account, new_category, new_product, new_store, office, with_server }

with scenarios
with Keys, keys.KeyChecks = scene.test_keys()

test "head office adds products, and stores read them" {
  with_server(() => {
    (fruit, herbs) = (new_category("Fruit"), new_category("Herbs"))
    (apple, _) = (new_product("apple", fruit), new_product("basil", herbs))
    ann = new_account("ann", "manager", new_store("North"))
    expect ann.get("/products/{apple}").body
      == `{"id":1,"name":"apple","code":"apple","picture":"apple.png","category_id":1}`
    expect ann.get("/products").int_at("items.size") == 2
    expect ann.get("/products?category_id={herbs}").text_at("items.0.name") == "basil"
    expect ann.post("/products", `{"name":"a","code":"1","category_id":1}`).status() == 403
  })
}

test "a product needs a category, and a code of its own" {
  with_server(() => {
    _ = new_product("apple", new_category("Fruit"))
    expect office().post("/products", `{"name":"a","code":"apple","category_id":1}`).status() == 409
    expect office().post("/products", `{"name":"a","code":"40 11","category_id":1}`).status() == 400
    expect office().post("/products", `{"name":"a","code":"4011","category_id":2}`).status() == 422
  })
}
