import keys
import server/scenarios
import ./scene { new_account, new_category, new_products, new_store, office, with_server }

with scenarios
with Keys, keys.KeyChecks = scene.test_keys()

test "a store's manager chooses its range" {
  with_server(() => {
    new_products(3, new_category("Fruit"))
    ann = new_account("ann", "manager", new_store("North"))
    expect ann.patch("/stores/1/range", `{"add":[1,2,2]}`).int_at("revision") == 1
    expect ann.patch("/stores/1/range", `{"add":[2,3],"remove":[1,99]}`).int_at("revision") == 2

    range = ann.get("/stores/1/range")
    expect range.int_at("items.size") == 2 and range.int_at("items.0.id") == 2
    expect office().get("/stores/{new_store("South")}/range").int_at("items.size") == 0
    expect ann.patch("/stores/2/range", `{"add":[1]}`).status() == 404
    for role in ["attendant", "checkout"] {
      expect new_account(role, role, 1).patch("/stores/1/range", `{"add":[1]}`).status() == 403
    }
  })
}

test "a change of range that's refused leaves it as it was" {
  with_server(() => {
    new_products(2, new_category("Fruit"))
    path = "/stores/{new_store("North")}/range"
    _ = office().patch(path, `{"add":[1]}`)
    before = office().get(path).body
    expect office().patch(path, `{"add":[2,99],"remove":[1]}`).text_at("code") == "unknown_product"
    expect office().patch(path, `{"add":[2],"remove":[2]}`).status() == 400
    expect office().get(path).body == before
  })
}
