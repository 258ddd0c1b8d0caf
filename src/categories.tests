import keys
import server/scenarios { anonymous }
import ./scene { new_category, office, with_server }

with scenarios
with Keys, keys.KeyChecks = scene.test_keys()

test "head office adds categories, each with a name of its own" {
  with_server(() => {
    id = new_category("Fruit")
    expect office().get("/categories").int_at("items.0.id") == id
    expect office().post("/categories", `{"name":"Fruit"}`).text_at("code") == "name_taken"
    expect anonymous().get("/categories").status() == 401
  })
}

test "a name has to be fit for a button" {
  with_server(() => {
    for name in ["", " ", `a\nb`, `a\u0000`, "x".repeat(101)] {
      expect office().post("/categories", "\{\"name\":\"{name}\"}").status() == 400
    }

    _ = new_category("é".repeat(100))
  })
}
