import keys
import tasks
import server/scenarios
import ./scene { new_category, new_products, new_store, office, pin_in_place, restock, with_server }
import ./views { drawing_of }

with scenarios
with Keys, keys.KeyChecks = scene.test_keys()

// Store 1 sells four of the five fruits. Their page is 1, and the home page is 2.
fn set_up() {
  new_products(5, new_category("Fruit"))
  restock(new_store("North"), add: [1, 2, 3, 4])
}

fn pin_at_home(product: Int) -> scenarios.Reply {
  at = json.object().put("page_id", 2).put("slot", 3)
  office()
    .post("/stores/1/pins", json.object().put("product_id", product).object("at", at).finish())
}

test "a pinned button stays put when its page is divided" {
  with_server(() => {
    set_up()
    pin_in_place(1, 4)
    restock(1, add: [5])
    expect drawing_of(1) == "Fruit[1 2 More[3 5 . .] 4*] . . ."
  })
}

test "a favorite stays at home until it's unpinned or leaves the range" {
  with_server(() => {
    set_up()
    expect pin_at_home(2).int_at("revision") == 2
    expect drawing_of(1) == "Fruit[1 . 3 4] . . 2*"
    expect office().delete("/stores/1/pins/2").int_at("revision") == 3
    expect drawing_of(1) == "Fruit[1 2 3 4] . . ."

    _ = pin_at_home(2)
    restock(1, remove: [2])
    expect pin_at_home(2).text_at("code") == "not_in_range"
    restock(1, add: [2])
    expect drawing_of(1) == "Fruit[1 2 3 4] . . ."
  })
}

test "when two products are pinned to one slot at once, only one gets it" {
  with_server(() => {
    set_up()
    statuses = tasks.map_index(2, i => pin_at_home(i + 1).status())
    expect statuses.sorted() == [200, 409]
    expect drawing_of(1)
      == if statuses[0] == 200 { "Fruit[. 2 3 4] . . 1*" } else { "Fruit[1 . 3 4] . . 2*" }
  })
}
