import keys
import tasks
import server/scenarios
import ./scene {
  new_category, new_products, new_store, pin_in_place, restock, send_pin, send_unpin, with_server,
}
import ./views { drawing_of }

with scenarios
with Keys, keys.KeyChecks = scene.test_keys()

// Store 1 sells four of the five fruits. Their page is 1, and the home page is 2.
fn set_up() {
  new_products(5, new_category("Fruit"))
  restock(new_store("North"), add: [1, 2, 3, 4])
}

const last_slot_at_home = Spot { page_id: 2, slot: 3 }

test "a pinned button stays put when its page is divided" {
  with_server(() => {
    set_up()
    pin_in_place(1, 4)
    restock(1, add: [5])
    expect drawing_of(1) == "Fruit[1 2 More[3 5 . .] 4*] . . ."
  })
}

test "a favorite stays at home until it's unpinned or leaves the range" {
  with_server(() => {
    set_up()
    expect send_pin(1, 2, last_slot_at_home).int_at("revision") == 2
    expect drawing_of(1) == "Fruit[1 . 3 4] . . 2*"
    expect send_unpin(1, 2).int_at("revision") == 3
    expect drawing_of(1) == "Fruit[1 2 3 4] . . ."

    _ = send_pin(1, 2, last_slot_at_home)
    restock(1, remove: [2])
    expect send_pin(1, 2, last_slot_at_home).text_at("code") == "not_in_range"
    restock(1, add: [2])
    expect drawing_of(1) == "Fruit[1 2 3 4] . . ."
  })
}

test "when two products are pinned to one slot at once, only one gets it" {
  with_server(() => {
    set_up()
    statuses = tasks.map_index(2, i => send_pin(1, i + 1, last_slot_at_home).status())
    expect statuses.sorted() == [200, 409]
    expect drawing_of(1)
      == if statuses[0] == 200 { "Fruit[. 2 3 4] . . 1*" } else { "Fruit[1 . 3 4] . . 2*" }
  })
}
