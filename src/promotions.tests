import keys
import server/scenarios
import server/test_db
import ./scene {
  edit_in_sql, new_account, new_catalog, new_category, new_product, new_store, office, pin_in_place,
  restock, sell, send_merge, send_promotion, send_unpin, with_server,
}
import ./views { drawing_of, labels_on, moves_since, revisions }

with scenarios
with Keys, keys.KeyChecks = scene.test_keys()

const apples = 1
const bananas = 2
const kale = 3
const pumpkins = 5
const pecans = 8

// Stores 1 and 2 sell everything, on 6 slots and on 3, and store 3 only sells fruit.
fn set_up() {
  new_catalog([
    ("Fruit", "Apples Bananas"),
    ("Veg", "Kale Leeks Pumpkins"),
    ("Herbs", "Basil Mint"),
    ("Nuts", "Pecans Walnuts"),
  ])

  for (slots, range_size) in [(6, 9), (3, 9), (4, 2)] {
    restock(new_store("Store", slots), add: List.filled_by(range_size, at => at + 1))
  }

  expect revisions() == [1, 1, 1] and labels_on(1, "Home") == ["Fruit, Veg, Herbs, Nuts"]
  expect labels_on(2, "Home") == ["Fruit, Veg, More", "Herbs, Nuts"]
}

fn menus_and_moves(stores: [Int]) -> List<Text> {
  stores.flat_map(id => ["menu", "moves"].map(part => office().get("/stores/{id}/{part}").body))
}

const only_store_1_has_the_slot: Str =
  `{"pinned":[1],"skipped":[{"store_id":2,"code":"no_such_slot"}]}`

test "a product is pinned at home where there's such a slot, and other stores are left alone" {
  with_server(() => {
    set_up()
    others = menus_and_moves([2, 3])
    reply = send_promotion(pumpkins, slot: 4)
    expect reply.status() == 200 and reply.body == only_store_1_has_the_slot
    expect labels_on(1, "Home") == ["Fruit, Veg, Herbs, Nuts, Pumpkins"]
    expect labels_on(1, "Veg") == ["Kale, Leeks"] and moves_since(1, 1) == ["Pumpkins moved"]
    expect revisions() == [2, 1, 1] and menus_and_moves([2, 3]) == others
  })
}

test "a store that already has the promoted pin counts as pinned, and nothing changes" {
  with_server(() => {
    set_up()
    _ = send_promotion(pumpkins, slot: 4)
    before = menus_and_moves([1, 2, 3])
    reply = send_promotion(pumpkins, slot: 4)
    expect reply.status() == 200 and reply.body == only_store_1_has_the_slot
    expect menus_and_moves([1, 2, 3]) == before
  })
}

test "a promotion takes the slot of a category's button, but not of More" {
  with_server(() => {
    set_up()
    _ = send_promotion(pumpkins, slot: 4)
    expect send_promotion(pecans, slot: 2).body
      == `{"pinned":[1],"skipped":[{"store_id":2,"code":"slot_is_fixed"}]}`
    expect labels_on(1, "Home") == ["Fruit, Veg, Pecans, Walnuts, Pumpkins, Herbs"]
    expect revisions() == [3, 1, 1]
  })
}

test "when a promotion overfills a home page, its slowest seller is pushed back" {
  with_server(() => {
    set_up()
    for (product, count) in [(apples, 5), (bananas, 40), (kale, 10)] { sell(2, product, count) }
    expect send_promotion(apples, slot: 0).body == `{"pinned":[1,2,3],"skipped":[]}`
    expect labels_on(2, "Home") == ["Apples, Bananas, More", "Herbs, Nuts, Veg"]
    expect labels_on(3, "Home") == ["Apples, Bananas"]
    expect revisions() == [2, 2, 2]
  })
}

test "a store's other promotions don't stop one in another slot" {
  with_server(() => {
    set_up()
    for (product, slot) in [(pumpkins, 4), (pecans, 2)] { _ = send_promotion(product, slot) }
    expect send_promotion(apples, slot: 0).body == `{"pinned":[1,2,3],"skipped":[]}`
    expect revisions() == [4, 2, 2]
  })
}

test "a promotion is then an ordinary pin, which the store's manager can end" {
  with_server(() => {
    set_up()
    _ = send_promotion(pumpkins, slot: 4)
    expect send_unpin(1, pumpkins, by: new_account("ann", "manager", 1)).body == `{"revision":3}`
    expect labels_on(1, "Veg") == ["Kale, Leeks, Pumpkins"]
  })
}

test "a store that starts selling a product later doesn't get its promotion" {
  with_server(() => {
    set_up()
    _ = send_promotion(apples, slot: 0)
    quinces = new_product("Quinces", 1)
    expect send_promotion(quinces, slot: 1).body == `{"pinned":[],"skipped":[]}`
    expect revisions() == [2, 2, 2]
    restock(3, add: [quinces])
    expect drawing_of(3) == "1* Fruit[2 10 . .] . ."
  })
}

test "a promotion changes nothing without a slot from 0 to 199, a product and head office's role" {
  with_server(() => {
    set_up()
    before = menus_and_moves([1, 2, 3])
    expect office().post("/products/{kale}/promote", "\{}").status() == 400
    for slot in [-1, 200] { expect send_promotion(kale, slot).status() == 400 }
    expect send_promotion(999, slot: 3).status() == 404
    expect send_promotion(kale, slot: 3, by: new_account("ann", "manager", 1)).status() == 403
    expect menus_and_moves([1, 2, 3]) == before
  })
}

test "a product that was removed or merged away can't be promoted" {
  with_server(() => {
    set_up()
    expect office().delete("/products/{kale}").status() == 204
    expect send_merge(apples, into: bananas).status() == 200
    expect send_promotion(kale, slot: 0).status() == 404
      and send_promotion(apples, slot: 0).status() == 404
  })
}

test "a store's own pin isn't moved by a promotion, and doesn't stop the stores after it" {
  with_server(() => {
    set_up()
    pin_in_place(1, apples)
    before = menus_and_moves([1])
    expect send_promotion(apples, slot: 1).body
      == `{"pinned":[2,3],"skipped":[{"store_id":1,"code":"pinned_elsewhere"}]}`
    expect menus_and_moves([1]) == before and drawing_of(3) == "2 1* . ."
  })
}

test "a store whose menu was damaged from outside is skipped, and the log names it" {
  is_unreadable = each(false, true)
  with_server(() => {
    set_up()
    if is_unreadable {
      edit_in_sql("update store set slots_per_page = 2 where id = 2")
    } else {
      edit_in_sql("update store set next_page_id = 0 where id = 2")
    }

    since = scenarios.checkpoint()
    expect send_promotion(apples, slot: 0).body
      == `{"pinned":[1,3],"skipped":[{"store_id":2,"code":"damaged_menu"}]}`
    expect since.was_logged("Store 2 has a damaged menu.")
    expect test_db.rows("select revision from store order by id") == [["2"], ["1"], ["2"]]
  })
}

test "the last slot of the largest page can be promoted to" {
  with_server(() => {
    _ = new_product("Figs", new_category("Fruit"))
    restock(new_store("Store", slots: 200), add: [1])
    expect send_promotion(1, slot: 199).body == `{"pinned":[1],"skipped":[]}`
    expect drawing_of(1) == ". ".repeat(199) + "1*"
  })
}

test "a promotion that's sent again with its key gets the first reply, and isn't done again" {
  with_server(() => {
    set_up()
    retrying = office().with_header("idempotency-key", "k")
    first = send_promotion(pumpkins, slot: 4, by: retrying).body
    expect send_unpin(1, pumpkins).int_at("revision") == 3
    expect send_promotion(pumpkins, slot: 4, by: retrying).body == first
    expect revisions() == [3, 1, 1]
  })
}
