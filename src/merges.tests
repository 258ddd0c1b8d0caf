import keys
import server/scenarios { Reply }
import ./greengrocers
import ./scene {
  new_category, new_products, new_store, office, pin_in_place, restock, sell, send_merge, send_pin,
  send_range, send_unpin, with_server,
}
import ./views { drawing_of, revision_of, revisions, sales_and_pace }

with scenarios
with Keys, keys.KeyChecks = scene.test_keys()

test "each store that sold the merged product sells the survivor, with one button" {
  with_server(() => {
    new_products(4, new_category("Fruit"))
    restock(new_store("Sold one"), add: [1, 2, 3])
    restock(new_store("Sold both"), add: [1, 2, 3, 4])
    restock(new_store("Pinned one"), add: [1, 2, 3, 4])
    restock(new_store("Sold neither"), add: [2, 3])
    pin_in_place(3, 1)

    expect send_merge(1, into: 4).int_at("id") == 4
    expect drawing_of(1) == "Fruit[4 2 3 .] . . ."
    expect drawing_of(2) == "Fruit[. 2 3 4] . . ."
    expect drawing_of(3) == "Fruit[4* 2 3 .] . . ."
    expect drawing_of(4) == "Fruit[2 3 . .] . . ."
    expect office().get("/products/1").status() == 404
  })
}

test "a survivor that a store sells doesn't leave its category for a pin on another's page" {
  with_server(() => {
    greengrocers.merge_tomatoes()
    expect drawing_of(1) == "Fruit[1 2 . . . .] Veg[4 5 6 . . .] . . . ."
    expect drawing_of(2) == "Fruit[1 2 6* . . .] Veg[4 5 . . . .] . . . ."
    expect drawing_of(3) == "Fruit[1 2 . . . .] Veg[4 5 . . . .] . . 6* ."
    for store in 1..=3 { expect revision_of(store) == 3 }

    moves = office().get("/stores/1/moves?since=2")
    expect moves.int_at("items.size") == 1 and moves.int_at("items.0.product_id") == 3
    expect moves.text_at("items.0.kind") == "removed"
  })
}

fn names_survivor(reply: Reply, survivor: Int) -> Bool {
  reply.status() == 409
    and reply.text_at("code") == "merged_product"
    and reply.text_at("error").contains("into product {survivor}.")
}

test "dropping or unpinning a merged id is refused while the store sells its survivor" {
  with_server(() => {
    greengrocers.merge_tomatoes()
    menus = [1, 3].map(store => office().get("/stores/{store}/menu").body)
    expect names_survivor(send_unpin(3, 3), 6)
    expect names_survivor(send_range(1, remove: [4, 3]), 6)
    expect send_unpin(3, 999).status() == 200
    restock(1, remove: [999])
    expect [1, 3].map(store => office().get("/stores/{store}/menu").body) == menus

    restock(2, remove: [6])
    expect revision_of(2) == 4
    restock(2, remove: [3])
    expect send_unpin(2, 3).status() == 200 and revision_of(2) == 4
  })
}

test "a merged id is judged by its present survivor, and by the range before the request" {
  with_server(() => {
    greengrocers.merge_tomatoes()
    expect send_merge(6, into: 5).status() == 200
    expect names_survivor(send_range(1, remove: [5, 3]), 5)
    restock(1, remove: [5])
    restock(1, add: [5], remove: [3])
    expect names_survivor(send_unpin(1, 3), 5)
  })
}

// Onions go into Kale, and then Bananas into Apples.
fn merge_onions_and_bananas() {
  greengrocers.pin_cherries()
  expect send_merge(6, into: 4).status() == 200 and send_merge(2, into: 1).status() == 200
  expect revisions() == [4, 3, 1]
}

test "the lowest merged id is the one that's named, and ahead of an unknown product" {
  with_server(() => {
    merge_onions_and_bananas()
    reply = send_range(1, add: [999], remove: [6, 2])
    expect reply.status() == 409 and reply.text_at("code") == "merged_product"
    expect reply.text_at("error") == "Product 2 was merged into product 1."
    expect revisions() == [4, 3, 1]
  })
}

test "a merged id can't be added to a range, or pinned" {
  with_server(() => {
    merge_onions_and_bananas()
    (added, pinned) = (send_range(1, add: [2]), send_pin(1, 2))
    expect added.status() == 422 and added.text_at("code") == "unknown_product"
    expect pinned.status() == 409 and pinned.text_at("code") == "not_in_range"
    expect revisions() == [4, 3, 1]
  })
}

test "sales follow a product through two merges, even if they're reported late" {
  with_server(() => {
    new_products(3, new_category("Fruit"))
    restock(new_store("North"), add: [3])
    sell(1, 1, 1)
    sell(1, 3, 20)
    expect send_merge(1, into: 2).status() == 200 and send_merge(2, into: 3).status() == 200
    sell(1, 1, 300)
    sell(1, 2, 4_000)
    expect sales_and_pace(1, 3).0 == 4_321
    expect office().delete("/products/3").status() == 204
  })
}

test "a merge needs two products that both still exist" {
  with_server(() => {
    new_products(2, new_category("Fruit"))
    expect send_merge(1, into: 1).status() == 400
    expect send_merge(1, into: 2).status() == 200
    expect send_merge(1, into: 2).status() == 404
    expect send_merge(2, into: 1).text_at("code") == "unknown_product"
  })
}
