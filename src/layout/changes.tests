import ./pages { PageId }
import ./pictures { draw_menu, parse_menu, range_of }

// The pages' ids are 1; 11 and 12; and 21.
const shop: List<Str> = ["c1 c2 301 .", "150 140 130 > | 120 110 105 .", "220 210 . ."]
const products: List<Int> = [105, 110, 120, 130, 140, 150, 210, 220, 301]

fn changed(change: Change, pinned: [Int] = [], range: [Int] = products) -> Text {
  draw_menu(apply(parse_menu(shop, pinned), change, range_of(range)))
}

fn pin_at(id: ProductId, page_id: PageId, slot: Int) -> Change { :pin(id, Spot { page_id, slot }) }

test "pinning a button where it is moves nothing" {
  expect changed(:pin(110, none)) == draw_menu(parse_menu(shop))
  expect changed(pin_at(110, 12, 1), pinned: [110]) == draw_menu(parse_menu(shop))
}

test "a favorite is pinned at home, and goes back to its category when it's unpinned" {
  pinned = apply(parse_menu(shop), pin_at(150, 1, 3), range_of(products))
  expect draw_menu(pinned) == "c1 c2 301 150; c1: 120 140 130 > | . 110 105 .; c2: 220 210 . ."
  expect draw_menu(apply(pinned, :unpin(150), range_of(products))) == draw_menu(parse_menu(shop))
}

test "a button that's in a pin's way changes places with it, or pushes a slower one back" {
  expect changed(pin_at(105, 12, 0)).contains("c1: 150 140 130 > | 105 110 120 .")
  expect changed(pin_at(105, 11, 0)).contains("c1: 105 140 150 > | 120 110 130 .")
}

test "a pin is refused where it can't go" {
  expect changed(:pin(999, none)) fails :not_in_range
  expect changed(pin_at(105, 2, 0)) fails :no_such_slot
  expect changed(pin_at(105, 1, each(-1, 4))) fails :no_such_slot
  expect changed(pin_at(105, 21, 2)) fails :wrong_category
  expect changed(pin_at(105, 11, 3)) fails :slot_is_fixed
  expect changed(pin_at(105, 11, 0), pinned: [150]) fails :slot_is_fixed
  expect changed(pin_at(105, 1, 1), pinned: [210]) fails :slot_is_fixed
}

test "each page keeps a slot that More could have" {
  expect changed(pin_at(150, 12, 3), pinned: [105, 110, 120]) fails :too_many_pins
  expect changed(pin_at(150, 1, 3), pinned: [105, 210, 301]) fails :too_many_pins
}

test "a promotion is a pin on the first home page" {
  (id, slot) = (ProductId(each(products)), each(0..4))
  (before, range) = (parse_menu(shop), range_of(products))
  expect apply(before, :promote(id, slot), range) == apply(before, pin_at(id, 1, slot), range)
}

test "promoting a product that's pinned in that very place changes nothing" {
  before = parse_menu(shop, pinned: [301])
  expect apply(before, :promote(301, 2), range_of(products)) == before
}

test "a promotion doesn't move the product's own pin, at home or in its category" {
  expect changed(:promote(301, 3), pinned: [301]) fails :pinned_elsewhere
  expect changed(:promote(150, each(0, 3)), pinned: [150]) fails :pinned_elsewhere

  // The slot is the same, but the page isn't.
  two_home_pages = parse_menu(["101 201 301 > | 401 501 . ."], pinned: [401])
  range = range_of([101, 201, 301, 401, 501])
  expect apply(two_home_pages, :promote(401, 0), range) fails :pinned_elsewhere
}

test "a promotion that a pin's own rules refuse gets that refusal" {
  expect changed(:promote(999, 3)) fails :not_in_range
  expect changed(:promote(150, 4), pinned: [150]) fails :no_such_slot
  expect changed(:promote(150, 2), pinned: [150, 301]) fails :slot_is_fixed
  expect changed(:promote(150, 0), pinned: [140]) fails :slot_is_fixed
  expect changed(:promote(150, 3), pinned: [105, 210, 301]) fails :too_many_pins
}

test "a category takes the slot of the product that stood for it, and not of one that's unpinned" {
  (stand_in, joiner) = each((101, 102), (102, 101))
  before = parse_menu(["{stand_in} . . {joiner}"], pinned: [joiner])
  expect draw_menu(apply(before, :unpin(ProductId(joiner)), range_of([101, 102])))
    == "c1 . . .; c1: 102 101 . ."
}

test "the slot that a pin leaves goes to the best seller behind More" {
  before = parse_menu(["102 101 201 > | 301 405 503 ."], pinned: [101])
  expect draw_menu(apply(before, :unpin(101), range_of([101, 102, 201, 301, 405, 503])))
    == "c1 405 201 > | 301 . 503 .; c1: 102 101 . ."
}

test "nor does it take the slot of one that arrives by a merge, or from another category" {
  (stand_in, joiner) = each((101, 102), (102, 101))
  (other, change): (Int, Change) =
    each((201, :merge(201, ProductId(joiner))), (joiner, :recategorize(ProductId(joiner))))
  expect draw_menu(apply(parse_menu(["{stand_in} . . {other}"]), change, range_of([101, 102])))
    == "c1 . . .; c1: 102 101 . ."
}

fn merged_into(merged: Int, survivor: Int, pinned: [Int] = []) -> Text {
  var range = products.filter(id => id != merged)
  range.push_unique(survivor)
  changed(:merge(ProductId(merged), ProductId(survivor)), pinned, range)
}

test "a survivor that's new to the store takes over the merged product's button" {
  expect merged_into(140, 101).contains("c1: 150 101 130 > | 120 110 105 .")
}

test "a survivor from another category goes to its own, unless it inherits a pin" {
  expect merged_into(105, 201).contains("| 120 110 . .; c2: 220 210 201 .")
  expect merged_into(105, 201, pinned: [105]).contains("| 120 110 201 .; c2: 220 210 . .")
}

test "a survivor keeps its own button, unless only the other was pinned" {
  expect merged_into(140, 105).contains("c1: 150 120 130 > | . 110 105 .")
  expect merged_into(140, 105, pinned: [105, 140]).contains("c1: 150 120 130 > | . 110 105 .")
  expect merged_into(140, 105, pinned: [140]).contains("c1: 150 105 130 > | 120 110 . .")
}

test "a survivor that's on sale only leaves its button for a pin at home or in its own category" {
  removed = changed(:restock, pinned: [105], range: products.filter(id => id != 105))
  expect merged_into(105, each(210, 301), pinned: [105]) == removed
  expect merged_into(301, 210, pinned: [301]).starts_with("c1 220 210 .;")
}

test "it's the pin's page that counts, and not the merged product's category" {
  before = parse_menu(["c1 c2 . .", "101 201 . .", "202 203 . ."], pinned: [201])
  expect draw_menu(apply(before, :merge(201, 202), range_of([101, 202, 203])))
    == "101 c2 . .; c2: 202 203 . ."
  expect draw_menu(apply(before, :merge(201, 101), range_of([101, 202, 203])))
    == "c1 c2 . .; c1: . 101 . .; c2: 202 203 . ."
}
