import ./changes
import ./pages { PageId }
import ./pictures { draw_menu, parse_menu, range_of }
import ./previews
import ./requests { Change }

// 150 is pinned at home, so category 1 has a pace of 33. Category 2 leads to a pin.
const start: List<Str> = [
  "150 334 401 > | c1 c2 502 .",
  "101 102 103 > | 109 118 . .",
  "201 202 203 > | 208 209 . .",
]

const products: List<Int> = [150, 334, 401, 502, 101, 102, 103, 109, 118, 201, 202, 203, 208, 209]

// Each swap is the page and slot of `forward`, and then of `back`.
fn refreshed(chosen: [(Int, Int, Int, Int)]) -> Text {
  change = Change.refresh(chosen.map(each => Swap {
    forward: Spot { page_id: PageId(each.0), slot: each.1 },
    back: Spot { page_id: PageId(each.2), slot: each.3 },
  }))

  draw_menu(changes.apply(parse_menu(start, pinned: [150, 201]), change, range_of(products)))
}

test "buttons exchange pages and slots, at home and in a category, even one that has a pin" {
  expect refreshed([(2, 0, 1, 2), (12, 1, 11, 0), (22, 0, 21, 2)])
    == "150 334 c1 > | 401 c2 502 .; c1: 118 102 103 > | 109 101 . .; c2: 201 202 208 > | 203 209 . ."
}

test "a category's pace leaves out a product that's pinned at home" {
  expect refreshed([(2, 0, 1, 1)]) fails Refusal.no_saving
}

test "a swap can't name More, a gap, a slot that isn't there, a pin or the way to one" {
  bad = each(
    (12, 0, 11, 3),
    (12, 2, 11, 0),
    (12, 4, 11, 0),
    (12, -1, 11, 0),
    (13, 0, 11, 0),
    (22, 0, 21, 0),
    (2, 1, 1, 2),
  )

  expect refreshed([bad]) fails Refusal.bad_swap
}

test "a bad swap is the reason for a refusal, even after one that saves nothing" {
  expect refreshed([(2, 0, 1, 1), (11, 1, 11, 0)]) fails Refusal.bad_swap
}

test "a refresh isn't made or previewed on a menu that any other change would mend" {
  (home, fruit) = each(
    ("c1 201 . .", "101 102 . >"),
    ("c1 . . .", "101 102 . ."),
    ("c1 . . .", "101 102 201 ."),
    ("c1 201 202 .", "101 102 . ."),
  )

  (menu, range) = (parse_menu([home, fruit]), range_of([101, 102, 201]))
  expect changes.can_apply(menu, :restock, range)
  expect not changes.can_apply(menu, :refresh([]), range)
  expect not previews.can_propose(menu, range)
}
