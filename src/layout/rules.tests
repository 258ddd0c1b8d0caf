import ./pictures { menu_of, range_of }

fn passes(sections: [Str], products: [Int]) -> Bool {
  is_sound(menu_of(sections), range_of(products))
}

test "sound menus pass" {
  expect passes([], [])
  expect passes(["201 . . > | c1 . . .", "> 101 . . | . 102 . ."], [101, 102, 201])
}

test "a product that can't be reached is noticed" {
  expect not passes(["101 . . ."], [101, 102])
  expect not passes(["101 . . . | 102 . . ."], [101, 102])
  expect not passes(["101 . . .", "102 . . ."], [101, 102])
  expect not passes(["101 . . .", "102 c1 . ."], [101, 102])
}

test "a button that leads nowhere is noticed" {
  expect not passes(["101 102 . ."], [101])
  expect not passes(["101 c1 . ."], [101])
  expect not passes(["101 c1 . .", ". . . ."], [101])
  expect not passes(["101 . . >"], [101])
  expect not passes(["101 . . > | . . . > | 102 . . ."], [101, 102])
}

test "a second button for a product, or one too many for a page, is noticed" {
  expect not passes(["101 101 . ."], [101])
  expect not passes(["101 201 301 401 501"], [101, 201, 301, 401, 501])
}

test "a pin that has moved or been lost is noticed" {
  (before, range) = (menu_of(["101 201 . ."], pinned: [101]), range_of([101, 201]))
  expect keeps_pins(before, menu_of(["101 . 201 ."], pinned: [101]), range, none)
  expect keeps_pins(before, menu_of(["201 101 . ."]), range, 101)
  expect not keeps_pins(before, menu_of(["201 101 . ."], pinned: [101]), range, 201)
  expect not keeps_pins(before, menu_of(["> 201 . . | 101 . . ."], pinned: [101]), range, none)
  expect not keeps_pins(before, menu_of(["101 201 . ."]), range, none)
}
