import ./pictures { parse_menu, range_of }

fn passes(sections: [Str], products: [Int]) -> Bool {
  is_sound(parse_menu(sections), range_of(products))
}

test "sound menus pass" {
  expect passes([], [])
  expect passes(["201 . . > | c1 . . .", "> 101 . . | . 102 . ."], [101, 102, 201])
}

test "a product that can't be reached is noticed" {
  expect not passes(["101 . . ."], [101, 102])
  expect not passes(["101 . . . | 102 . . ."], [101, 102])
  expect not passes(["101 . . .", "102 . . ."], [101, 102])
  expect not passes(["101 . . .", "102 c1 . ."], [101, 102])
}

test "a button that leads nowhere is noticed" {
  expect not passes(["101 102 . ."], [101])
  expect not passes(["101 c1 . ."], [101])
  expect not passes(["101 c1 . .", ". . . ."], [101])
  expect not passes(["101 . . >"], [101])
  expect not passes(["101 . . > | . . . > | 102 . . ."], [101, 102])
}

test "a second button for a product, or one too many for a page, is noticed" {
  expect not passes(["101 101 . ."], [101])
  expect not passes(["101 201 301 401 501"], [101, 201, 301, 401, 501])
}

test "a pin that has moved or been lost is noticed" {
  (before, range) = (parse_menu(["101 201 . ."], pinned: [101]), range_of([101, 201]))
  expect keeps_pins(before, parse_menu(["101 . 201 ."], pinned: [101]), range, none)
  expect keeps_pins(before, parse_menu(["201 101 . ."]), range, 101)
  expect not keeps_pins(before, parse_menu(["201 101 . ."], pinned: [101]), range, 201)
  expect not keeps_pins(before, parse_menu(["> 201 . . | 101 . . ."], pinned: [101]), range, none)
  expect not keeps_pins(before, parse_menu(["101 201 . ."]), range, none)
}

// Product 101 is pinned in both menus.
fn keeps_101(before: Menu, after: Menu) -> Bool { keeps_pins(before, after, range_of([101]), none) }

test "a category button that has moved, and leads to a pin, is noticed" {
  before = parse_menu(["c1 . . .", "101 . . ."], pinned: [101])
  expect keeps_101(before, before)
  expect not keeps_101(before, parse_menu([". c1 . .", "101 . . ."], pinned: [101]))
  expect not keeps_101(before, parse_menu(["201 . . > | c1 . . .", "101 . . ."], pinned: [101]))
}

test "a page that's put in front of a pin is noticed, and one that's dropped is allowed" {
  nearer = parse_menu(["c1 . . .", "101 . . ."], pinned: [101])
  at = each(0, 1)
  var further = copy nearer
  further.pages.insert(at, Page { id: 99, category: nearer.pages[at].category, slots: [:more] })
  expect not keeps_101(nearer, further)
  expect keeps_101(further, nearer)
}
