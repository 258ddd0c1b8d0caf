import ./pictures { parse_menu }

test "an empty menu, and one with pins and several pages, are intact" {
  expect is_intact(parse_menu([]))
  expect is_intact(parse_menu(["201 301 401 > | c1 . . .", "> 101 . . | . 102 . ."], pinned: [
    201, 102,
  ]))
}

test "a button that's shown twice is damage" {
  expect not is_intact(parse_menu([
    each("101 101 . .", "101 . > > | 201 . . .", "101 . . > | 101 . . ."),
  ]))
}

test "a pin or a category that has no button is damage" {
  expect not is_intact(parse_menu(["101 . . ."], pinned: [102]))
  expect not is_intact(parse_menu(["201 . . .", "101 102 . ."]))
}

test "a page on which every slot is held is damage" {
  expect not is_intact(parse_menu(["c1 201 301 401", "101 . . ."], pinned: [101, 201, 301, 401]))
}

test "page ids that are out of order, or have yet to be handed out, are damage" {
  menu = parse_menu(["101 . . > | 201 . . ."])
  expect not is_intact(Menu { ..menu, pages: menu.pages.reversed() })
  expect not is_intact(Menu { ..menu, next_page_id: 2 })
}
