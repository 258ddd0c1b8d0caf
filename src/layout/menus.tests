import ./pictures { draw_menu, parse_menu, range_of }

fn arranged(before: [Str], products: [Int], pinned: [Int] = []) -> Text {
  draw_menu(parse_menu(before, pinned).arranged(range_of(products), none))
}

test "each category gets a button at home, and an empty range has no pages" {
  expect arranged([], [101, 102, 210, 220]) == "c2 c1 . .; c1: 102 101 . .; c2: 220 210 . ."
  expect arranged(["c1 . . .", "101 102 . ."], []) == ""
}

test "a category's button goes with its last product" {
  before: List<Str> = ["c2 c1 . .", "102 101 . .", "220 210 . ."]
  expect arranged(before, [101, 102]) == ". c1 . .; c1: 102 101 . ."
}

test "a lone product takes the place of its category's button, and gives it back" {
  expect arranged([". . c1 .", "102 101 . ."], [101]) == ". . 101 ."
  expect arranged([". . 101 ."], [101, 102]) == ". . c1 .; c1: 102 101 . ."
}

test "a pinned product is neither folded onto the home page nor taken off it" {
  expect arranged([". . c1 .", "102 101 . ."], [101], pinned: [101]) == ". . c1 .; c1: . 101 . ."
  expect arranged([". . 101 ."], [101, 102, 103], pinned: [101]) == "c1 . 101 .; c1: 103 102 . ."
}

test "at home, a category sells as much as all the products behind its button" {
  expect arranged(["c1 215 316 417", "110 109 . ."], [109, 110, 215, 316, 417, 518])
    == "c1 518 > 417 | 316 215 . .; c1: 110 109 . ."
}

test "the button that leads to a pinned product isn't pushed back" {
  expect arranged(["c1 215 316 417", "101 102 . ."], [101, 102, 215, 316, 417, 518], pinned: [101])
    == "c1 518 > 417 | 316 215 . .; c1: 101 102 . ."
}

test "a pin ends when its product leaves the range" {
  expect parse_menu(["101 201 . ."], pinned: [101, 201])
      .arranged(range_of([201]), none).pinned
      .keys()
    == [201]
}
