import ./pictures { parse_menu }

test "taps count each More, the category and the product itself" {
  found = locate(parse_menu(["201 . . > | . c1 . .", "101 . . > | . . 102 ."]))
  expect found.map((_, place) => place.taps) == [1, 2, 3, 4]
  expect found.get(:product(102))
    == Place { page_id: 12, category: 1, page_number: 2, slot: 2, taps: 4 }
}

test "moves list what came, went, moved or is reached another way, and nothing else" {
  before = locate(parse_menu(["c1 201 301 > | 401 . . .", "101 . . ."]))
  after = locate(parse_menu(["501 201 . > | 401 c1 . .", "101 . . ."]))
  expect moves_between(before, after).map(move => "{move.button} {move.kind}")
    == ["product(301) removed", "product(501) added", "category(1) moved", "product(101) rerouted"]
  expect moves_between(before, before).is_empty()
}
