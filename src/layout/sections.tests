import ./pages { ProductId }
import ./pictures { draw, parse_section }

// Pages have four slots. A product's pace is its tens, so 51 and 52 tie, and 60 outsells both.
fn arranged(before: Str, products: [Int], held: [Int] = []) -> Text {
  entries = products.map(id => Entry {
    button: :product(ProductId(id)),
    pace: id / 10,
    is_held: held.has(id),
  })

  var next_page_id = PageId(100)
  draw(arrange(none, parse_section(before), entries, 4, edit next_page_id))
}

test "a new section has its best sellers at the front" {
  expect arranged("", []) == ""
  expect arranged("", [10, 30, 20, 40]) == "40 30 20 10"
  expect arranged("", [10, 20, 30, 40, 50, 60, 70, 80]) == "80 70 60 > | 50 40 30 > | 20 10 . ."
}

test "a page isn't shuffled when a product leaves or arrives" {
  expect arranged("10 20 30 40", [10, 30, 40]) == "10 . 30 40"
  expect arranged("10 . 30 40", [10, 30, 40, 90]) == "10 90 30 40"
}

test "a full page is divided, and its slowest sellers move" {
  expect arranged("40 10 20 30", [10, 20, 30, 40, 50]) == "40 50 > 30 | 20 10 . ."
  expect arranged("40 10 20 30", [1, 10, 20, 30, 40]) == "40 > 20 30 | 10 1 . ."
}

test "a held button stays, however slowly it sells" {
  expect arranged("40 10 20 30", [10, 20, 30, 40, 50], held: [10]) == "40 10 50 > | 30 20 . ."
}

test "a newcomer only displaces a button that it outsells" {
  expect arranged("11 12 13 > | 14 15 . .", [10, 11, 12, 13, 14, 15]) == "11 12 13 > | 14 15 10 ."
  expect arranged("30 20 40 > | 11 12 . .", [11, 12, 20, 30, 40, 50]) == "30 50 40 > | 11 12 20 ."
}

test "a gap goes to a newcomer, or else to the best seller behind it" {
  expect arranged("10 20 30 > | 40 60 50 .", [1, 10, 30, 40, 50, 60]) == "10 1 30 > | 40 60 50 ."
  expect arranged("10 20 30 > | 40 60 50 .", [10, 30, 40, 50, 60]) == "10 60 30 > | 40 . 50 ."
}

test "among equal sellers, a gap is filled from the last page" {
  expect arranged("1 2 3 > | 4 5 6 > | 7 8 9 .", [2, 3, 4, 5, 6, 7, 8, 9])
    == "7 2 3 > | 4 5 6 > | . 8 9 ."
}

test "a nearly empty page is folded away, unless a button is held on it" {
  expect arranged("10 20 30 > | 40 50 . .", [10, 20, 30, 40]) == "10 20 30 40"
  expect arranged("10 20 30 > | 40 50 . .", [10, 30, 40, 50]) == "10 50 30 40"
  expect arranged("10 20 30 > | 40 50 . .", [10, 40, 50], held: [50]) == "10 40 . > | . 50 . ."
}

test "a page with nothing left but More is dropped" {
  expect arranged("1 2 3 > | 4 5 6 > | 7 8 . .", [1, 8], held: [8]) == "1 . . > | . 8 . ."
  expect arranged("1 2 3 > | 4 5 6 > | 7 8 . .", [8], held: [8]) == ". 8 . ."
}

test "sales alone move nothing" {
  expect arranged("1 2 3 > | 80 90 . .", [1, 2, 3, 80, 90]) == "1 2 3 > | 80 90 . ."
}
