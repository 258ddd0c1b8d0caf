// What attendants are told: where each button is, and which have moved.
import sql { Row }
import ./menus { Menu }
import ./pages { Button, CategoryId, Page, PageId }
import ./promises

part proofs/places

// `page_number` counts from 1 within the section, and `taps` includes the tap on the button itself.
pub data Place { page_id: PageId, category: CategoryId?, page_number: Int, slot: Int, taps: Int }

// A button that's rerouted is on the same page and in the same slot, but the way there has changed.
pub type MoveKind = added | removed | moved | rerouted
pub MoveKind is Row

pub data Move { button: Button, kind: MoveKind, was: Place?, now: Place? }

// Returns the place of each product's and each category's button, in a menu that's sound.
pub fn locate(menu: Menu) -> Map<Button, Place> {
  claim every button: Button {
    result.has(button) == (button is not :more and promises.shows(menu, button))
  }

  claim if promises.is_workable(menu) {
    every button, place in result { is_place_of(button, place, menu) }
  }

  var found = Map<Button, Place>(), page_counts = Map<CategoryId?, Int>()
  for at, page in menu.pages {
    invariant has_found(found, menu.pages[..at], [])
    invariant are_right(found, menu)
    invariant every section: CategoryId? {
      (page_counts.get(section) else 0) == menu.pages[..at].count(each => each.category == section)
    }

    page_number = (page_counts.get(page.category) else 0) + 1
    page_counts[page.category] = page_number
    taps = taps_to_open(found, page.category) + page_number
    proof way_in_is_right(found, menu, page)
    for slot, held in page.slots {
      invariant has_found(found, menu.pages[..at], page.slots[..slot])
      invariant are_right(found, menu)

      if held is some(button) and button is not :more {
        proof place_is_right(menu, at, slot, button, page_number, taps)
        found[button] = Place { page_id: page.id, category: page.category, page_number, slot, taps }
      }
    }
  }

  found
}

// The button is there, and a shopper gets to it in just that many taps.
pub spec fn is_place_of(button: Button, place: Place, menu: Menu) -> Bool {
  opaque
  place.page_number == promises.page_number_of(button, menu)
    and place.taps == promises.taps_to(button, menu)
    and menu.pages.any(
      page => page.id == place.page_id
        and page.category == place.category
        and page.slots.get(place.slot) == some(some(button))
    )
}

fn taps_to_open(found: Map<Button, Place>, section: CategoryId?) -> Int {
  category = section else return 0
  (found.get(:category(category)) else panic("the home pages come first")).taps
}

pub fn moves_between(before: Map<Button, Place>, after: Map<Button, Place>) -> List<Move> {
  // Each button whose place has changed is listed, with where it was and is, and no other.
  claim every button: Button {
    if before.get(button) != after.get(button) { result.any(move => move.button == button) }
  }

  claim every move in result {
    move.was == before.get(move.button)
      and move.now == after.get(move.button)
      and move.was != move.now
  }

  var moves = List<Move>()
  for button, was in before {
    if not after.has(button) { moves.push(Move { button, kind: :removed, was, now: none }) }
  }

  for button, now in after {
    invariant every each, _ in before { after.has(each) or moves.any(move => move.button == each) }
    invariant every each, place in after {
      _rest.has(each) or before.get(each) == place or moves.any(move => move.button == each)
    }

    was = before.get(button)
    if was != now {
      moves.push(Move { button, kind: kind_of(was, now), was, now })
    }
  }

  moves
}

fn kind_of(was: Place?, now: Place) -> MoveKind {
  earlier = was else return :added
  if earlier.page_id == now.page_id and earlier.slot == now.slot { :rerouted } else { :moved }
}
