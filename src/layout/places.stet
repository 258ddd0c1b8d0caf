// What attendants are told: where each button is, and which have moved.
import sql { Row }
import ./menus { Menu }
import ./pages { Button, CategoryId, PageId }

// `page_number` counts from 1 within the section, and `taps` includes the tap on the button itself.
pub data Place { page_id: PageId, category: CategoryId?, page_number: Int, slot: Int, taps: Int }

// A button that's rerouted is on the same page and in the same slot, but the way there has changed.
pub type MoveKind = added | removed | moved | rerouted
pub MoveKind is Row

pub data Move { button: Button, kind: MoveKind, was: Place?, now: Place? }

// Returns the place of each product's and each category's button, in a menu that's sound.
pub fn locate(menu: Menu) -> Map<Button, Place> {
  var found = Map<Button, Place>(), page_counts = Map<CategoryId?, Int>()
  for page in menu.pages {
    page_number = (page_counts.get(page.category) else 0) + 1
    page_counts[page.category] = page_number
    taps = taps_to_open(found, page.category) + page_number
    for slot, held in page.slots {
      if held is some(button) and button is not :more {
        found[button] = Place { page_id: page.id, category: page.category, page_number, slot, taps }
      }
    }
  }

  found
}

fn taps_to_open(found: Map<Button, Place>, section: CategoryId?) -> Int {
  category = section else return 0
  (found.get(:category(category)) else panic("the home pages come first")).taps
}

pub fn moves_between(before: Map<Button, Place>, after: Map<Button, Place>) -> List<Move> {
  var moves = List<Move>()
  for button, was in before {
    if not after.has(button) { moves.push(Move { button, kind: :removed, was, now: none }) }
  }

  for button, now in after {
    was = before.get(button)
    if was != now {
      moves.push(Move { button, kind: kind_of(was, now), was, now })
    }
  }

  moves
}

fn kind_of(was: Place?, now: Place) -> MoveKind {
  earlier = was else return :added
  if earlier.page_id == now.page_id and earlier.slot == now.slot { :rerouted } else { :moved }
}
