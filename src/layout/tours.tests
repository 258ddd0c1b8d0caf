// Finds a menu's buttons as a shopper would, for tests.
import ./menus { Menu }
import ./pages { Button, CategoryId, PageId }

pub data Sighting { page_id: PageId, slot: Int, section: CategoryId?, depth: Int, taps: Int }
pub type Tour = Map<Button, Sighting>

// Presses every button, starting at the first home page.
pub fn tour(menu: Menu) -> Tour {
  var seen = Tour()
  if not menu.pages.is_empty() { visit(menu, none, 0, 1, edit seen) }
  seen
}

fn visit(menu: Menu, section: CategoryId?, depth: Int, taps: Int, edit seen: Tour) {
  page = menu.pages.filter(each => each.category == section)[depth]
  expect page.slots.size == menu.slot_count
  expect page.slots.any(slot => slot is some(button) and button != :more)

  for slot, shown in page.slots {
    button = shown else continue
    if button is :more {
      visit(menu, section, depth + 1, taps + 1, edit seen)
      continue
    }

    expect not seen.has(button)
    seen[button] = Sighting { page_id: page.id, slot, section, depth, taps }
    if button is :category(id) { visit(menu, id, 0, taps + 1, edit seen) }
  }
}
