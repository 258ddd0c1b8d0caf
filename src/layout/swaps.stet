// A refresh: pairs of buttons that a manager has chosen exchange their pages and slots.
import ./changes { Refusal, Spot }
import ./menus { Menu, Stocked }
import ./pages { Button, CategoryId }
import ./sections

// `forward` is where the deeper button is.
pub data Swap { forward: Spot, back: Spot }

// Makes every swap, or none.
pub fn make(edit menu: Menu, swaps: [Swap], range: [Stocked]) {
  movable = movable_buttons(menu, range)
  partners = partners_in(swaps, movable) else fail Refusal.bad_swap
  if swaps.any(swap => movable[swap.forward].pace <= movable[swap.back].pace) {
    fail Refusal.no_saving
  }

  exchange(edit menu, partners)
}

// A button that a swap may name.
pub data Movable { button: Button, section: CategoryId?, pace: Int }

pub fn movable_buttons(menu: Menu, range: [Stocked]) -> Map<Spot, Movable> {
  (held, paces) = (changes.held_buttons(menu), paces_of(menu, range))
  var movable = Map<Spot, Movable>()
  for page in menu.pages {
    for slot, shown in page.slots {
      if shown is some(button) and button is not :more and not held.has(button) {
        movable[Spot { page_id: page.id, slot }] = Movable {
          button,
          section: page.category,
          pace: paces.get(button) else 0,
        }
      }
    }
  }

  movable
}

fn paces_of(menu: Menu, range: [Stocked]) -> Map<Button, Int> {
  positions = sections.depths_of(menu.pages)
  var paces = Map<Button, Int>()
  for product in range {
    add_pace(edit paces, :product(product.id), product.pace)
    if positions.get(:product(product.id)) is some(at) and menu.pages[at].category is some(id) {
      add_pace(edit paces, :category(id), product.pace)
    }
  }

  paces
}

// This is a function of its own so that claims can allow for its overflow, past 2^63.
pub fn add_pace(edit paces: Map<Button, Int>, button: Button, pace: Int) {
  paces[button] = (paces.get(button) else 0) + pace
}

// Maps each button that's named to the one whose slot it gets. It's none if any swap is bad.
fn partners_in(swaps: [Swap], movable: Map<Spot, Movable>) -> Map<Button, Button>? {
  var partners = Map<Button, Button>()
  for swap in swaps {
    (forward, back) = (try movable.get(swap.forward), try movable.get(swap.back))

    // A section's pages are in the order of their ids.
    if forward.section != back.section or swap.forward.page_id <= swap.back.page_id { return none }
    if partners.has(forward.button) or partners.has(back.button) { return none }
    partners[forward.button] = back.button
    partners[back.button] = forward.button
  }

  partners
}

fn exchange(edit menu: Menu, partners: Map<Button, Button>) {
  for edit page in menu.pages {
    for edit slot in page.slots {
      if slot is some(button) and partners.get(button) is some(partner) { slot = partner }
    }
  }
}
