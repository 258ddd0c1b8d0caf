// A refresh: pairs of buttons that a manager has chosen exchange their pages and slots.
import ./menus { Menu, Stocked }
import ./pages { Button, CategoryId, ProductId, Spot }
import ./promises {
  all_save, are_allowed, button_at, can_move, differs_only_in_slots, has_just_swapped, holds,
  is_allowed, is_intact, is_refresh, names, pace_of, page_number_of, saving, section_of,
  refusal_of_swaps, shows, total_saving, total_taps,
}
import ./requests { Refusal, Swap }

part proofs/swaps

// Makes every swap, or none.
pub fn make(edit menu: Menu, swaps: [Swap], range: [Stocked]) {
  proved require is_intact(menu) and promises.is_laid_out(menu, range)

  claim never panics except [add_pace]
  claim if refusal_of_swaps(swaps, old menu, range) is some(refusal) {
    fails refusal
  } else {
    succeeds
  }

  claim if succeeds { is_refresh(old menu, menu, swaps, range) }

  partners = partners_in(swaps, menu, range)
  spec before = menu
  exchange(edit menu, partners)
  proof swaps_are_made(before, menu, partners, swaps, range)
}

// A button that a swap may name.
pub data Movable { button: Button, section: CategoryId?, pace: Int }

pub fn movable_buttons(menu: Menu, range: [Stocked]) -> Map<Spot, Movable> {
  proved require pages.is_tidy(menu.pages)
  claim never panics except [add_pace]
  claim every spot: Spot { result.has(spot) == can_move(button_at(spot, menu), menu) }
  claim every spot, each in result { is_true_of(each, spot, menu, range) }

  (held, paces) = (menus.held_buttons(menu), paces_of(menu, range))
  var movable = Map<Spot, Movable>()
  for at, page in menu.pages {
    for slot, shown in page.slots {
      invariant every spot, each in movable {
        can_move(each.button, menu) and is_true_of(each, spot, menu, range)
      }

      invariant every i in 0..=at {
        every j, seen in menu.pages[i].slots {
          if (i < at or j < slot) and seen is some(button) and can_move(button, menu) {
            movable.has(Spot { page_id: menu.pages[i].id, slot: j })
          }
        }
      }

      proof slot_has_its_button(menu, at, slot)
      if shown is some(button) and button is not :more and not held.has(button) {
        movable[Spot { page_id: page.id, slot }] = Movable {
          button,
          section: page.category,
          pace: paces.get(button) else 0,
        }
      }
    }
  }

  movable
}

fn paces_of(menu: Menu, range: [Stocked]) -> Map<Button, Int> {
  proved require pages.is_tidy(menu.pages)
  claim never panics except [add_pace]
  claim every button: Button { (result.get(button) else 0) == pace_of(button, menu, range) }

  positions = pages.page_positions(menu.pages)
  var paces = Map<Button, Int>()
  for done, product in range {
    invariant every button: Button {
      (paces.get(button) else 0) == pace_of(button, menu, range[..done])
    }

    proof pace_grows(menu, range, done)
    add_pace(edit paces, :product(product.id), product.pace)
    if positions.get(:product(product.id)) is some(at) and menu.pages[at].category is some(id) {
      add_pace(edit paces, :category(id), product.pace)
    }
  }

  paces
}

// This is a function of its own so that claims can allow for its overflow, past 2^63.
pub fn add_pace(edit paces: Map<Button, Int>, button: Button, pace: Int) {
  paces[button] = (paces.get(button) else 0) + pace
}

// Maps each button that's named to the one whose slot it gets, or fails if the swaps are refused.
fn partners_in(swaps: [Swap], menu: Menu, range: [Stocked]) -> Map<Button, Button> {
  proved require is_intact(menu)
  claim never panics except [add_pace]
  claim if refusal_of_swaps(swaps, menu, range) is some(refusal) { fails refusal } else { succeeds }
  claim if succeeds { is_pairing(result, swaps, menu) }

  movable = movable_buttons(menu, range)
  var partners = Map<Button, Button>(), each_saves = true
  for at, swap in swaps {
    invariant are_allowed(swaps[..at], menu) and is_pairing(partners, swaps[..at], menu)
    invariant each_saves == all_save(swaps[..at], menu, range)

    proof ids_give_the_depth(swap, menu)
    forward = movable.get(swap.forward) else fail Refusal.bad_swap
    back = movable.get(swap.back) else fail Refusal.bad_swap

    // A section's pages are in the order of their ids.
    is_deeper = forward.section == back.section and swap.forward.page_id > swap.back.page_id
    if not is_deeper or partners.has(forward.button) or partners.has(back.button) {
      fail Refusal.bad_swap
    }

    proof faster_saves(swap, menu, range)
    if forward.pace <= back.pace { each_saves = false }
    partners[forward.button] = back.button
    partners[back.button] = forward.button
  }

  if not each_saves { fail Refusal.no_saving }
  partners
}

fn exchange(edit menu: Menu, partners: Map<Button, Button>) {
  claim never panics
  claim is_exchange(old menu, menu, partners)

  for edit page in menu.pages {
    page.slots = page.slots.map(slot => slot.map(button => partners.get(button) else button))
  }
}
