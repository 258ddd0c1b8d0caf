// Works out a menu after a change.
import ./damage
import ./menus { Menu, Stocked }
import ./pages { Button, Page, ProductId, Spot }
import ./promises {
  holds, inherits_pin, is_at, is_intact, is_moved_by, is_on_first_page, is_pinned_after, is_ready,
  is_sold, refusal_of_swaps, shows, stays_pinned,
}
import ./requests { Change, Refusal, Swap }
import ./rules
import ./sections
import ./swaps

part proofs/changes

// Returns the menu after a change. `range` is what the store sells afterward.
pub fn apply(before: Menu, change: Change, range: [Stocked]) -> Menu {
  proved require is_ready(before, change, range)

  // A layout is always found, and the two checks at the end never fire. The exceptions are for a
  // page id, or a category's pace, that would pass 2^63.
  claim never panics except [sections.new_page, menus.total_pace, swaps.add_pace]
  claim terminates
  claim if fails { change is :pin(_, _) | :promote(_, _) | :refresh(_) }
  claim if change is :refresh(chosen) {
    if refusal_of_swaps(chosen, before, range) is some(refusal) { fails refusal } else { succeeds }
  }

  claim if succeeds { rules.is_sound(result, range) }
  claim if succeeds {
    rules.keeps_pins(before, result, range, change.released_pin())
  }

  claim if succeeds { promises.is_kept_whole(before, result, range) }
  claim if succeeds { promises.leads_none_astray(before, result, range) }
  claim if succeeds { promises.honors_pins(before, change, result, range) }
  claim if succeeds { promises.stays_familiar(before, change, result, range) }
  claim if succeeds { promises.does_what_was_asked(before, change, result, range) }

  // Swaps leave no page to divide or fold, and a refresh mustn't move anything else.
  draft = drafted(before, change, range)
  after = if change is :refresh(_) { copy draft } else { draft.arranged(range, change.joiner()) }
  proof promises_are_kept(before, change, range, draft, after)
  if not rules.is_sound(after, range) { panic("the new menu isn't sound") }
  if not rules.keeps_pins(before, after, range, change.released_pin()) { panic("a pin has moved") }
  after
}

// False only if the database has been damaged from outside, or its caller has a bug.
pub fn can_apply(menu: Menu, change: Change, range: [Stocked]) -> Bool {
  claim never panics
  claim result == is_ready(menu, change, range)

  sold = Set.of(range.map(product => product.id))
  damage.is_intact(menu) and sold.size == range.size and match change {
    :pin(id, _) | :promote(id, _) => not sold.has(id) or menu.page_with(:product(id)) is not none
    :merge(merged, _) => not sold.has(merged)
    :refresh(_) => damage.is_laid_out(menu, range)
    :restock | :recategorize(_) | :unpin(_) => true
  }
}

// Returns the menu once the change itself is made, and before any page is divided or folded.
fn drafted(before: Menu, change: Change, range: [Stocked]) -> Menu {
  proved require is_ready(before, change, range)
  claim never panics except [swaps.add_pace]
  claim if fails { change is :pin(_, _) | :promote(_, _) | :refresh(_) }
  claim if succeeds { is_draft(result, before, change, range) }
  claim if succeeds { pins_where_it_may(change, before, range) }
  claim if change is :refresh(chosen) {
    if refusal_of_swaps(chosen, before, range) is some(refusal) { fails refusal } else { succeeds }
  }

  claim if succeeds and change is :refresh(chosen) {
    promises.is_refresh(before, result, chosen, range)
  }

  var draft = copy before
  match change {
    :restock | :recategorize(_) => {}
    :pin(id, spot) => {
      product = range.first_where(each => each.id == id) else fail Refusal.not_in_range
      pin(edit draft, product, spot)
    }
    :promote(id, slot) => {
      product = range.first_where(each => each.id == id) else fail Refusal.not_in_range
      promote(edit draft, product, slot)
    }
    :unpin(id) => _ = draft.pinned.swap_remove(id)
    :merge(merged, survivor) => merge(edit draft, merged, survivor, range)
    :refresh(chosen) => swaps.make(edit draft, chosen, range)
  }

  proof if change is :pin(id, some(spot)) {
    moved_pin_is_drafted(before, id, spot, range, draft)
  } else if change is :promote(id, slot) {
    promotion_is_drafted(before, id, slot, range, draft)
  } else if change is :merge(merged, survivor) {
    merge_is_drafted(before, merged, survivor, range, draft)
  } else if change is :refresh(chosen) {
    refresh_is_drafted(before, chosen, range, draft)
  } else {
    pins_alone_change(before, change, range, draft)
  }

  draft
}

fn pin(edit menu: Menu, product: Stocked, spot: Spot?) {
  proved require pages.is_tidy(menu.pages)
  claim never panics
  claim if succeeds {
    has_new_pin(product.id, old menu, menu) and has_slots_for_more(menu)
  }

  claim if succeeds and spot is none { menu.pages == old menu.pages }
  claim if succeeds and spot is some(target) {
    has_moved(old menu, menu.pages, product.id, target) and can_go_to(target, product, old menu)
  }

  if spot is some(target) {
    _ = menu.pinned.swap_remove(product.id)  // so that its own pin isn't in its way
    move_to(edit menu, product, target)
  }

  menu.pinned.add(product.id)

  // Any page may have to be divided one day, and that takes a slot for "More".
  held = menus.held_buttons(menu)
  if menu.pages.any(page => page.slots.all(slot => slot is some(button) and held.has(button))) {
    fail Refusal.too_many_pins
  }
}

// It's like the store's own pin, except that only the store may move a pin that it already has.
fn promote(edit menu: Menu, product: Stocked, slot: Int) {
  proved require pages.is_tidy(menu.pages)
  claim never panics
  claim if succeeds { has_promoted(old menu, menu, product.id, slot) }

  home = menu.pages.first_where(page => page.category is none) else fail Refusal.no_such_slot
  moves_a_pin = menu.pinned.has(product.id) and home.slots.find(:product(product.id)) != slot
  pin(edit menu, product, Spot { page_id: home.id, slot })
  if moves_a_pin { fail Refusal.pinned_elsewhere }
}

// On one page, the two buttons change places. Otherwise the one that's in the way is taken off, and
// arranging the menu finds it a slot as it would for a newcomer.
fn move_to(edit menu: Menu, product: Stocked, spot: Spot) {
  proved require pages.is_tidy(menu.pages)
  claim never panics
  claim identical(menu, Menu { ..old menu, pages: menu.pages })
  claim if succeeds {
    has_moved(old menu, menu.pages, product.id, spot) and can_go_to(spot, product, old menu)
  }

  at = menu.pages.find_where(page => page.id == spot.page_id) else fail Refusal.no_such_slot
  page = menu.pages[at]
  occupant = page.slots.get(spot.slot) else fail Refusal.no_such_slot
  button = Button.product(product.id)
  is_same_page = page.slots.has(button)
  if page.category is some(category) and category != product.category and not is_same_page {
    fail Refusal.wrong_category
  }

  if occupant is some(other) and (other is :more or menus.held_buttons(menu).has(other)) {
    fail Refusal.slot_is_fixed
  }

  replace_button(edit menu, button, if is_same_page { occupant } else { none })
  menu.pages[at].slots[spot.slot] = button
  prove is_move((old menu).pages, menu.pages, button, at, spot.slot)
  prove is_free(occupant, old menu, product.id)
}

// The survivor takes over the merged product's button if it has none, or if only that was pinned,
// on a page where shoppers would look for the survivor.
fn merge(edit menu: Menu, merged: ProductId, survivor: ProductId, range: [Stocked]) {
  proved require pages.is_tidy(menu.pages)
  claim never panics
  claim has_pins_after(:merge(merged, survivor), old menu, range, menu)
  claim if inherits_pin(old menu, merged, survivor, range)
      or not shows(old menu, :product(survivor)) {
    is_takeover((old menu).pages, menu.pages, :product(merged), :product(survivor))
  } else {
    menu.pages == old menu.pages
  }

  would_be_hidden = menu.page_with(:product(survivor)) is not none
    and menu.page_with(:product(merged))?.category is some(category)
    and range.any(product => product.id == survivor and product.category != category)
  if menu.pinned.has(merged) and not menu.pinned.has(survivor) and not would_be_hidden {
    replace_button(edit menu, :product(survivor), none)
    menu.pinned.add(survivor)
  }

  if menu.page_with(:product(survivor)) is none {
    replace_button(edit menu, :product(merged), :product(survivor))
  }
}

fn replace_button(edit menu: Menu, button: Button, replacement: Button?) {
  proved require every page in menu.pages { pages.has_no_repeats(page) }
  claim never panics
  claim identical(menu, Menu { ..old menu, pages: menu.pages })
  claim menu.pages.size == (old menu).pages.size
    and every at, was in (old menu).pages { is_replaced(was, menu.pages[at], button, replacement) }

  for edit page in menu.pages {
    if page.slots.find(button) is some(slot) { page.slots[slot] = replacement }
  }
}
