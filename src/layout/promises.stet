// The words that the claims about a whole menu are written in. None of this runs, and it calls
// nothing of the code that it describes.
import ./menus { Menu, Stocked }
import ./pages { Button, CategoryId, Page, ProductId, Spot, is_tidy }
import ./requests { Change, Refusal, Swap }

// ## What `changes.apply` promises of each menu that it returns

pub spec fn is_kept_whole(before: Menu, after: Menu, range: [Stocked]) -> Bool {
  is_intact(after)
    and is_laid_out(after, range)
    and after.slot_count == before.slot_count
    and adds_pages_at_the_back(before, after)
}

// Pinned or not, nothing that the store already sells is moved to another category's page.
pub spec fn leads_none_astray(before: Menu, after: Menu, range: [Stocked]) -> Bool {
  every product in range {
    if shows(before, :product(product.id)) { is_not_led_astray(product, before, after) }
  }
}

// A pin only begins or ends when the change says so, or when its product leaves the range. Unless
// the store is moving it, it stays put, as does the category button that leads to it, and it takes
// no more taps.
pub spec fn honors_pins(before: Menu, change: Change, after: Menu, range: [Stocked]) -> Bool {
  every id: ProductId {
    after.pinned.has(id)
      == (is_sold(:product(id), range) and is_pinned_after(change, id, before, range))
  }
    and every id in after.pinned {
      if stays_pinned(change, id, before) {
        keeps_the_way_to(id, before, after)
          and taps_to(:product(id), after) <= taps_to(:product(id), before)
      }
    }
}

// Apart from those that the change itself moves, no button is shuffled, and the slowest go back.
pub spec fn stays_familiar(before: Menu, change: Change, after: Menu, range: [Stocked]) -> Bool {
  every button: Button {
    if not is_moved_by(change, button, before, range) {
      keeps_its_slot(button, before, after)
        and (button is :more or goes_back_only_if_slowest(button, before, after, range))
    }
  }
}

pub spec fn does_what_was_asked(
  before: Menu,
  change: Change,
  after: Menu,
  range: [Stocked],
) -> Bool {
  match change {
    :pin(id, some(spot)) => is_at(spot, :product(id), after)
    :promote(id, slot) => after.pinned.has(id)
      and is_on_first_page(slot, :product(id), after)
      and taps_to(:product(id), after) == 1

    // A survivor that inherits a pin has the very slot that was pinned.
    :merge(merged, survivor) => every spot: Spot {
      if after.pinned.has(survivor)
          and not before.pinned.has(survivor)
          and is_at(spot, :product(merged), before) {
        is_at(spot, :product(survivor), after)
      }
    }

    // A refresh makes its swaps and nothing else, and that saves just the taps that they save.
    :refresh(chosen) => has_just_swapped(before, after, chosen)
      and total_taps(after, range)
        == total_taps(before, range) - total_saving(chosen, before, range)
      and (chosen.is_empty() or total_taps(after, range) < total_taps(before, range))

    :pin(_, none) | :unpin(_) | :restock | :recategorize(_) => true
  }
}

// ## Buttons and pins

pub spec fn shows(menu: Menu, button: Button) -> Bool {
  menu.pages.any(page => page.slots.has(button))
}

pub spec fn is_sold(button: Button, range: [Stocked]) -> Bool {
  button is :product(id) and range.any(product => product.id == id)
}

pub spec fn has_pin_on(menu: Menu, page: Page) -> Bool {
  page.slots.any(slot => slot is some(:product(id)) and menu.pinned.has(id))
}

// A button is held if it's pinned, or leads to a pin.
pub spec fn holds(menu: Menu, slot: Button?) -> Bool {
  opaque
  match slot {
    some(:product(id)) => menu.pinned.has(id)
    some(:category(id)) => menu.pages.any(page => page.category == id and has_pin_on(menu, page))
    some(:more) | none => false
  }
}

// ## What a layout starts from

// Every change needs this of a menu, and leaves it true.
pub spec fn is_intact(menu: Menu) -> Bool {
  is_workable(menu)
    and menu.pages.all(page => if page.category is some(id) {
      shows(menu, :category(id))
    } else {
      true
    })
    and every id in menu.pinned { shows(menu, :product(id)) }
}

// This much is also true halfway through a change.
pub spec fn is_workable(menu: Menu) -> Bool {
  is_tidy(menu.pages)
    and menu.pages.all(page => is_in_shape(page, menu) and has_slot_for_more(page, menu))
}

pub spec fn is_in_shape(page: Page, menu: Menu) -> Bool {
  page.slots.size == menu.slot_count
    and page.id < menu.next_page_id
    and if page.category is some(id) {
      page.slots.all(slot => slot is not some(:category(_)))
        and (not has_pin_on(menu, page) or shows(menu, :category(id)))
    } else {
      true
    }
}

// Any page may have to be divided one day.
pub spec fn has_slot_for_more(page: Page, menu: Menu) -> Bool {
  page.slots.any(slot => not holds(menu, slot))
}

pub spec fn can_lay_out(menu: Menu, range: [Stocked]) -> Bool {
  is_workable(menu) and range.all_distinct(product => product.id) and every product in range {
    if menu.pinned.has(product.id) { shows(menu, :product(product.id)) }
  }
}

// ## Rules 1 to 3 of NOTES.md

// With `is_workable`, which says that no button is shown twice.
pub spec fn is_sound(menu: Menu, range: [Stocked]) -> Bool {
  range.all(product => shows(menu, :product(product.id)))
    and menu.pages.all(page => page.slots.size == menu.slot_count and offers_only(page, range))
    and menu.pages.all(page => can_be_opened(page, menu) and has_no_dead_link(page, menu))
    and starts_at_home(menu)
}

// The page has something besides "More", and no product from outside the range.
pub spec fn offers_only(page: Page, range: [Stocked]) -> Bool {
  page.slots.any(slot => slot is some(:product(_) | :category(_))) and every slot in page.slots {
    if slot is some(:product(id)) { is_sold(:product(id), range) }
  }
}

pub spec fn can_be_opened(page: Page, menu: Menu) -> Bool {
  id = page.category else return true
  menu.pages.any(home => home.category is none and home.slots.has(Button.category(id)))
}

// It has "More" just if its section goes on, and each category that it shows has a page.
pub spec fn has_no_dead_link(page: Page, menu: Menu) -> Bool {
  page.slots.has(Button.more) == menu.pages.any(later => is_behind(later, page))
    and every slot in page.slots {
      if slot is some(:category(id)) { menu.pages.any(other => other.category == id) }
    }
}

pub spec fn is_behind(later: Page, page: Page) -> Bool {
  later.category == page.category and later.id > page.id
}

pub spec fn starts_at_home(menu: Menu) -> Bool {
  every later in 0..menu.pages.size {
    every earlier in 0..later {
      if menu.pages[later].category is none { menu.pages[earlier].category is none }
    }
  }
}

// Only a pin can put a product where a shopper wouldn't look for it.
pub spec fn is_easy_to_find(product: Stocked, menu: Menu) -> Bool {
  menu.pinned.has(product.id)
    or menu.pages.any(
      page => page.slots.has(Button.product(product.id))
        and (page.category is none or page.category == product.category)
    )
}

// Every change leaves this true. A refresh also needs it beforehand, since it mends nothing.
pub spec fn is_laid_out(menu: Menu, range: [Stocked]) -> Bool {
  is_sound(menu, range) and range.all(product => is_easy_to_find(product, menu))
}

// ## Rule 4

// The product has the same page and slot in both menus, and so has the category that leads to it.
pub spec fn keeps_the_way_to(id: ProductId, before: Menu, after: Menu) -> Bool {
  stays_put(:product(id), before, after) and every page in before.pages {
    if page.slots.has(Button.product(id)) and page.category is some(category) {
      stays_put(:category(category), before, after)
    }
  }
}

pub spec fn stays_put(button: Button, before: Menu, after: Menu) -> Bool {
  every was in before.pages {
    every at, slot in was.slots {
      if slot == button {
        after.pages.any(now => is_same_page(was, now) and now.slots.get(at) == some(slot))
      }
    }
  }
}

// A shopper taps "More" until the button's page comes up, and then the button. If it's in a
// category, they first do the same for that category's button.
pub spec fn taps_to(button: Button, menu: Menu) -> Int {
  page = menu.pages.first_where(each => each.slots.has(button)) else return 0
  page_number_of(button, menu)
    + if page.category is some(id) { page_number_of(:category(id), menu) } else { 0 }
}

pub spec fn page_number_of(button: Button, menu: Menu) -> Int {
  at = menu.pages.find_where(page => page.slots.has(button)) else return 0
  1 + menu.pages[..at].count(page => page.category == menu.pages[at].category)
}

pub spec fn is_same_page(was: Page, now: Page) -> Bool {
  now.id == was.id and now.category == was.category
}

// ## Rule 5

// The button only goes further back if its page is still there, and full, and nothing that could
// have gone in its place sells less.
pub spec fn goes_back_only_if_slowest(
  button: Button,
  before: Menu,
  after: Menu,
  range: [Stocked],
) -> Bool {
  opaque
  every was in before.pages {
    every later in after.pages {
      if was.slots.has(button) and later.slots.has(button) and is_behind(later, was) {
        after.pages.any(
          now => is_same_page(was, now) and has_no_room_for(button, now, after, range)
        )
      }
    }
  }
}

pub spec fn has_no_room_for(button: Button, page: Page, menu: Menu, range: [Stocked]) -> Bool {
  opaque
  every slot in page.slots {
    slot is some(kept)
      and (kept is :more
        or holds(menu, slot)
        or pace_of(kept, menu, range) >= pace_of(button, menu, range))
  }
}

// A category's button has the summed pace of the products behind it.
pub spec fn pace_of(button: Button, menu: Menu, range: [Stocked]) -> Int {
  opaque
  range.sum(product => if leads_to(button, product.id, menu) { product.pace } else { 0 })
}

pub spec fn leads_to(button: Button, id: ProductId, menu: Menu) -> Bool {
  opaque
  match button {
    :category(category) =>
      menu.pages.any(page => page.category == category and page.slots.has(Button.product(id)))
    else => button == :product(id)
  }
}

// ## Rule 6

// If the button stays on its page, it stays in its slot.
pub spec fn keeps_its_slot(button: Button, before: Menu, after: Menu) -> Bool {
  opaque
  every was in before.pages {
    every now in after.pages {
      every at, slot in was.slots {
        if slot == button and is_same_page(was, now) and now.slots.has(button) {
          now.slots.get(at) == some(slot)
        }
      }
    }
  }
}

// Each page was there before, or has an id that was never used, which puts it behind the old ones.
pub spec fn adds_pages_at_the_back(before: Menu, after: Menu) -> Bool {
  after.next_page_id >= before.next_page_id and every now in after.pages {
    now.id >= before.next_page_id or before.pages.any(was => is_same_page(was, now))
  }
}

// ## Rule 7

// The product is only on another category's page if it was on that very page already.
pub spec fn is_not_led_astray(product: Stocked, before: Menu, after: Menu) -> Bool {
  every now in after.pages {
    if now.slots.has(Button.product(product.id)) and not is_home_or_own(now, product) {
      before.pages.any(was => is_same_page(was, now) and was.slots.has(Button.product(product.id)))
    }
  }
}

pub spec fn is_home_or_own(page: Page, product: Stocked) -> Bool {
  page.category is none or page.category == product.category
}

// ## What each kind of change needs, pins and moves

pub spec fn is_ready(menu: Menu, change: Change, range: [Stocked]) -> Bool {
  is_intact(menu) and range.all_distinct(product => product.id) and match change {
    :pin(id, _) | :promote(id, _) => not is_sold(:product(id), range) or shows(menu, :product(id))
    :merge(merged, _) => not is_sold(:product(merged), range)
    :refresh(_) => is_laid_out(menu, range)
    :restock | :recategorize(_) | :unpin(_) => true
  }
}

pub spec fn is_pinned_after(change: Change, id: ProductId, before: Menu, range: [Stocked]) -> Bool {
  match change {
    :restock | :recategorize(_) | :refresh(_) => before.pinned.has(id)
    :pin(named, _) | :promote(named, _) => before.pinned.has(id) or id == named
    :unpin(named) => before.pinned.has(id) and id != named
    :merge(merged, survivor) =>
      before.pinned.has(id) or (id == survivor and inherits_pin(before, merged, survivor, range))
  }
}

// It's pinned where it was, whether it already had a pin there or gets one now.
pub spec fn stays_pinned(change: Change, id: ProductId, before: Menu) -> Bool {
  match change {
    :pin(named, spot) => if id == named { spot is none } else { before.pinned.has(id) }
    :unpin(named) => before.pinned.has(id) and id != named
    :restock | :recategorize(_) | :promote(_, _) | :merge(_, _) | :refresh(_) =>
      before.pinned.has(id)
  }
}

// A pin moves its product and what's in its way, a survivor may take over the other's slot, and a
// refresh moves the buttons that it names.
pub spec fn is_moved_by(change: Change, button: Button, before: Menu, range: [Stocked]) -> Bool {
  match change {
    :pin(id, some(spot)) => button == :product(id) or is_at(spot, button, before)
    :promote(id, slot) => not before.pinned.has(id)
      and (button == :product(id) or is_on_first_page(slot, button, before))
    :merge(merged, survivor) => button == :product(merged)
      or (button == :product(survivor)
        and (inherits_pin(before, merged, survivor, range) or not shows(before, button)))
    :refresh(chosen) => chosen.any(swap => names(swap, button, before))
    :pin(_, none) | :restock | :recategorize(_) | :unpin(_) => false
  }
}

// A survivor that the store already sells only inherits a pin at home, or in its own category.
pub spec fn inherits_pin(
  before: Menu,
  merged: ProductId,
  survivor: ProductId,
  range: [Stocked],
) -> Bool {
  before.pinned.has(merged) and not before.pinned.has(survivor) and every product in range {
    if product.id == survivor and shows(before, :product(survivor)) {
      every page in before.pages {
        if page.slots.has(Button.product(merged)) { is_home_or_own(page, product) }
      }
    }
  }
}

pub spec fn is_at(spot: Spot, button: Button, menu: Menu) -> Bool {
  menu.pages.any(
    page => page.id == spot.page_id and page.slots.get(spot.slot) == some(some(button))
  )
}

pub spec fn is_on_first_page(slot: Int, button: Button, menu: Menu) -> Bool {
  menu.pages.first_where(page => page.category is none) is some(home)
    and home.slots.get(slot) == some(some(button))
}

// ## Swaps

// A preview needs all that a refresh does, since its swaps have to be accepted when they're sent.
pub spec fn is_ready_for_swaps(menu: Menu, range: [Stocked]) -> Bool {
  is_intact(menu) and range.all_distinct(product => product.id) and is_laid_out(menu, range)
}

// Where there's no button this gives "More", which a swap can't name either.
pub spec fn button_at(spot: Spot, menu: Menu) -> Button {
  opaque
  page = menu.pages.first_where(each => each.id == spot.page_id) else return :more
  if page.slots.get(spot.slot) is some(some(button)) { button } else { :more }
}

pub spec fn section_of(button: Button, menu: Menu) -> CategoryId? {
  opaque
  page = menu.pages.first_where(each => each.slots.has(button)) else return none
  page.category
}

pub spec fn can_move(button: Button, menu: Menu) -> Bool {
  button is not :more and not holds(menu, button)
}

pub spec fn is_allowed(swap: Swap, menu: Menu) -> Bool {
  (forward, back) = (button_at(swap.forward, menu), button_at(swap.back, menu))
  can_move(forward, menu)
    and can_move(back, menu)
    and section_of(forward, menu) == section_of(back, menu)
    and page_number_of(forward, menu) > page_number_of(back, menu)
}

pub spec fn names(swap: Swap, button: Button, menu: Menu) -> Bool {
  button == button_at(swap.forward, menu) or button == button_at(swap.back, menu)
}

// Each is allowed by itself, and no button is in two.
pub spec fn are_allowed(swaps: [Swap], menu: Menu) -> Bool {
  swaps.all(swap => is_allowed(swap, menu)) and every later in 0..swaps.size {
    every earlier in 0..later {
      not names(swaps[earlier], button_at(swaps[later].forward, menu), menu)
        and not names(swaps[earlier], button_at(swaps[later].back, menu), menu)
    }
  }
}

pub spec fn saving(swap: Swap, menu: Menu, range: [Stocked]) -> Int {
  opaque
  (forward, back) = (button_at(swap.forward, menu), button_at(swap.back, menu))
  (pace_of(forward, menu, range) - pace_of(back, menu, range))
    * (page_number_of(forward, menu) - page_number_of(back, menu))
}

pub spec fn all_save(swaps: [Swap], menu: Menu, range: [Stocked]) -> Bool {
  swaps.all(swap => saving(swap, menu, range) > 0)
}

// A refresh is refused for just this reason, and is made if there's none.
pub spec fn refusal_of_swaps(swaps: [Swap], menu: Menu, range: [Stocked]) -> Refusal? {
  if not are_allowed(swaps, menu) { return :bad_swap }
  if all_save(swaps, menu, range) { none } else { :no_saving }
}

pub spec fn total_saving(swaps: [Swap], menu: Menu, range: [Stocked]) -> Int {
  opaque
  swaps.sum(swap => saving(swap, menu, range))
}

pub spec fn total_taps(menu: Menu, range: [Stocked]) -> Int {
  opaque
  range.sum(product => product.pace * taps_to(:product(product.id), menu))
}

pub spec fn is_refresh(before: Menu, after: Menu, swaps: [Swap], range: [Stocked]) -> Bool {
  has_just_swapped(before, after, swaps)
    and is_intact(after)
    and is_laid_out(after, range)
    and total_taps(after, range) == total_taps(before, range) - total_saving(swaps, before, range)
}

// Each swap's buttons are in each other's slots, and all else is as it was.
pub spec fn has_just_swapped(before: Menu, after: Menu, swaps: [Swap]) -> Bool {
  opaque
  differs_only_in_slots(before, after) and every at, page in before.pages {
    every slot, was in page.slots { is_swapped(was, after.pages[at].slots[slot], swaps, before) }
  }
}

pub spec fn is_swapped(was: Button?, now: Button?, swaps: [Swap], menu: Menu) -> Bool {
  (now == was or (was is some(button) and swaps.any(swap => names(swap, button, menu))))
    and every swap in swaps {
      (forward, back) = (button_at(swap.forward, menu), button_at(swap.back, menu))
      (was != forward or now == back) and (was != back or now == forward)
    }
}

pub spec fn differs_only_in_slots(before: Menu, after: Menu) -> Bool {
  after.slot_count == before.slot_count
    and after.next_page_id == before.next_page_id
    and identical(after.pinned, before.pinned)
    and after.pages.size == before.pages.size
    and every at, was in before.pages {
      is_same_page(was, after.pages[at]) and after.pages[at].slots.size == was.slots.size
    }
}
