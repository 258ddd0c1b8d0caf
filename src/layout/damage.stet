// Looks for damage in a menu that has been read from the database. The proofs start from one that
// has none, and no change can cause any.
import ./menus { Menu, Stocked }
import ./pages { Button, CategoryId, Page, PageId }
import ./promises
import ./rules

pub fn is_intact(menu: Menu) -> Bool {
  claim never panics
  claim result == promises.is_intact(menu)

  shown = slots_in(menu.pages)
  with_pins = sections_with_pins(menu)
  is_tidy(menu.pages)
    and menu.pinned.all(id => shown.has(Button.product(id)))
    and menu.pages.all(
      page => fits_in(page, menu, shown) and has_slot_for_more(page, menu, with_pins)
    )
}

// Any change but a refresh would mend a menu that's intact and fails this.
pub fn is_laid_out(menu: Menu, range: [Stocked]) -> Bool {
  claim never panics
  claim if promises.is_intact(menu) { result == promises.is_laid_out(menu, range) }

  rules.is_sound(menu, range) and starts_at_home(menu) and are_easy_to_find(menu, range)
}

fn starts_at_home(menu: Menu) -> Bool {
  claim never panics
  claim result == promises.starts_at_home(menu)

  first_other = menu.pages.find_where(page => page.category is not none) else return true
  menu.pages[first_other..].all(page => page.category is not none)
}

fn are_easy_to_find(menu: Menu, range: [Stocked]) -> Bool {
  claim never panics
  claim if pages.is_tidy(menu.pages) {
    result == range.all(product => promises.is_easy_to_find(product, menu))
  }

  positions = pages.page_positions(menu.pages)
  range.all(product => {
    if menu.pinned.has(product.id) { return true }
    at = positions.get(:product(product.id)) else return false
    menu.pages[at].category is none or menu.pages[at].category == product.category
  })
}

fn slots_in(all: [Page]) -> Set<Button?> {
  claim never panics
  claim every slot: Button? { result.has(slot) == all.any(page => page.slots.has(slot)) }

  var shown = Set<Button?>()
  for page in all { shown.extend(page.slots) }
  shown
}

fn sections_with_pins(menu: Menu) -> Set<CategoryId?> {
  claim never panics
  claim every id: CategoryId { result.has(id) == promises.holds(menu, Button.category(id)) }

  var found = Set<CategoryId?>()
  for page in menu.pages {
    if page.slots.any(slot => slot is some(:product(id)) and menu.pinned.has(id)) {
      found.add(page.category)
    }
  }

  found
}

fn fits_in(page: Page, menu: Menu, shown: Set<Button?>) -> Bool {
  if page.slots.size != menu.slot_count or page.id >= menu.next_page_id { return false }
  id = page.category else return true
  shown.has(Button.category(id)) and page.slots.all(slot => slot is not some(:category(_)))
}

fn has_slot_for_more(page: Page, menu: Menu, with_pins: Set<CategoryId?>) -> Bool {
  proved require every id: CategoryId {
    with_pins.has(id) == promises.holds(menu, Button.category(id))
  }

  claim never panics
  claim result == promises.has_slot_for_more(page, menu)

  page.slots.any(slot => match slot {
    some(:product(id)) => not menu.pinned.has(id)
    some(:category(id)) => not with_pins.has(id)
    some(:more) | none => true
  })
}

fn is_tidy(all: [Page]) -> Bool {
  claim never panics
  claim result == pages.is_tidy(all)

  var seen = Set<Button?>(), ids = Set<PageId>(), last_ids = Map<CategoryId?, PageId>()
  for at, page in all {
    invariant pages.is_tidy(all[..at])
    invariant every slot: Button? {
      seen.has(slot) == all[..at].any(each => each.slots.has(slot))
    }

    invariant every id: PageId { ids.has(id) == all[..at].any(each => each.id == id) }
    invariant every each in all[..at] { last_ids.get(each.category) is some(id) and each.id <= id }
    invariant every section, id in last_ids {
      all[..at].any(each => each.category == section and each.id == id)
    }

    if has_repeats(page) or ids.has(page.id) { return false }
    if last_ids.get(page.category) is some(last_id) and last_id > page.id { return false }
    if page.slots.any(slot => slot is some(:product(_) | :category(_)) and seen.has(slot)) {
      return false
    }

    prove every each in all[..at] { pages.can_precede(each, page) }
    seen.extend(page.slots)
    ids.add(page.id)
    last_ids[page.category] = page.id
  }

  true
}

fn has_repeats(page: Page) -> Bool {
  claim never panics
  claim result != pages.has_no_repeats(page)

  var seen = Set<Button?>()
  for at, slot in page.slots {
    invariant every each: Button? { seen.has(each) == page.slots[..at].has(each) }
    invariant every later in 0..at {
      every earlier in 0..later {
        page.slots[later] is none or page.slots[later] != page.slots[earlier]
      }
    }

    if not seen.add(slot) and slot is not none { return true }
  }

  false
}
