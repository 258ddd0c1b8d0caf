// Checks a finished menu. It calls nothing of the code that lays one out, so that one slip can't be
// in both. Its claims say that it accepts every menu that keeps the promises, and that an intact
// menu which it accepts is sound.
import ./menus { Menu, Stocked }
import ./pages { Button, CategoryId, Page, ProductId }
import ./promises

part proofs/rules

// Rules 1 to 3 of NOTES.md.
pub fn is_sound(menu: Menu, range: [Stocked]) -> Bool {
  claim never panics
  claim if promises.is_workable(menu) and promises.is_sound(menu, range) { result }
  claim if result and promises.is_intact(menu) and promises.starts_at_home(menu) {
    promises.is_sound(menu, range)
  } by {
    checks_are_enough(menu, range)
  }

  menu.pages.all(page => page.slots.size == menu.slot_count and offers_something(page))
    and more_buttons_join_up(menu.pages)
    and has_one_button_for_each(menu.pages, range)
}

fn offers_something(page: Page) -> Bool {
  page.slots.any(slot => slot is some(:product(_) | :category(_)))
}

// A page has a "More" button just if a later one is in the same section.
fn more_buttons_join_up(all: [Page]) -> Bool {
  claim never panics
  claim result == joins_up(all)

  var continued = Set<CategoryId?>()
  for at, page in reverse all {
    invariant every section: CategoryId? {
      continued.has(section) == all[at..].any(each => each.category == section)
    }

    needed = if continued.has(page.category) { 1 } else { 0 }
    if page.slots.count(slot => slot is some(:more)) != needed { return false }
    continued.add(page.category)
  }

  true
}

// Each product in the range has one button, each category with pages has one in the home section,
// and nothing else has any.
fn has_one_button_for_each(all: [Page], range: [Stocked]) -> Bool {
  claim never panics
  claim if has_each_due_button_once(all, range) { result }
  claim if result { shows_just_what_is_due(all, range) }

  var missing = Set.of(range.map(product => Button.product(product.id)))
  for at, page in all {
    invariant every button: Button { missing.has(button) == is_due(button, all[..at], range) }

    if page.category is some(id) { missing.add(:category(id)) }
  }

  for at, page in all {
    invariant every button: Button {
      missing.has(button)
        == (is_due(button, all, range) and not all[..at].any(each => each.slots.has(button)))
    }

    invariant every each in all[..at] { are_due(each.slots, all, range) }

    for slot_at, slot in page.slots {
      invariant are_due(page.slots[..slot_at], all, range)
      invariant every button: Button {
        missing.has(button)
          == (is_due(button, all, range)
            and not all[..at].any(each => each.slots.has(button))
            and not page.slots[..slot_at].has(button))
      }

      button = slot else continue
      if button is :more { continue }
      if button is :category(_) and page.category is not none { return false }
      if not missing.swap_remove(button) { return false }
    }
  }

  missing.is_empty()
}

// Rule 4 of NOTES.md, for each pinned product that's still in the range, unless it was released.
pub fn keeps_pins(before: Menu, after: Menu, range: [Stocked], released: ProductId?) -> Bool {
  claim never panics
  claim if range.all(
    product => not before.pinned.has(product.id)
      or released == product.id
      or is_pin_kept(product.id, before, after)
  ) {
    result
  }

  (was, now) = (Indexed(before), Indexed(after))
  range.all(product => {
    if not before.pinned.has(product.id) or released == product.id { return true }
    after.pinned.has(product.id) and keeps_the_way_to(product.id, was, now)
  })
}

// A menu, with the position of the first page that has each button. It may have 400,000 slots,
// which is too many to search for each pin.
type Indexed { menu: read Menu, positions: Map<Button, Int> }
  claim is_index_of(@positions, @menu.pages)

fn Indexed.new(menu: Menu) -> Indexed {
  claim never panics
  claim identical(result.menu, menu)

  var positions = Map<Button, Int>()
  for at, page in menu.pages {
    for slot_at, slot in page.slots {
      invariant every button: Button {
        positions.get(button)
          == (menu.pages[..at].find_where(each => each.slots.has(button))
            else if page.slots[..slot_at].has(button) { some(at) } else { none })
      }

      if slot is some(button) and not positions.has(button) { positions[button] = at }
    }
  }

  Indexed { menu, positions }
}

fn keeps_the_way_to(id: ProductId, before: Indexed, after: Indexed) -> Bool {
  claim never panics
  claim if is_pin_kept(id, before.menu, after.menu) { result }

  at = before.positions.get(:product(id)) else return false
  if not keeps_place(:product(id), before, after) { return false }
  category = before.menu.pages[at].category else return true
  keeps_place(:category(category), before, after)
}

// The button is on the same page and in the same slot, and behind no more taps on "More".
fn keeps_place(button: Button, before: Indexed, after: Indexed) -> Bool {
  claim never panics
  claim result == has_same_place(button, before.menu, after.menu)

  was_at = before.positions.get(button) else return false
  now_at = after.positions.get(button) else return false
  (was, now) = (before.menu.pages[was_at], after.menu.pages[now_at])
  now.id == was.id
    and now.category == was.category
    and now.slots.find(button) == was.slots.find(button)
    and pages_in_front(after.menu.pages, now_at) <= pages_in_front(before.menu.pages, was_at)
}

fn pages_in_front(all: [Page], at: Int) -> Int {
  all[..at].count(page => page.category == all[at].category)
}
