// Checks a finished menu. It calls nothing of the code that lays one out, so that one slip can't be
// in both.
import ./menus { Menu, Stocked }
import ./pages { Button, CategoryId, Page, PageId, ProductId }

// Rules 1 to 3 of NOTES.md.
pub fn is_sound(menu: Menu, range: [Stocked]) -> Bool {
  menu.pages.all(page => page.slots.size == menu.slot_count and offers_something(page))
    and more_buttons_join_up(menu.pages)
    and has_one_button_for_each(menu.pages, range)
}

fn offers_something(page: Page) -> Bool {
  page.slots.any(slot => slot is some(:product(_) | :category(_)))
}

// A page has a "More" button just if a later one is in the same section.
fn more_buttons_join_up(all: [Page]) -> Bool {
  var continued = Set<CategoryId?>()
  for page in reverse all {
    needed = if continued.has(page.category) { 1 } else { 0 }
    if page.slots.count(slot => slot is some(:more)) != needed { return false }
    continued.add(page.category)
  }

  true
}

// Each product in the range has one button, each category with pages has one in the home section,
// and nothing else has any.
fn has_one_button_for_each(all: [Page], range: [Stocked]) -> Bool {
  var missing = Set.of(range.map(product => Button.product(product.id)))
  for page in all {
    if page.category is some(id) { missing.add(:category(id)) }
  }

  for page in all {
    for slot in page.slots {
      button = slot else continue
      if button is :more { continue }
      if button is :category(_) and page.category is not none { return false }
      if not missing.swap_remove(button) { return false }
    }
  }

  missing.is_empty()
}

// Each pinned product that's still in the range is still pinned, on the same page and in the same
// slot, unless it's the one that was released.
pub fn keeps_pins(before: Menu, after: Menu, range: [Stocked], released: ProductId?) -> Bool {
  range.all(product => {
    if not before.pinned.has(product.id) or released == product.id { return true }
    after.pinned.has(product.id) and spot_of(after, product.id) == spot_of(before, product.id)
  })
}

fn spot_of(menu: Menu, id: ProductId) -> (PageId, Int)? {
  for page in menu.pages {
    if page.slots.find(:product(id)) is some(slot) { return (page.id, slot) }
  }

  none
}
