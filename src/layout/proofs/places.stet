// Why `locate` gives each button its true place.
part of places

// It has the buttons of these pages, and of these slots of the next.
spec fn has_found(found: Map<Button, Place>, done: [Page], slots: [Button?]) -> Bool {
  every button: Button {
    found.has(button)
      == (button is not :more and (done.any(page => page.slots.has(button)) or slots.has(button)))
  }
}

spec fn are_right(found: Map<Button, Place>, menu: Menu) -> Bool {
  not promises.is_workable(menu)
    or every button, place in found { is_place_of(button, place, menu) }
}

spec fn taps_before(page: Page, menu: Menu) -> Int {
  opaque
  if page.category is some(id) { promises.page_number_of(:category(id), menu) } else { 0 }
}

// A category's button is at home, so all the taps to it are on "More" or on itself.
proof fn way_in_is_right(found: Map<Button, Place>, menu: Menu, page: Page) {
  require are_right(found, menu)
  claim if promises.is_workable(menu)
      and page.category is some(id)
      and found.get(:category(id)) is some(place) {
    place.taps == taps_before(page, menu)
  }
}

proof fn place_is_right(
  menu: Menu,
  at: Int,
  slot: Int,
  button: Button,
  page_number: Int,
  taps: Int,
) {
  require 0 <= at < menu.pages.size,
    menu.pages[at].slots.get(slot) == some(some(button)),
    button is not :more
  require page_number
    == 1 + menu.pages[..at].count(each => each.category == menu.pages[at].category)
  require not promises.is_workable(menu) or taps == page_number + taps_before(menu.pages[at], menu)
  claim if promises.is_workable(menu) {
    is_place_of(
      button,
      Place {
        page_id: menu.pages[at].id,
        category: menu.pages[at].category,
        page_number,
        slot,
        taps,
      },
      menu,
    )
  }

  if promises.is_workable(menu) {
    prove menu.pages.find_where(page => page.slots.has(button)) == at
  }
}
