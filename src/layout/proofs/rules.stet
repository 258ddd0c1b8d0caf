// Why `is_sound` accepts every menu that keeps the promises.
part of rules

spec fn joins_up(all: [Page]) -> Bool {
  every at, page in all {
    page.slots.count(slot => slot is some(:more))
      == Int(all[at + 1..].any(later => later.category == page.category))
  }
}

proof fn more_buttons_are_in_place(menu: Menu, range: [Stocked]) {
  require pages.is_tidy(menu.pages), promises.is_sound(menu, range)
  claim joins_up(menu.pages)

  prove every page in menu.pages {
    page.slots.count(slot => slot is some(:more)) == Int(page.slots.has(Button.more))
  } by {
    more_is_counted_once(page)
  }

  prove every at, page in menu.pages {
    menu.pages.any(later => promises.is_behind(later, page))
      == menu.pages[at + 1..].any(later => later.category == page.category)
  } by {
    later_ids_are_further_on(menu.pages, at)
  }
}

proof fn more_is_counted_once(page: Page) {
  require pages.has_no_repeats(page)
  claim page.slots.count(slot => slot is some(:more)) == Int(page.slots.has(Button.more))

  if page.slots.find(:more) is some(at) {
    count_differs_at(page.slots, at, slot => slot is some(:more), _ => false)
  }
}

proof fn later_ids_are_further_on(all: [Page], at: Int) {
  require pages.is_tidy(all), 0 <= at < all.size
  claim all.any(later => promises.is_behind(later, all[at]))
    == all[at + 1..].any(later => later.category == all[at].category)

  prove every i, page in all {
    promises.is_behind(page, all[at]) == (i > at and page.category == all[at].category)
  }
}

spec fn is_due(button: Button, all: [Page], range: [Stocked]) -> Bool {
  match button {
    :product(id) => range.any(product => product.id == id)
    :category(id) => all.any(page => page.category == id)
    :more => false
  }
}

spec fn has_each_due_button_once(all: [Page], range: [Stocked]) -> Bool {
  pages.is_tidy(all)
    and all.all(
      page => page.category is none or page.slots.all(slot => slot is not some(:category(_)))
    )
    and every button: Button {
      button is :more or is_due(button, all, range) == all.any(page => page.slots.has(button))
    }
}

proof fn buttons_are_in_place(menu: Menu, range: [Stocked]) {
  require promises.is_workable(menu), promises.is_sound(menu, range)
  claim has_each_due_button_once(menu.pages, range)
}
