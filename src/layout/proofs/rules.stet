// What each of the checks is sure to accept.
part of rules

spec fn joins_up(all: [Page]) -> Bool {
  every at in 0..all.size { joins_up_at(all, at) }
}

spec fn joins_up_at(all: [Page], at: Int) -> Bool {
  0 <= at < all.size
    and all[at].slots.count(slot => slot is some(:more))
      == Int(all[at + 1..].any(later => later.category == all[at].category))
}

spec fn is_due(button: Button, all: [Page], range: [Stocked]) -> Bool {
  match button {
    :product(id) => range.any(product => product.id == id)
    :category(id) => all.any(page => page.category == id)
    :more => false
  }
}

spec fn has_each_due_button_once(all: [Page], range: [Stocked]) -> Bool {
  pages.is_tidy(all)
    and all.all(
      page => page.category is none or page.slots.all(slot => slot is not some(:category(_)))
    )
    and shows_just_what_is_due(all, range)
}

spec fn shows_just_what_is_due(all: [Page], range: [Stocked]) -> Bool {
  every button: Button {
    button is :more or is_due(button, all, range) == all.any(page => page.slots.has(button))
  }
}

spec fn are_due(slots: [Button?], all: [Page], range: [Stocked]) -> Bool {
  every slot in slots {
    if slot is some(button) { button is :more or is_due(button, all, range) }
  }
}

proof fn checks_are_enough(menu: Menu, range: [Stocked]) {
  require promises.is_intact(menu), promises.starts_at_home(menu)
  require joins_up(menu.pages), shows_just_what_is_due(menu.pages, range)
  require menu.pages.all(page => page.slots.any(slot => slot is some(:product(_) | :category(_))))
  claim promises.is_sound(menu, range)

  prove every at, page in menu.pages {
    joins_up_at(menu.pages, at)
      and menu.pages[at + 1..].any(later => later.category == page.category)
        == menu.pages.any(later => promises.is_behind(later, page))
  }
}

spec fn is_index_of(positions: Map<Button, Int>, all: [Page]) -> Bool {
  every button: Button {
    positions.get(button) == all.find_where(page => page.slots.has(button))
  }
}

pub spec fn is_pin_kept(id: ProductId, before: Menu, after: Menu) -> Bool {
  opaque
  page = before.pages.first_where(each => each.slots.has(Button.product(id))) else return false
  after.pinned.has(id)
    and has_same_place(:product(id), before, after)
    and if page.category is some(category) {
      has_same_place(:category(category), before, after)
    } else {
      true
    }
}

pub spec fn has_same_place(button: Button, before: Menu, after: Menu) -> Bool {
  was = before.pages.first_where(page => page.slots.has(button)) else return false
  now = after.pages.first_where(page => page.slots.has(button)) else return false
  promises.is_same_page(was, now)
    and now.slots.find(button) == was.slots.find(button)
    and promises.page_number_of(button, after) <= promises.page_number_of(button, before)
}
