// What each of the checks is sure to accept.
part of rules

spec fn joins_up(all: [Page]) -> Bool {
  every at, page in all {
    page.slots.count(slot => slot is some(:more))
      == Int(all[at + 1..].any(later => later.category == page.category))
  }
}

spec fn is_due(button: Button, all: [Page], range: [Stocked]) -> Bool {
  match button {
    :product(id) => range.any(product => product.id == id)
    :category(id) => all.any(page => page.category == id)
    :more => false
  }
}

spec fn has_each_due_button_once(all: [Page], range: [Stocked]) -> Bool {
  pages.is_tidy(all)
    and all.all(
      page => page.category is none or page.slots.all(slot => slot is not some(:category(_)))
    )
    and every button: Button {
      button is :more or is_due(button, all, range) == all.any(page => page.slots.has(button))
    }
}

spec fn is_index_of(positions: Map<Button, Int>, all: [Page]) -> Bool {
  every button: Button {
    positions.get(button) == all.find_where(page => page.slots.has(button))
  }
}

pub spec fn is_pin_kept(id: ProductId, before: Menu, after: Menu) -> Bool {
  opaque
  page = before.pages.first_where(each => each.slots.has(Button.product(id))) else return false
  after.pinned.has(id)
    and has_same_place(:product(id), before, after)
    and if page.category is some(category) {
      has_same_place(:category(category), before, after)
    } else {
      true
    }
}

pub spec fn has_same_place(button: Button, before: Menu, after: Menu) -> Bool {
  was = before.pages.first_where(page => page.slots.has(button)) else return false
  now = after.pages.first_where(page => page.slots.has(button)) else return false
  promises.is_same_page(was, now)
    and now.slots.find(button) == was.slots.find(button)
    and promises.page_number_of(button, after) <= promises.page_number_of(button, before)
}
