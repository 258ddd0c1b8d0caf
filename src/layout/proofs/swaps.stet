// Why a refresh is refused just when it should be, keeps a menu whole and saves what it says.
part of swaps

// ## Finding buttons

pub spec fn is_true_of(each: Movable, spot: Spot, menu: Menu, range: [Stocked]) -> Bool {
  each.button == button_at(spot, menu)
    and each.section == section_of(each.button, menu)
    and each.pace == pace_of(each.button, menu, range)
}

pub proof fn slot_has_its_button(menu: Menu, at: Int, slot: Int) {
  require pages.is_tidy(menu.pages),
    0 <= at < menu.pages.size,
    0 <= slot < menu.pages[at].slots.size
  claim button_at(Spot { page_id: menu.pages[at].id, slot }, menu)
    == (menu.pages[at].slots[slot] else :more)
  claim if menu.pages[at].slots[slot] is some(button) and button is not :more {
    is_on(button, at, menu)
  }
}

pub spec fn is_on(button: Button, at: Int, menu: Menu) -> Bool {
  0 <= at < menu.pages.size
    and menu.pages[at].slots.has(button)
    and section_of(button, menu) == menu.pages[at].category
    and page_number_of(button, menu) == number_of_page(at, menu)
}

pub spec fn number_of_page(at: Int, menu: Menu) -> Int {
  opaque
  if at < 0 or at >= menu.pages.size { return 0 }
  1 + menu.pages[..at].count(page => page.category == menu.pages[at].category)
}

proof fn page_has_its_button(menu: Menu, at: Int, button: Button) {
  require pages.is_tidy(menu.pages), 0 <= at < menu.pages.size
  require menu.pages[at].slots.has(button), button is not :more
  claim is_on(button, at, menu)
}

proof fn later_pages_are_deeper(menu: Menu, earlier: Int, later: Int) {
  require 0 <= earlier < later < menu.pages.size
  require menu.pages[earlier].category == menu.pages[later].category
  claim number_of_page(earlier, menu) < number_of_page(later, menu)

  section = menu.pages[later].category
  count_join(menu.pages[..earlier], menu.pages[earlier..later], page => page.category == section)
}

proof fn ids_give_the_depth(swap: Swap, menu: Menu) {
  require pages.is_tidy(menu.pages)

  spec forward = button_at(swap.forward, menu)
  spec back = button_at(swap.back, menu)
  claim if forward is not :more
      and back is not :more
      and section_of(forward, menu) == section_of(back, menu) {
    (swap.forward.page_id > swap.back.page_id)
      == (page_number_of(forward, menu) > page_number_of(back, menu))
  }

  if forward is not :more
      and back is not :more
      and menu.pages.find_where(page => page.id == swap.forward.page_id) is some(i)
      and menu.pages.find_where(page => page.id == swap.back.page_id) is some(j) {
    page_has_its_button(menu, i, forward)
    page_has_its_button(menu, j, back)
    if menu.pages[i].category == menu.pages[j].category and i != j {
      later_pages_are_deeper(menu, min(i, j), max(i, j))
    }
  }
}

proof fn faster_saves(swap: Swap, menu: Menu, range: [Stocked]) {
  require is_allowed(swap, menu)
  claim (saving(swap, menu, range) > 0)
    == (pace_of(button_at(swap.forward, menu), menu, range)
      > pace_of(button_at(swap.back, menu), menu, range))
}

proof fn pace_grows(menu: Menu, range: [Stocked], at: Int) {
  require 0 <= at < range.size
  claim every button: Button {
    pace_of(button, menu, range[..at + 1])
      == pace_of(button, menu, range[..at])
        + if promises.leads_to(button, range[at].id, menu) { range[at].pace } else { 0 }
  }
}

// ## Exchanging them

spec fn is_pairing(partners: Map<Button, Button>, swaps: [Swap], menu: Menu) -> Bool {
  swaps.all(
    swap => partners.get(button_at(swap.forward, menu)) == button_at(swap.back, menu)
      and partners.get(button_at(swap.back, menu)) == button_at(swap.forward, menu)
  ) and every button, _ in partners { swaps.any(swap => names(swap, button, menu)) }
}

spec fn partner_of(button: Button, partners: Map<Button, Button>) -> Button {
  partners.get(button) else button
}

spec fn is_exchange(before: Menu, after: Menu, partners: Map<Button, Button>) -> Bool {
  differs_only_in_slots(before, after) and every at, page in before.pages {
    every slot, was in page.slots {
      after.pages[at].slots[slot]
        == if was is some(button) { some(partner_of(button, partners)) } else { none }
    }
  }
}

// Partners are each other's, and are buttons of one section that may move.
spec fn are_partners(partners: Map<Button, Button>, menu: Menu) -> Bool {
  every button, other in partners {
    partners.get(other) == button
      and can_move(button, menu)
      and shows(menu, button)
      and section_of(button, menu) == section_of(other, menu)
  }
}

spec fn is_fair_exchange(before: Menu, after: Menu, partners: Map<Button, Button>) -> Bool {
  pages.is_tidy(before.pages)
    and are_partners(partners, before)
    and is_exchange(before, after, partners)
}

proof fn swaps_are_made(
  before: Menu,
  after: Menu,
  partners: Map<Button, Button>,
  swaps: [Swap],
  range: [Stocked],
) {
  require is_intact(before), promises.is_laid_out(before, range), are_allowed(swaps, before)
  require is_pairing(partners, swaps, before), is_exchange(before, after, partners)
  claim is_refresh(before, after, swaps, range)

  pairs_are_partners(partners, swaps, before)
  nothing_else_moves(before, after, partners, swaps)
  stays_intact(before, after, partners)
  stays_laid_out(before, after, partners, range)
  taps_are_saved(before, after, partners, swaps, range)
}

proof fn pairs_are_partners(partners: Map<Button, Button>, swaps: [Swap], menu: Menu) {
  require are_allowed(swaps, menu), is_pairing(partners, swaps, menu)
  claim are_partners(partners, menu)
}

proof fn nothing_else_moves(
  before: Menu,
  after: Menu,
  partners: Map<Button, Button>,
  swaps: [Swap],
) {
  require is_pairing(partners, swaps, before), is_exchange(before, after, partners)
  claim has_just_swapped(before, after, swaps)
}

proof fn pages_have_partners(before: Menu, after: Menu, partners: Map<Button, Button>) {
  require is_fair_exchange(before, after, partners)
  claim every at, page in after.pages {
    every button: Button {
      page.slots.has(button) == before.pages[at].slots.has(partner_of(button, partners))
    }
  }
}

proof fn stays_tidy(before: Menu, after: Menu, partners: Map<Button, Button>) {
  require is_fair_exchange(before, after, partners)
  claim pages.is_tidy(after.pages)
}

// It's in the section that it was in, on the page that its partner was on.
proof fn button_is_found(before: Menu, after: Menu, partners: Map<Button, Button>, button: Button) {
  require is_fair_exchange(before, after, partners)
  claim shows(after, button) == shows(before, button)
  claim section_of(button, after) == section_of(button, before)
  claim page_number_of(button, after) == page_number_of(partner_of(button, partners), before)

  pages_have_partners(before, after, partners)
  other = partner_of(button, partners)
  prove after.pages.find_where(page => page.slots.has(button))
    == before.pages.find_where(page => page.slots.has(other))
}

proof fn pins_keep_their_pages(before: Menu, after: Menu, partners: Map<Button, Button>) {
  require is_fair_exchange(before, after, partners)
  claim every at, page in after.pages {
    promises.has_pin_on(after, page) == promises.has_pin_on(before, before.pages[at])
  }

  claim every slot: Button? { holds(after, slot) == holds(before, slot) }
}

// Whatever is on a page now was already in that page's section.
proof fn sections_keep_their_buttons(before: Menu, after: Menu, partners: Map<Button, Button>) {
  require is_fair_exchange(before, after, partners)
  claim every button: Button { shows(after, button) == shows(before, button) } by {
    button_is_found(before, after, partners, button)
  }

  claim every button: Button {
    every section: CategoryId? {
      is_in(button, section, after) == is_in(button, section, before)
    }
  } by {
    section_keeps_its_button(before, after, partners, button, section)
  }
}

spec fn is_in(button: Button, section: CategoryId?, menu: Menu) -> Bool {
  menu.pages.any(page => page.category == section and page.slots.has(button))
}

proof fn section_keeps_its_button(
  before: Menu,
  after: Menu,
  partners: Map<Button, Button>,
  button: Button,
  section: CategoryId?,
) {
  require is_fair_exchange(before, after, partners)
  claim is_in(button, section, after) == is_in(button, section, before)

  pages_have_partners(before, after, partners)
  if button is not :more {
    stays_tidy(before, after, partners)
    button_is_found(before, after, partners, button)
    has_one_section(before, button, section)
  }
}

proof fn has_one_section(menu: Menu, button: Button, section: CategoryId?) {
  require pages.is_tidy(menu.pages), button is not :more
  claim is_in(button, section, menu)
    == (shows(menu, button) and section_of(button, menu) == section)
}

proof fn stays_intact(before: Menu, after: Menu, partners: Map<Button, Button>) {
  require is_intact(before), is_fair_exchange(before, after, partners)
  claim is_intact(after)

  stays_tidy(before, after, partners)
  pins_keep_their_pages(before, after, partners)
  sections_keep_their_buttons(before, after, partners)
  prove every page in after.pages {
    every slot in page.slots {
      if slot is some(button) { is_in(button, page.category, before) }
    }
  }

  prove every page in after.pages { promises.is_in_shape(page, after) }
  prove every at, page in after.pages {
    every slot, was in before.pages[at].slots {
      holds(after, page.slots[slot]) == holds(before, was)
    }
  }
}

proof fn stays_laid_out(
  before: Menu,
  after: Menu,
  partners: Map<Button, Button>,
  range: [Stocked],
) {
  require promises.is_laid_out(before, range), is_fair_exchange(before, after, partners)
  claim promises.is_laid_out(after, range)

  sections_keep_their_buttons(before, after, partners)
  prove every page in after.pages {
    every slot in page.slots {
      if slot is some(button) { shows(before, button) }
    }
  }

  prove every at, page in after.pages {
    page.slots.has(Button.more) == before.pages[at].slots.has(Button.more)
  }

  prove every page in after.pages { promises.offers_only(page, range) }
  prove every page in after.pages { promises.has_no_dead_link(page, after) }
  prove every page in after.pages {
    if page.category is some(id) {
      is_in(:category(id), none, before) and is_in(:category(id), none, after)
    }
  }

  prove every product in range {
    before.pinned.has(product.id)
      or is_in(:product(product.id), none, before)
      or is_in(:product(product.id), product.category, before)
  }
}

// ## The taps that are saved

// How many fewer taps on "More" this button needs after the swap.
spec fn gain(swap: Swap, button: Button, menu: Menu) -> Int {
  (forward, back) = (button_at(swap.forward, menu), button_at(swap.back, menu))
  if button == forward {
    depth_of(swap, menu)
  } else if button == back {
    -depth_of(swap, menu)
  } else {
    0
  }
}

spec fn depth_of(swap: Swap, menu: Menu) -> Int {
  page_number_of(button_at(swap.forward, menu), menu)
    - page_number_of(button_at(swap.back, menu), menu)
}

// The same for the whole way to a product.
spec fn taps_gained(swap: Swap, id: ProductId, menu: Menu) -> Int {
  opaque
  gain(swap, :product(id), menu)
    + if section_of(:product(id), menu) is some(category) {
      gain(swap, :category(category), menu)
    } else {
      0
    }
}

proof fn gains_add_up(partners: Map<Button, Button>, swaps: [Swap], menu: Menu, button: Button) {
  require are_allowed(swaps, menu), is_pairing(partners, swaps, menu)
  claim swaps.sum(swap => gain(swap, button, menu))
    == page_number_of(button, menu) - page_number_of(partner_of(button, partners), menu)

  if swaps.find_where(swap => names(swap, button, menu)) is some(at) {
    sum_differs_at(swaps, at, swap => gain(swap, button, menu), _ => 0)
  }
}

proof fn both_gains_add_up(swaps: [Swap], menu: Menu, id: ProductId) {
  claim swaps.sum(swap => taps_gained(swap, id, menu))
    == swaps.sum(swap => gain(swap, :product(id), menu))
      + if section_of(:product(id), menu) is some(category) {
        swaps.sum(swap => gain(swap, :category(category), menu))
      } else {
        0
      }

  if swaps.size > 0 { both_gains_add_up(swaps[..swaps.size - 1], menu, id) }
}

spec fn taps_saved_on(product: Stocked, swap: Swap, menu: Menu) -> Int {
  opaque
  product.pace * taps_gained(swap, product.id, menu)
}

proof fn product_saves(
  before: Menu,
  after: Menu,
  partners: Map<Button, Button>,
  swaps: [Swap],
  product: Stocked,
) {
  require is_fair_exchange(before, after, partners),
    are_allowed(swaps, before),
    is_pairing(partners, swaps, before)

  spec button = Button.product(product.id)
  claim swaps.sum(swap => taps_saved_on(product, swap, before))
    == product.pace * promises.taps_to(button, before)
      - product.pace * promises.taps_to(button, after)

  prove swaps.sum(swap => taps_gained(swap, product.id, before))
      == promises.taps_to(button, before) - promises.taps_to(button, after) by {
    both_gains_add_up(swaps, before, product.id)
    button_is_found(before, after, partners, button)
    gains_add_up(partners, swaps, before, button)
    if section_of(button, before) is some(id) {
      // Its category may be in another of the swaps.
      button_is_found(before, after, partners, :category(id))
    }
  }

  sum_scaled(
    swaps,
    product.pace,
    swap => taps_gained(swap, product.id, before),
    swap => taps_saved_on(product, swap, before),
  )
}

proof fn swap_saves(swap: Swap, menu: Menu, range: [Stocked]) {
  require pages.is_tidy(menu.pages), is_allowed(swap, menu)
  claim saving(swap, menu, range) == range.sum(product => taps_saved_on(product, swap, menu))

  if range.last() is some(last) {
    swap_saves(swap, menu, range[..range.size - 1])
    pace_grows(menu, range, range.size - 1)
    gain_is_by_the_way(swap, menu, last.id)
  }
}

proof fn gain_is_by_the_way(swap: Swap, menu: Menu, id: ProductId) {
  require pages.is_tidy(menu.pages), is_allowed(swap, menu)
  claim taps_gained(swap, id, menu)
    == (if promises.leads_to(button_at(swap.forward, menu), id, menu) {
      depth_of(swap, menu)
    } else {
      0
    })
      - (if promises.leads_to(button_at(swap.back, menu), id, menu) {
        depth_of(swap, menu)
      } else {
        0
      })

  if button_at(swap.forward, menu) is :category(category) {
    has_one_section(menu, :product(id), category)
  }
}

proof fn taps_are_saved(
  before: Menu,
  after: Menu,
  partners: Map<Button, Button>,
  swaps: [Swap],
  range: [Stocked],
) {
  require is_fair_exchange(before, after, partners),
    are_allowed(swaps, before),
    is_pairing(partners, swaps, before)
  claim total_taps(after, range) == total_taps(before, range) - total_saving(swaps, before, range)

  prove every swap in swaps {
    saving(swap, before, range) == range.sum(product => taps_saved_on(product, swap, before))
  } by {
    swap_saves(swap, before, range)
  }

  sum_by_rows_or_columns(
    range,
    swaps,
    (product, swap) => taps_saved_on(product, swap, before),
    product => swaps.sum(swap => taps_saved_on(product, swap, before)),
    swap => saving(swap, before, range),
  )

  products_save(before, after, partners, swaps, range)
}

proof fn products_save(
  before: Menu,
  after: Menu,
  partners: Map<Button, Button>,
  swaps: [Swap],
  range: [Stocked],
) {
  require is_fair_exchange(before, after, partners),
    are_allowed(swaps, before),
    is_pairing(partners, swaps, before)
  claim total_taps(before, range) - total_taps(after, range)
    == range.sum(product => swaps.sum(swap => taps_saved_on(product, swap, before)))

  if range.last() is some(last) {
    products_save(before, after, partners, swaps, range[..range.size - 1])
    product_saves(before, after, partners, swaps, last)
  }
}

pub proof fn savings_add_up(swaps: [Swap], menu: Menu, range: [Stocked]) {
  require all_save(swaps, menu, range)
  claim total_saving(swaps, menu, range) >= swaps.size
}
