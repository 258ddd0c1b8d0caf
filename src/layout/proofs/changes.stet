// Why `apply` keeps its claims: what each change does to the draft, and that arranging the draft
// doesn't undo it.
part of changes

// ## What the edits do

spec fn has_pins_after(change: Change, before: Menu, range: [Stocked], draft: Menu) -> Bool {
  draft.slot_count == before.slot_count
    and draft.next_page_id == before.next_page_id
    and every id: ProductId {
      draft.pinned.has(id) == is_pinned_after(change, id, before, range)
    }
}

spec fn has_new_pin(id: ProductId, before: Menu, draft: Menu) -> Bool {
  draft.slot_count == before.slot_count
    and draft.next_page_id == before.next_page_id
    and every other: ProductId {
      draft.pinned.has(other) == (before.pinned.has(other) or other == id)
    }
}

spec fn has_slots_for_more(menu: Menu) -> Bool {
  menu.pages.all(page => promises.has_slot_for_more(page, menu))
}

spec fn is_like(was: Page, now: Page) -> Bool {
  promises.is_same_page(was, now) and now.slots.size == was.slots.size
}

spec fn has_same_pages(was: [Page], now: [Page]) -> Bool {
  now.size == was.size and every at, page in was { is_like(page, now[at]) }
}

spec fn is_replaced(was: Page, now: Page, button: Button, replacement: Button?) -> Bool {
  is_like(was, now) and every at, slot in was.slots {
    now.slots[at] == if slot == button { replacement } else { slot }
  }
}

// `button` has gone to this slot of the page at `at`. What was there has its old slot if that's on
// the same page, and is otherwise gone.
spec fn is_move(was: [Page], now: [Page], button: Button, at: Int, slot: Int) -> Bool {
  0 <= at < was.size
    and 0 <= slot < was[at].slots.size
    and has_same_pages(was, now)
    and every i, page in was {
      every j, shown in page.slots {
        now[i].slots[j]
          == if i == at and j == slot {
            some(button)
          } else if shown != button {
            shown
          } else if i == at {
            was[at].slots[slot]
          } else {
            none
          }
      }
    }
}

// The slot isn't "More", and no pin needs it, other than that of the product `id`.
spec fn is_free(slot: Button?, menu: Menu, id: ProductId) -> Bool {
  slot is not some(:more) and every page in menu.pages {
    every shown in page.slots {
      if slot is some(button) and menus.is_held_for(button, shown, page, menu) {
        shown == Button.product(id)
      }
    }
  }
}

spec fn has_moved(before: Menu, now: [Page], id: ProductId, spot: Spot) -> Bool {
  any at, page in before.pages {
    page.id == spot.page_id
      and is_move(before.pages, now, :product(id), at, spot.slot)
      and is_free(page.slots[spot.slot], before, id)
  }
}

spec fn can_go_to(spot: Spot, product: Stocked, menu: Menu) -> Bool {
  menu.pages.any(
    page => page.id == spot.page_id
      and (promises.is_home_or_own(page, product) or page.slots.has(Button.product(product.id)))
  )
}

spec fn pins_where_it_may(change: Change, before: Menu, range: [Stocked]) -> Bool {
  every product in range {
    if change is :pin(id, some(spot)) and id == product.id { can_go_to(spot, product, before) }
  }
}

spec fn has_promoted(before: Menu, draft: Menu, id: ProductId, slot: Int) -> Bool {
  has_new_pin(id, before, draft)
    and has_slots_for_more(draft)
    and before.pages.first_where(page => page.category is none) is some(home)
    and has_moved(before, draft.pages, id, Spot { page_id: home.id, slot })
    and (not before.pinned.has(id) or is_on_first_page(slot, :product(id), before))
}

spec fn is_takeover(was: [Page], now: [Page], merged: Button, survivor: Button) -> Bool {
  has_same_pages(was, now) and every i, page in was {
    every j, shown in page.slots {
      now[i].slots[j]
        == if shown == survivor { none } else if shown == merged { some(survivor) } else { shown }
    }
  }
}

// ## What's true of every draft

spec fn is_draft(draft: Menu, before: Menu, change: Change, range: [Stocked]) -> Bool {
  has_pins_after(change, before, range, draft)
    and has_same_pages(before.pages, draft.pages)
    and promises.can_lay_out(draft, range)
    and leaves_others_alone(change, before, range, draft)
    and leaves_pins_alone(change, before, range)
    and places_new_pin(change, before, range, draft)
}

spec fn is_untouched(button: Button, before: Menu, draft: Menu) -> Bool {
  has_same_pages(before.pages, draft.pages) and every i, page in before.pages {
    every j, shown in page.slots {
      if shown == button { draft.pages[i].slots[j] == shown }
    }
  }
}

spec fn leaves_others_alone(change: Change, before: Menu, range: [Stocked], draft: Menu) -> Bool {
  opaque
  every button: Button {
    is_moved_by(change, button, before, range) or is_untouched(button, before, draft)
  }
}

spec fn leaves_pins_alone(change: Change, before: Menu, range: [Stocked]) -> Bool {
  opaque
  every product in range {
    if stays_pinned(change, product.id, before) {
      not is_moved_by(change, :product(product.id), before, range) and every page in before.pages {
        if page.slots.has(Button.product(product.id)) and page.category is some(id) {
          not is_moved_by(change, :category(id), before, range)
        }
      }
    }
  }
}

spec fn places_new_pin(change: Change, before: Menu, range: [Stocked], draft: Menu) -> Bool {
  opaque
  match change {
    :pin(id, some(spot)) => is_sold(:product(id), range) and is_at(spot, :product(id), draft)
    :promote(id, slot) =>
      is_sold(:product(id), range) and is_on_first_page(slot, :product(id), draft)
    :merge(merged, survivor) => every spot: Spot {
      if inherits_pin(before, merged, survivor, range) and is_at(spot, :product(merged), before) {
        is_at(spot, :product(survivor), draft)
      }
    }
    :pin(_, none) | :restock | :recategorize(_) | :unpin(_) | :refresh(_) => true
  }
}

proof fn pins_alone_change(before: Menu, change: Change, range: [Stocked], draft: Menu) {
  require is_ready(before, change, range),
    change is :restock | :recategorize(_) | :unpin(_) | :pin(_, none)
  require draft.pages == before.pages, has_pins_after(change, before, range, draft)
  require change is not :pin(_, _) or has_slots_for_more(draft)
  claim is_draft(draft, before, change, range)
}

proof fn move_is_tidy(was: [Page], now: [Page], button: Button, at: Int, slot: Int) {
  require pages.is_tidy(was), is_move(was, now, button, at, slot), button is not :more
  require was[at].slots[slot] is not some(:more)
  claim pages.is_tidy(now)
}

proof fn moved_pin_is_drafted(
  before: Menu,
  id: ProductId,
  spot: Spot,
  range: [Stocked],
  draft: Menu,
) {
  require is_intact(before), range.all_distinct(product => product.id), is_sold(:product(id), range)
  require has_pins_after(:pin(id, spot), before, range, draft), has_slots_for_more(draft)
  require has_moved(before, draft.pages, id, spot)
  claim is_draft(draft, before, :pin(id, spot), range)

  prove every at, page in before.pages {
    if page.id == spot.page_id
        and is_move(before.pages, draft.pages, :product(id), at, spot.slot)
        and is_free(page.slots[spot.slot], before, id) {
      is_draft(draft, before, :pin(id, spot), range)
    }
  } by {
    move_is_drafted(before, id, spot, at, range, draft)
  }
}

proof fn move_is_drafted(
  before: Menu,
  id: ProductId,
  spot: Spot,
  at: Int,
  range: [Stocked],
  draft: Menu,
) {
  require is_intact(before), range.all_distinct(product => product.id), is_sold(:product(id), range)
  require has_pins_after(:pin(id, spot), before, range, draft), has_slots_for_more(draft)
  require is_move(before.pages, draft.pages, :product(id), at, spot.slot)
  require before.pages[at].id == spot.page_id,
    is_free(before.pages[at].slots[spot.slot], before, id)
  claim is_draft(draft, before, :pin(id, spot), range)

  occupant = before.pages[at].slots[spot.slot]
  move_is_tidy(before.pages, draft.pages, :product(id), at, spot.slot)
  pages.tidy_pages_differ(before.pages)
  prove every button: Button {
    if shows(before, button) and occupant != button and button != :product(id) {
      shows(draft, button)
    }
  }
}

proof fn promotion_is_drafted(
  before: Menu,
  id: ProductId,
  slot: Int,
  range: [Stocked],
  draft: Menu,
) {
  require is_intact(before), range.all_distinct(product => product.id), is_sold(:product(id), range)
  require has_promoted(before, draft, id, slot)
  claim is_draft(draft, before, :promote(id, slot), range)

  if before.pages.find_where(page => page.category is none) is some(at) {
    spot = Spot { page_id: before.pages[at].id, slot }
    pages.tidy_pages_differ(before.pages)
    prove is_move(before.pages, draft.pages, :product(id), at, slot)
    moved_pin_is_drafted(before, id, spot, range, draft)
    prove every button: Button {
      is_at(spot, button, before) == is_on_first_page(slot, button, before)
    }

    prove draft.pages.find_where(page => page.category is none) == at
    prove places_new_pin(:promote(id, slot), before, range, draft)
    prove if before.pinned.has(id) { is_untouched(:product(id), before, draft) }
  }
}

proof fn takeover_is_tidy(was: [Page], now: [Page], merged: Button, survivor: Button) {
  require pages.is_tidy(was), is_takeover(was, now, merged, survivor), merged is not :more
  claim pages.is_tidy(now)
}

proof fn merge_is_drafted(
  before: Menu,
  merged: ProductId,
  survivor: ProductId,
  range: [Stocked],
  draft: Menu,
) {
  require is_ready(before, :merge(merged, survivor), range),
    has_pins_after(:merge(merged, survivor), before, range, draft)
  require if inherits_pin(before, merged, survivor, range)
      or not shows(before, :product(survivor)) {
    is_takeover(before.pages, draft.pages, :product(merged), :product(survivor))
  } else {
    draft.pages == before.pages
  }

  claim is_draft(draft, before, :merge(merged, survivor), range)

  if inherits_pin(before, merged, survivor, range) or not shows(before, :product(survivor)) {
    takeover_is_workable(before, merged, survivor, range, draft)
  } else {
    pins_alone_change(before, :restock, range, draft)
  }
}

proof fn takeover_is_workable(
  before: Menu,
  merged: ProductId,
  survivor: ProductId,
  range: [Stocked],
  draft: Menu,
) {
  require is_intact(before),
    has_pins_after(:merge(merged, survivor), before, range, draft),
    not before.pinned.has(survivor)
  require is_takeover(before.pages, draft.pages, :product(merged), :product(survivor))
  claim promises.is_workable(draft)
  claim every id in draft.pinned { id == merged or shows(draft, :product(id)) }

  takeover_is_tidy(before.pages, draft.pages, :product(merged), :product(survivor))
  prove every button: Button {
    if shows(before, button) and button != :product(merged) and button != :product(survivor) {
      shows(draft, button)
    }
  }

  prove every i, page in draft.pages {
    every j, shown in page.slots {
      if holds(draft, shown) { holds(before, before.pages[i].slots[j]) }
    }
  }
}

proof fn refresh_is_drafted(before: Menu, chosen: List<Swap>, range: [Stocked], draft: Menu) {
  require is_ready(before, :refresh(chosen), range), promises.are_allowed(chosen, before)
  require promises.is_refresh(before, draft, chosen, range)
  claim is_draft(draft, before, :refresh(chosen), range)

  prove promises.differs_only_in_slots(before, draft)
  prove leaves_others_alone(:refresh(chosen), before, range, draft)
  prove every button: Button {
    if holds(before, button) { not is_moved_by(:refresh(chosen), button, before, range) }
  }

  prove leaves_pins_alone(:refresh(chosen), before, range)
}

// ## From the draft to the finished menu

// What `Menu.arranged` says of the menu that it returns.
spec fn is_arranged(draft: Menu, after: Menu, range: [Stocked]) -> Bool {
  after.slot_count == draft.slot_count
    and promises.is_workable(after)
    and promises.is_laid_out(after, range)
    and keeps_pins_of(draft, after, range)
    and promises.adds_pages_at_the_back(draft, after)
    and every id: ProductId {
      after.pinned.has(id) == (draft.pinned.has(id) and is_sold(:product(id), range))
    }
    and every button: Button {
      promises.keeps_its_slot(button, draft, after)
        and (button is :more or promises.goes_back_only_if_slowest(button, draft, after, range))
    }
}

proof fn promises_are_kept(
  before: Menu,
  change: Change,
  range: [Stocked],
  draft: Menu,
  after: Menu,
) {
  require is_ready(before, change, range), is_draft(draft, before, change, range)
  require pins_where_it_may(change, before, range)
  require if change is :refresh(chosen) {
    identical(after, draft)
      and promises.is_refresh(before, draft, chosen, range)
      and promises.all_save(chosen, before, range)
  } else {
    is_arranged(draft, after, range)
  }

  claim promises.is_kept_whole(before, after, range)
  claim promises.leads_none_astray(before, after, range)
  claim promises.honors_pins(before, change, after, range)
  claim promises.stays_familiar(before, change, after, range)
  claim promises.does_what_was_asked(before, change, after, range)
  claim every product in range {
    if stays_pinned(change, product.id, before) { rules.is_pin_kept(product.id, before, after) }
  }

  if change is :refresh(chosen) {
    draft_can_be_kept(draft, range)
    swaps.savings_add_up(chosen, before, range)
  }

  pins_stay_put(before, change, range, draft, after)
  new_pin_is_placed(before, change, range, draft, after)
  if change is :promote(id, slot) {
    promotion_takes_one_tap(before, id, slot, range, draft, after)
  }

  others_stay_familiar(before, change, range, draft, after)
  pins_come_no_further(before, change, range, after)
  none_is_led_astray(before, change, range, draft, after)
}

// A refresh's draft is the finished menu.
proof fn draft_can_be_kept(draft: Menu, range: [Stocked]) {
  require is_intact(draft), promises.is_laid_out(draft, range)
  claim keeps_pins_of(draft, draft, range) and promises.adds_pages_at_the_back(draft, draft)
  claim every id in draft.pinned { is_sold(:product(id), range) }
  claim every button: Button { promises.keeps_its_slot(button, draft, draft) }
  claim every button: Button {
    button is :more or promises.goes_back_only_if_slowest(button, draft, draft, range)
  }

  pages.tidy_pages_differ(draft.pages)
}

spec fn keeps_pins_of(draft: Menu, after: Menu, range: [Stocked]) -> Bool {
  every product in range {
    if draft.pinned.has(product.id) { promises.keeps_the_way_to(product.id, draft, after) }
  }
}

proof fn pins_stay_put(before: Menu, change: Change, range: [Stocked], draft: Menu, after: Menu) {
  require has_pins_after(change, before, range, draft), keeps_pins_of(draft, after, range)
  require leaves_others_alone(change, before, range, draft),
    leaves_pins_alone(change, before, range)
  claim every product in range {
    if stays_pinned(change, product.id, before) {
      promises.keeps_the_way_to(product.id, before, after)
    }
  }
}

proof fn new_pin_is_placed(
  before: Menu,
  change: Change,
  range: [Stocked],
  draft: Menu,
  after: Menu,
) {
  require has_pins_after(change, before, range, draft), keeps_pins_of(draft, after, range)
  require places_new_pin(change, before, range, draft)
  claim if change is :pin(id, some(spot)) { is_at(spot, :product(id), after) }
  claim if change is :merge(merged, survivor)
      and is_sold(:product(survivor), range)
      and inherits_pin(before, merged, survivor, range) {
    every spot: Spot {
      if is_at(spot, :product(merged), before) { is_at(spot, :product(survivor), after) }
    }
  }
}

proof fn others_stay_familiar(
  before: Menu,
  change: Change,
  range: [Stocked],
  draft: Menu,
  after: Menu,
) {
  require leaves_others_alone(change, before, range, draft),
    has_same_pages(before.pages, draft.pages)
  require draft.next_page_id == before.next_page_id, promises.adds_pages_at_the_back(draft, after)
  require every button: Button { promises.keeps_its_slot(button, draft, after) }
  require every button: Button {
    button is :more or promises.goes_back_only_if_slowest(button, draft, after, range)
  }

  claim promises.adds_pages_at_the_back(before, after)
  claim every button: Button {
    if not is_moved_by(change, button, before, range) {
      promises.keeps_its_slot(button, before, after)
        and (button is :more or promises.goes_back_only_if_slowest(button, before, after, range))
    }
  }
}

proof fn none_is_led_astray(
  before: Menu,
  change: Change,
  range: [Stocked],
  draft: Menu,
  after: Menu,
) {
  require is_ready(before, change, range), is_draft(draft, before, change, range)
  require pins_where_it_may(change, before, range), keeps_pins_of(draft, after, range)
  require pages.is_tidy(after.pages), range.all(product => promises.is_easy_to_find(product, after))
  require every id in after.pinned { draft.pinned.has(id) }
  claim every product in range {
    if shows(before, :product(product.id)) { promises.is_not_led_astray(product, before, after) }
  } by {
    if after.pinned.has(product.id) {
      pin_is_not_led_astray(product, before, change, range, draft)
      staying_put_is_not_straying(product, before, draft, after)
    }
  }
}

proof fn pin_is_not_led_astray(
  product: Stocked,
  before: Menu,
  change: Change,
  range: [Stocked],
  draft: Menu,
) {
  require is_ready(before, change, range), is_draft(draft, before, change, range)
  require pins_where_it_may(change, before, range), range.has(product)
  require shows(before, :product(product.id)), draft.pinned.has(product.id)
  claim promises.is_not_led_astray(product, before, draft)

  button = Button.product(product.id)
  pages.tidy_pages_differ(draft.pages)
  if stays_pinned(change, product.id, before) {
    prove is_untouched(button, before, draft)
  } else if change is :pin(_, some(spot)) {
    prove is_at(spot, button, draft) and can_go_to(spot, product, before)
  } else if change is :promote(_, slot) {
    prove is_on_first_page(slot, button, draft)
  } else if change is :merge(merged, survivor) {
    prove survivor == product.id and inherits_pin(before, merged, survivor, range)
    if before.pages.first_where(page => page.slots.has(Button.product(merged))) is some(page)
        and page.slots.find(:product(merged)) is some(slot) {
      spot = Spot { page_id: page.id, slot }
      prove is_at(spot, button, draft)
    }
  }
}

proof fn staying_put_is_not_straying(product: Stocked, before: Menu, draft: Menu, after: Menu) {
  require promises.is_not_led_astray(product, before, draft), pages.is_tidy(after.pages)
  require shows(draft, :product(product.id)), promises.stays_put(:product(product.id), draft, after)
  claim promises.is_not_led_astray(product, before, after)
}

// ## Taps

// The product stays on its page, and no page comes in front of that.
proof fn promotion_takes_one_tap(
  before: Menu,
  id: ProductId,
  slot: Int,
  range: [Stocked],
  draft: Menu,
  after: Menu,
) {
  require is_draft(draft, before, :promote(id, slot), range), keeps_pins_of(draft, after, range)
  require pages.is_tidy(after.pages), promises.adds_pages_at_the_back(draft, after)
  claim is_sold(:product(id), range) and is_on_first_page(slot, :product(id), after)
  claim promises.taps_to(:product(id), after) == 1

  first_page_stays_first(:product(id), slot, draft, after)
  first_page_is_one_tap_away(:product(id), slot, after)
}

proof fn first_page_stays_first(button: Button, slot: Int, before: Menu, after: Menu) {
  require promises.is_workable(before),
    pages.is_tidy(after.pages),
    promises.adds_pages_at_the_back(before, after)
  require is_on_first_page(slot, button, before), promises.stays_put(button, before, after)
  claim is_on_first_page(slot, button, after)
}

proof fn first_page_is_one_tap_away(button: Button, slot: Int, menu: Menu) {
  require pages.is_tidy(menu.pages), button is not :more, is_on_first_page(slot, button, menu)
  claim promises.taps_to(button, menu) == 1
}

proof fn pins_come_no_further(before: Menu, change: Change, range: [Stocked], after: Menu) {
  require is_ready(before, change, range),
    pages.is_tidy(after.pages),
    promises.adds_pages_at_the_back(before, after)
  require every product in range {
    if stays_pinned(change, product.id, before) {
      after.pinned.has(product.id) and promises.keeps_the_way_to(product.id, before, after)
    }
  }

  claim every product in range {
    if stays_pinned(change, product.id, before) {
      rules.is_pin_kept(product.id, before, after)
        and promises.taps_to(:product(product.id), after)
          <= promises.taps_to(:product(product.id), before)
    }
  } by {
    pin_comes_no_further(product.id, before, after)
  }
}

proof fn pin_comes_no_further(id: ProductId, before: Menu, after: Menu) {
  require is_intact(before),
    pages.is_tidy(after.pages),
    promises.adds_pages_at_the_back(before, after)
  require shows(before, :product(id)),
    promises.keeps_the_way_to(id, before, after),
    after.pinned.has(id)
  claim rules.is_pin_kept(id, before, after)
  claim promises.taps_to(:product(id), after) <= promises.taps_to(:product(id), before)

  button_comes_no_further(:product(id), before, after)
}

proof fn button_comes_no_further(button: Button, before: Menu, after: Menu) {
  require promises.is_workable(before),
    pages.is_tidy(after.pages),
    promises.adds_pages_at_the_back(before, after)
  require button is not :more, shows(before, button), promises.stays_put(button, before, after)
  claim rules.has_same_place(button, before, after)

  pages.tidy_pages_differ(after.pages)
  if before.pages.find_where(page => page.slots.has(button)) is some(was)
      and after.pages.find_where(page => page.slots.has(button)) is some(now) {
    no_page_comes_in_front(before, was, after, now)
  }
}

// New pages have higher ids, so each page that's in front of this one was already in front of it.
proof fn no_page_comes_in_front(before: Menu, was: Int, after: Menu, now: Int) {
  require pages.is_tidy(before.pages),
    pages.is_tidy(after.pages),
    promises.adds_pages_at_the_back(before, after)
  require 0 <= was < before.pages.size, 0 <= now < after.pages.size
  require promises.is_same_page(before.pages[was], after.pages[now]),
    before.pages[was].id < before.next_page_id
  claim after.pages[..now].count(page => page.category == after.pages[now].category)
    <= before.pages[..was].count(page => page.category == before.pages[was].category)

  section = before.pages[was].category
  old_front = before.pages[..was].filter(page => page.category == section)
  new_front = after.pages[..now].filter(page => page.category == section)
  prove after.pages[..now].all_distinct(page => page.id)

  pigeonhole(new_front, page => page.id, old_front.map(page => page.id))
}
