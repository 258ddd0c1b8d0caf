// Why `Menu.arranged` keeps its claims: how a range is shared out among the sections, what
// arranging does to each, and how they add up to a menu.
part of menus

// ## Held buttons

// The slot has a pin, which is this button or is behind it.
pub spec fn is_held_for(button: Button, slot: Button?, page: Page, menu: Menu) -> Bool {
  slot is some(:product(id))
    and menu.pinned.has(id)
    and (slot == button or (button is :category(category) and page.category == category))
}

// ## Sharing out the range

spec fn section_meant_for(menu: Menu, product: Stocked) -> CategoryId? {
  opaque
  if menu.pinned.has(product.id)
      and menu.pages.find_where(page => page.slots.has(Button.product(product.id))) is some(at) {
    menu.pages[at].category
  } else {
    product.category
  }
}

spec fn entry_for(menu: Menu, product: Stocked) -> Entry {
  Entry { button: :product(product.id), pace: product.pace, is_held: menu.pinned.has(product.id) }
}

spec fn group_of(groups: Groups, section: CategoryId?) -> [Entry] {
  if groups.get(section) is some(group) { group } else { [] }
}

spec fn entries_in(menu: Menu, range: [Stocked], section: CategoryId?) -> [Entry] {
  range
    .filter(product => section_meant_for(menu, product) == section)
    .map(product => entry_for(menu, product))
}

spec fn is_grouping(groups: Groups, menu: Menu, range: [Stocked]) -> Bool {
  opaque
  every section: CategoryId? {
    group_of(groups, section) == entries_in(menu, range, section)
      and groups.has(section) == (group_of(groups, section).size > 0)
  }
}

proof fn grouping_starts(groups: Groups, menu: Menu) {
  require groups.is_empty()
  claim is_grouping(groups, menu, [])
}

proof fn grouping_grows(was: Groups, now: Groups, menu: Menu, range: [Stocked], at: Int) {
  require 0 <= at < range.size, is_grouping(was, menu, range[..at])
  require every section: CategoryId? {
    if section == section_meant_for(menu, range[at]) {
      now.has(section)
        and group_of(now, section) == group_of(was, section) + [entry_for(menu, range[at])]
    } else {
      now.get(section) == was.get(section)
    }
  }

  claim is_grouping(now, menu, range[..at + 1])
}

// Each group has some products' buttons, and no button is there twice.
spec fn are_distinct_groups(groups: Groups) -> Bool {
  opaque
  every section, group in groups {
    group.size > 0 and group.all_distinct(entry => entry.button) and every entry in group {
      entry.button is :product(_) and every other_section, other in groups {
        if other.any(each => each.button == entry.button) { other_section == section }
      }
    }
  }
}

proof fn group_has_its_products(
  groups: Groups,
  menu: Menu,
  range: [Stocked],
  section: CategoryId?,
) {
  require is_grouping(groups, menu, range), range.all_distinct(product => product.id)
  claim group_of(groups, section).all_distinct(entry => entry.button)
  claim groups.has(section) == (group_of(groups, section).size > 0)
  claim every entry in group_of(groups, section) {
    range.any(
      product => section_meant_for(menu, product) == section and entry == entry_for(menu, product)
    )
  }

  claim every product in range {
    if section_meant_for(menu, product) == section {
      group_of(groups, section).has(entry_for(menu, product))
    }
  }
}

proof fn groups_are_apart(groups: Groups, menu: Menu, range: [Stocked]) {
  require is_grouping(groups, menu, range), range.all_distinct(product => product.id)
  claim are_distinct_groups(groups)

  prove every section, group in groups {
    group.size > 0 and group.all_distinct(entry => entry.button) and every entry in group {
      range.any(
        product => section_meant_for(menu, product) == section
          and entry.button == :product(product.id)
      )
    }
  } by {
    group_has_its_products(groups, menu, range, section)
  }
}

spec fn is_paged(section: CategoryId?, group: [Entry]) -> Bool {
  section is not none and (group.size > 1 or group.any(entry => entry.is_held))
}

spec fn has_pages(groups: Groups, section: CategoryId?) -> Bool {
  is_paged(section, group_of(groups, section))
}

// A group is shown at home by its category's button if it has pages, and otherwise by its own.
spec fn sends_home(section: CategoryId?, group: [Entry], entry: Entry) -> Bool {
  if section is some(id) and is_paged(section, group) {
    entry.button == :category(id)
      and entry.pace == group.sum(each => each.pace)
      and entry.is_held == group.any(each => each.is_held)
  } else {
    group.has(entry)
  }
}

spec fn has_sent_home(section: CategoryId?, group: [Entry], home: [Entry]) -> Bool {
  if is_paged(section, group) {
    home.any(entry => sends_home(section, group, entry))
  } else {
    group.all(entry => home.has(entry))
  }
}

spec fn is_home_of(home: [Entry], groups: Groups) -> Bool {
  opaque
  home.all_distinct(entry => entry.button)
    and home.all(entry => any section, group in groups { sends_home(section, group, entry) })
    and every section, group in groups { has_sent_home(section, group, home) }
}

// The entries differ, and those that are held are already in this section.
spec fn entries_fit(menu: Menu, section: CategoryId?, entries: [Entry]) -> Bool {
  opaque
  entries.all_distinct(entry => entry.button) and every entry in entries {
    entry.button is not :more and (not entry.is_held or is_held_in(menu, section, entry.button))
  }
}

spec fn is_held_in(menu: Menu, section: CategoryId?, button: Button) -> Bool {
  holds(menu, button)
    and menu.pages.any(page => page.category == section and page.slots.has(button))
}

proof fn group_fits(menu: Menu, range: [Stocked], groups: Groups, section: CategoryId?) {
  require can_lay_out(menu, range), is_grouping(groups, menu, range)
  claim entries_fit(menu, section, group_of(groups, section))

  group_has_its_products(groups, menu, range, section)
}

proof fn sent_entry_fits(menu: Menu, section: CategoryId?, group: [Entry], entry: Entry) {
  require is_workable(menu), entries_fit(menu, section, group), sends_home(section, group, entry)
  require every each in group { each.button is :product(_) }
  claim entry.button is not :more and (not entry.is_held or is_held_in(menu, none, entry.button))
}

proof fn home_is_planned(menu: Menu, range: [Stocked], groups: Groups, home: [Entry]) {
  require can_lay_out(menu, range), is_grouping(groups, menu, range), is_home_of(home, groups)
  claim entries_fit(menu, none, home)

  groups_are_apart(groups, menu, range)
  prove every entry in home {
    every section, group in groups {
      if sends_home(section, group, entry) {
        entry.button is not :more and (not entry.is_held or is_held_in(menu, none, entry.button))
      }
    }
  } by {
    group_fits(menu, range, groups, section)
    sent_entry_fits(menu, section, group, entry)
  }
}

proof fn leavers_are_not_at_home(groups: Groups, home: [Entry], id: CategoryId) {
  require are_distinct_groups(groups), is_home_of(home, groups), groups.has(id)
  claim group_of(groups, id).size > 0
  claim every entry in group_of(groups, id) { entry.button is :product(_) }
  claim if has_pages(groups, id) {
    every entry in group_of(groups, id) { not is_entered(entry.button, home) }
  } else {
    not is_entered(Button.category(id), home)
  }
}

// ## Where a section starts from

spec fn pages_of(all: [Page], section: CategoryId?) -> [Page] {
  all.filter(page => page.category == section)
}

spec fn is_entered(slot: Button?, entries: [Entry]) -> Bool {
  entries.any(entry => slot == entry.button)
}

// `now` is the page `was`, except in slots whose buttons are about to leave it anyway.
spec fn stands_for(now: Page, was: Page, entries: [Entry]) -> Bool {
  promises.is_same_page(was, now)
    and now.slots.size == was.slots.size
    and every at, slot in was.slots {
      now.slots[at] == slot
        or (slot is some(:product(_) | :category(_)) and not is_entered(slot, entries))
    }
}

spec fn is_start(start: [Page], section: [Page], entries: [Entry]) -> Bool {
  opaque
  is_tidy(start)
    and start.size == section.size
    and every at, page in start { stands_for(page, section[at], entries) }
}

proof fn section_is_its_own_start(menu: Menu, section: CategoryId?, entries: [Entry]) {
  require is_tidy(menu.pages)
  claim is_start(pages_of(menu.pages, section), pages_of(menu.pages, section), entries)
}

// `now` is `was` with something else in one slot of the page at `at`.
spec fn differs_only_at(was: [Page], now: [Page], at: Int, slot: Int, shown: Button?) -> Bool {
  now.size == was.size and every i, page in was {
    now[i].id == page.id
      and now[i].category == page.category
      and now[i].slots.size == page.slots.size
      and every j, each in page.slots {
        now[i].slots[j] == if i == at and j == slot { shown } else { each }
      }
  }
}

spec fn is_handed_over(was: [Page], now: [Page], button: Button, successor: Button) -> Bool {
  now == was
    or (not was.any(page => page.slots.has(successor)) and any at, page in was {
      any slot, shown in page.slots {
        shown == button and differs_only_at(was, now, at, slot, successor)
      }
    })
}

proof fn start_survives(
  was: [Page],
  now: [Page],
  section: [Page],
  entries: [Entry],
  button: Button,
  successor: Button,
) {
  require is_start(was, section, entries), is_handed_over(was, now, button, successor)
  require button is not :more, not is_entered(button, entries)
  claim is_start(now, section, entries)
}

// Each of the section's pages is stood for by one of `start`, and the reverse.
proof fn start_matches(menu: Menu, section: CategoryId?, start: [Page], entries: [Entry]) {
  require is_start(start, pages_of(menu.pages, section), entries)
  claim is_tidy(start)
  claim every page in start {
    menu.pages.any(was => was.category == section and stands_for(page, was, entries))
  }

  claim every was in menu.pages {
    if was.category == section { start.any(page => stands_for(page, was, entries)) }
  }
}

proof fn start_can_be_arranged(
  menu: Menu,
  section: CategoryId?,
  start: [Page],
  entries: [Entry],
  next_page_id: PageId,
) {
  require is_workable(menu), next_page_id >= menu.next_page_id, entries_fit(menu, section, entries)
  require is_start(start, pages_of(menu.pages, section), entries)
  claim sections.can_arrange(start, entries, next_page_id)
  claim every page in start {
    page.category == section and page.slots.size == menu.slot_count
  }

  claim every entry in entries { entry.button is not :more }

  start_matches(menu, section, start, entries)
  prove every entry in entries {
    if entry.is_held { start.any(page => page.slots.has(entry.button)) }
  }

  prove every page in start {
    every was in menu.pages {
      if stands_for(page, was, entries) { sections.has_spare_slot(page, entries) }
    }
  } by {
    start_has_spare_slot(page, was, menu, section, start, entries)
  }
}

proof fn start_has_spare_slot(
  page: Page,
  was: Page,
  menu: Menu,
  section: CategoryId?,
  start: [Page],
  entries: [Entry],
) {
  require is_workable(menu),
    entries_fit(menu, section, entries),
    is_start(start, pages_of(menu.pages, section), entries)
  require start.has(page), menu.pages.has(was), stands_for(page, was, entries)
  claim sections.has_spare_slot(page, entries)

  start_matches(menu, section, start, entries)
  pages.tidy_pages_differ(start)
  pages.tidy_pages_differ(menu.pages)
  prove every entry in entries {
    if entry.is_held and page.slots.has(entry.button) { was.slots.has(entry.button) }
  }

  if was.slots.find_where(slot => not holds(menu, slot)) is some(at) {
    prove not entries.any(entry => entry.is_held and page.slots[at] == entry.button)
  }
}

// ## What arranging does to a section

spec fn is_section(after: [Page], menu: Menu, section: CategoryId?, entries: [Entry]) -> Bool {
  is_complete(after, menu, entries)
    and keeps_old_slots(after, menu)
    and keeps_held(after, menu, section, entries)
    and keeps_fastest(after, menu, section, entries)
}

spec fn is_complete(after: [Page], menu: Menu, entries: [Entry]) -> Bool {
  opaque
  is_tidy(after)
    and entries.all(entry => after.any(page => page.slots.has(entry.button)))
    and every page in after {
      page.slots.size == menu.slot_count
        and sections.shows_some_of(page, entries)
        and sections.has_spare_slot(page, entries)
        and page.slots.has(Button.more) == after.any(later => later.id > page.id)
    }
}

spec fn keeps_old_slots(after: [Page], menu: Menu) -> Bool {
  opaque
  every now in after {
    now.id >= menu.next_page_id
      or menu.pages.any(was => promises.is_same_page(was, now) and keeps_slots(was, now))
  }
}

spec fn keeps_held(after: [Page], menu: Menu, section: CategoryId?, entries: [Entry]) -> Bool {
  opaque
  every entry in entries {
    every was in menu.pages {
      if entry.is_held and was.category == section and was.slots.has(entry.button) {
        after.any(now => sections.is_in_same_spot(entry.button, was, now))
      }
    }
  }
}

spec fn keeps_fastest(after: [Page], menu: Menu, section: CategoryId?, entries: [Entry]) -> Bool {
  opaque
  every left in entries {
    every was in menu.pages {
      if was.category == section
          and was.slots.has(left.button)
          and after.any(later => later.id > was.id and later.slots.has(left.button)) {
        after.any(now => now.id == was.id and is_full_of_better(now, left, entries))
      }
    }
  }
}

spec fn is_full_of_better(page: Page, left: Entry, entries: [Entry]) -> Bool {
  opaque
  not page.slots.has(none) and every kept in entries {
    if page.slots.has(kept.button) { kept.is_held or kept.pace >= left.pace }
  }
}

proof fn section_is_complete(after: [Page], menu: Menu, section: CategoryId?, entries: [Entry]) {
  require is_tidy(after), every entry in entries { after.any(page => page.slots.has(entry.button)) }
  require every page in after {
    page.category == section and page.slots.size == menu.slot_count
  }

  require every page in after {
    sections.shows_some_of(page, entries) and sections.has_spare_slot(page, entries)
  }

  require every at, page in after { page.slots.has(Button.more) == (at < after.size - 1) }
  claim is_complete(after, menu, entries)

  prove every at, page in after {
    (at < after.size - 1) == (after[after.size - 1].id > page.id)
  }
}

proof fn section_keeps_slots(
  after: [Page],
  menu: Menu,
  section: CategoryId?,
  start: [Page],
  entries: [Entry],
  first_new_id: PageId,
  next_page_id: PageId,
) {
  require is_start(start, pages_of(menu.pages, section), entries), first_new_id >= menu.next_page_id
  require is_tidy(after)
  require every page in after { page.category == section and page.id < next_page_id }
  require every page in after {
    sections.shows_some_of(page, entries) and sections.is_old_or_new(page, start, first_new_id)
  }

  claim keeps_old_slots(after, menu) and has_own_ids(after, menu, first_new_id, next_page_id)

  start_matches(menu, section, start, entries)
  prove every now in after {
    every page in start {
      every was in menu.pages {
        if stands_for(page, was, entries) and keeps_slots(page, now) { keeps_slots(was, now) }
      }
    }
  }
}

proof fn section_keeps_held(
  after: [Page],
  menu: Menu,
  section: CategoryId?,
  start: [Page],
  entries: [Entry],
) {
  require is_start(start, pages_of(menu.pages, section), entries)
  require every entry in entries {
    every was in start {
      if entry.is_held and was.slots.has(entry.button) {
        after.any(now => sections.is_in_same_spot(entry.button, was, now))
      }
    }
  }

  claim keeps_held(after, menu, section, entries)

  start_matches(menu, section, start, entries)
}

proof fn section_keeps_fastest(
  after: [Page],
  menu: Menu,
  section: CategoryId?,
  start: [Page],
  entries: [Entry],
) {
  require is_start(start, pages_of(menu.pages, section), entries), is_tidy(after)
  require every entry in entries { entry.button is not :more }
  require keeps_held(after, menu, section, entries)
  require every page in after {
    every later in after {
      if page.id < later.id { sections.is_ranked(page, later, start, entries) }
    }
  }

  require every page in after {
    if sections.shows_movable(page, entries) { sections.keeps_pages_up_to(page.id, start, after) }
  }

  claim keeps_fastest(after, menu, section, entries)

  prove every left in entries {
    every was in menu.pages {
      if was.category == section
          and was.slots.has(left.button)
          and after.any(later => later.id > was.id and later.slots.has(left.button)) {
        after.any(now => now.id == was.id and is_full_of_better(now, left, entries))
      }
    }
  } by {
    if start.first_where(each => stands_for(each, was, entries)) is some(page)
        and after.first_where(each => each.id > was.id and each.slots.has(left.button))
          is some(later) {
      prove not left.is_held
      if after.first_where(each => each.id == was.id) is some(now) {
        pushed_back_by_better(left, page, now, later, start, entries)
      }
    }
  }
}

proof fn pushed_back_by_better(
  left: Entry,
  page: Page,
  now: Page,
  later: Page,
  start: [Page],
  entries: [Entry],
) {
  require is_tidy(start), start.has(page), page.slots.has(left.button), now.id == page.id
  require entries.has(left), not left.is_held, left.button is not :more
  require later.slots.has(left.button), sections.is_ranked(now, later, start, entries)
  claim is_full_of_better(now, left, entries)
}

// ## Page ids

// The pages' ids differ, and rise within a section. Each is one of the menu's, or was handed out
// from `from` up to `to`.
spec fn has_own_ids(all: [Page], menu: Menu, from: PageId, to: PageId) -> Bool {
  opaque
  has_ids_in_order(all) and every page in all {
    page.id < to and (page.id >= from or menu.pages.any(was => promises.is_same_page(was, page)))
  }
}

spec fn has_ids_in_order(all: [Page]) -> Bool {
  every later in 0..all.size {
    every earlier in 0..later {
      all[earlier].id != all[later].id
        and (all[earlier].category != all[later].category or all[earlier].id < all[later].id)
    }
  }
}

proof fn ids_stay_apart(
  earlier: [Page],
  added: [Page],
  menu: Menu,
  first_new_id: PageId,
  next_page_id: PageId,
) {
  require is_workable(menu), menu.next_page_id <= first_new_id <= next_page_id
  require has_own_ids(earlier, menu, menu.next_page_id, first_new_id)
  require has_own_ids(added, menu, first_new_id, next_page_id)
  require every page in earlier {
    every other in added { page.category != other.category }
  }

  claim has_own_ids(earlier + added, menu, menu.next_page_id, next_page_id)
  claim has_ids_in_order(added + earlier)
    and every page in added + earlier { page.id < next_page_id }
}

proof fn sections_stay_apart(earlier: [Page], added: [Page], section: CategoryId?) {
  require every page in earlier { page.category != section }
  require every page in added { page.category == section }
  claim every key: CategoryId? {
    pages_of(earlier + added, key) == if key == section { added } else { pages_of(earlier, key) }
  }

  claim every key: CategoryId? {
    pages_of(added + earlier, key) == if key == section { added } else { pages_of(earlier, key) }
  }
}

// ## The whole menu

// All that's decided before any section is arranged.
spec data Plan { before: Menu, range: List<Stocked>, groups: Groups, home: List<Entry> }

spec fn Plan.is_valid(self) -> Bool {
  can_lay_out(@before, @range)
    and is_grouping(@groups, @before, @range)
    and is_home_of(@home, @groups)
}

spec fn Plan.entries(self, section: CategoryId?) -> [Entry] {
  opaque
  if section is none {
    @home
  } else if has_pages(@groups, section) {
    group_of(@groups, section)
  } else {
    []
  }
}

spec fn Plan.section_showing(self, product: Stocked) -> CategoryId? {
  section = section_meant_for(@before, product)
  if has_pages(@groups, section) { section } else { none }
}

spec fn Plan.has_entry(self, section: CategoryId?, entry: Entry) -> Bool {
  if entry.button is :category(id) {
    section is none and has_pages(@groups, id) and sends_home(id, group_of(@groups, id), entry)
  } else {
    @range.any(
      product => entry == entry_for(@before, product) and @section_showing(product) == section
    )
  }
}

spec fn Plan.puts_in(self, section: CategoryId?, button: Button) -> Bool {
  match button {
    :product(id) => @range.any(product => product.id == id and @section_showing(product) == section)
    :category(id) => section is none and has_pages(@groups, id)
    :more => false
  }
}

proof fn entry_is_planned(plan: Plan, section: CategoryId?, entry: Entry) {
  require plan.is_valid(), plan.entries(section).has(entry)
  claim plan.has_entry(section, entry) and plan.puts_in(section, entry.button)

  if section is none {
    prove every key, group in plan.groups {
      if sends_home(key, group, entry) { plan.has_entry(section, entry) }
    } by {
      group_has_its_products(plan.groups, plan.before, plan.range, key)
    }
  } else {
    group_has_its_products(plan.groups, plan.before, plan.range, section)
  }
}

proof fn product_is_entered(plan: Plan, product: Stocked) {
  require plan.is_valid(), plan.range.has(product)
  claim plan.entries(plan.section_showing(product)).has(entry_for(plan.before, product))
  claim if plan.before.pinned.has(product.id) {
    plan.section_showing(product) == section_meant_for(plan.before, product)
  }

  section = section_meant_for(plan.before, product)
  group_has_its_products(plan.groups, plan.before, plan.range, section)
}

// `after` has the planned pins, and each of its sections has been arranged for the planned entries.
spec fn Plan.leads_to(self, after: Menu) -> Bool {
  @is_valid()
    and after.slot_count == @before.slot_count
    and @has_pins_of(after)
    and @has_sections_of(after)
}

spec fn Plan.has_pins_of(self, after: Menu) -> Bool {
  every id: ProductId {
    after.pinned.has(id) == (@before.pinned.has(id) and @range.any(product => product.id == id))
  }
}

spec fn Plan.has_sections_of(self, after: Menu) -> Bool {
  opaque
  every section: CategoryId? {
    is_section(pages_of(after.pages, section), @before, section, @entries(section))
  }
}

proof fn section_is_arranged(plan: Plan, after: Menu, section: CategoryId?) {
  require plan.has_sections_of(after)
  claim is_section(pages_of(after.pages, section), plan.before, section, plan.entries(section))
  claim every page in pages_of(after.pages, section) {
    after.pages.has(page) and page.category == section
  }

  claim every page in after.pages {
    if page.category == section { pages_of(after.pages, section).has(page) }
  }
}

proof fn page_is_planned(plan: Plan, after: Menu, page: Page) {
  require plan.leads_to(after), after.pages.has(page)
  claim has_no_repeats(page) and page.slots.size == after.slot_count
  claim sections.shows_some_of(page, plan.entries(page.category))
  claim sections.has_spare_slot(page, plan.entries(page.category))
  claim page.slots.has(Button.more) == after.pages.any(later => promises.is_behind(later, page))
  claim page.category is none or has_pages(plan.groups, page.category)
  claim page.slots.any(slot => slot is some(:product(_) | :category(_)))
  claim every slot in page.slots {
    if slot is some(button) and button is not :more { plan.puts_in(page.category, button) }
  }

  section_is_arranged(plan, after, page.category)
  prove every entry in plan.entries(page.category) {
    plan.puts_in(page.category, entry.button)
  } by {
    entry_is_planned(plan, page.category, entry)
  }
}

proof fn button_is_shown(plan: Plan, after: Menu, section: CategoryId?, button: Button) {
  require plan.leads_to(after), plan.puts_in(section, button)
  claim after.pages.any(page => page.category == section and page.slots.has(button))

  section_is_arranged(plan, after, section)
  if plan.range.first_where(
    each => button == :product(each.id) and plan.section_showing(each) == section
  ) is some(product) {
    product_is_entered(plan, product)
  }

  prove plan.entries(section).any(entry => entry.button == button)
}

proof fn category_leads_to_its_own(plan: Plan, after: Menu, id: CategoryId, product: Stocked) {
  require plan.leads_to(after), has_pages(plan.groups, id), plan.range.has(product)
  claim promises.leads_to(:category(id), product.id, after)
    == (section_meant_for(plan.before, product) == id)

  if section_meant_for(plan.before, product) == id {
    button_is_shown(plan, after, id, :product(product.id))
  }

  if after.pages.first_where(
    each => each.category == id and each.slots.has(Button.product(product.id))
  ) is some(page) {
    page_is_planned(plan, after, page)
  }
}

// An entry's pace, and whether it's held, are what a shopper would find from the finished menu.
proof fn entry_tells_the_truth(plan: Plan, after: Menu, section: CategoryId?, entry: Entry) {
  require plan.leads_to(after), plan.entries(section).has(entry)
  claim entry.is_held == holds(after, entry.button)
  claim entry.pace == promises.pace_of(entry.button, after, plan.range)

  entry_is_planned(plan, section, entry)
  if entry.button is :category(id) {
    category_is_held_by_its_pins(plan, after, id)
    category_sells_its_products(plan, after, id)
  } else if plan.range.first_where(each => entry == entry_for(plan.before, each)) is some(product) {
    product_sells_its_own(plan.range, product, after)
  }
}

proof fn category_is_held_by_its_pins(plan: Plan, after: Menu, id: CategoryId) {
  require plan.leads_to(after), has_pages(plan.groups, id)
  claim group_of(plan.groups, id).any(each => each.is_held) == holds(after, Button.category(id))

  group_has_its_products(plan.groups, plan.before, plan.range, id)
  prove every product in plan.range {
    promises.leads_to(:category(id), product.id, after)
      == (section_meant_for(plan.before, product) == id)
  } by {
    category_leads_to_its_own(plan, after, id, product)
  }

  has_pin = plan.range.any(
    product => plan.before.pinned.has(product.id) and section_meant_for(plan.before, product) == id
  )
  prove if holds(after, Button.category(id)) { has_pin }
}

proof fn category_sells_its_products(plan: Plan, after: Menu, id: CategoryId) {
  require plan.leads_to(after), has_pages(plan.groups, id)
  claim group_of(plan.groups, id).sum(each => each.pace)
    == promises.pace_of(:category(id), after, plan.range)

  prove every product in plan.range {
    promises.leads_to(:category(id), product.id, after)
      == (section_meant_for(plan.before, product) == id)
  } by {
    category_leads_to_its_own(plan, after, id, product)
  }
}

proof fn product_sells_its_own(range: [Stocked], product: Stocked, menu: Menu) {
  require range.all_distinct(each => each.id), range.has(product)
  claim promises.pace_of(:product(product.id), menu, range) == product.pace
}

proof fn pages_share_nothing(plan: Plan, after: Menu, page: Page, other: Page) {
  require plan.leads_to(after), after.pages.has(page), after.pages.has(other), page.id != other.id
  claim pages.shares_no_button(page, other)

  if page.category == other.category {
    pages.tidy_pages_differ(pages_of(after.pages, page.category))
  } else {
    page_is_planned(plan, after, page)
    page_is_planned(plan, after, other)
  }
}

proof fn page_is_sound(plan: Plan, after: Menu, page: Page) {
  require plan.leads_to(after), after.pages.has(page), page.id < after.next_page_id
  claim has_no_repeats(page) and offers_only(page, plan.range)
  claim promises.can_be_opened(page, after) and promises.has_no_dead_link(page, after)
  claim promises.is_in_shape(page, after) and promises.has_slot_for_more(page, after)

  page_is_planned(plan, after, page)
  if page.category is some(id) { button_is_shown(plan, after, none, :category(id)) }
  prove every slot in page.slots {
    if slot is some(:category(id)) { after.pages.any(other => other.category == id) }
  } by {
    if slot is some(:category(id)) { category_has_a_page(plan, after, id) }
  }

  entries = plan.entries(page.category)
  prove every entry in entries { entry.is_held == holds(after, entry.button) } by {
    entry_tells_the_truth(plan, after, page.category, entry)
  }
}

proof fn category_has_a_page(plan: Plan, after: Menu, id: CategoryId) {
  require plan.leads_to(after), has_pages(plan.groups, id)
  claim after.pages.any(page => page.category == id)

  section_is_arranged(plan, after, id)
  prove plan.entries(id).size > 0
  prove pages_of(after.pages, id).any(page => page.slots.has(plan.entries(id)[0].button))
}

proof fn held_entry_stays(plan: Plan, after: Menu, section: CategoryId?, entry: Entry) {
  require plan.leads_to(after), plan.entries(section).has(entry), entry.is_held
  require entry.button is not :more, is_held_in(plan.before, section, entry.button)
  claim promises.stays_put(entry.button, plan.before, after)

  section_is_arranged(plan, after, section)
  pages.tidy_pages_differ(plan.before.pages)
}

proof fn pin_stays(plan: Plan, after: Menu, product: Stocked) {
  require plan.leads_to(after), plan.range.has(product), plan.before.pinned.has(product.id)
  claim promises.keeps_the_way_to(product.id, plan.before, after)

  section = section_meant_for(plan.before, product)
  product_is_entered(plan, product)
  held_entry_stays(plan, after, section, entry_for(plan.before, product))
  pages.tidy_pages_differ(plan.before.pages)

  if section is some(id) { way_to_pin_stays(plan, after, id, product) }
}

proof fn way_to_pin_stays(plan: Plan, after: Menu, id: CategoryId, product: Stocked) {
  require plan.leads_to(after), plan.range.has(product), plan.before.pinned.has(product.id)
  require section_meant_for(plan.before, product) == id
  claim promises.stays_put(:category(id), plan.before, after)

  group_has_its_products(plan.groups, plan.before, plan.range, id)
  home_is_planned(plan.before, plan.range, plan.groups, plan.home)
  if plan.entries(none).first_where(each => each.button == :category(id) and each.is_held)
      is some(entry) {
    held_entry_stays(plan, after, none, entry)
  }
}

proof fn button_was_slowest(plan: Plan, after: Menu, was: Page, later: Page, button: Button) {
  require plan.leads_to(after), plan.before.pages.has(was), after.pages.has(later)
  require button is not :more,
    was.slots.has(button),
    later.slots.has(button),
    promises.is_behind(later, was)
  claim after.pages.any(
    now => promises.is_same_page(was, now)
      and promises.has_no_room_for(button, now, after, plan.range)
  )

  (section, entries) = (pages_of(after.pages, was.category), plan.entries(was.category))
  section_is_arranged(plan, after, was.category)
  if entries.first_where(each => each.button == button) is some(left) {
    if section.first_where(each => each.id == was.id and is_full_of_better(each, left, entries))
        is some(now) {
      page_has_no_room(plan, after, now, left)
    }
  }
}

proof fn page_has_no_room(plan: Plan, after: Menu, page: Page, left: Entry) {
  require plan.leads_to(after), after.pages.has(page), plan.entries(page.category).has(left)
  require is_full_of_better(page, left, plan.entries(page.category))
  claim promises.has_no_room_for(left.button, page, after, plan.range)

  page_is_planned(plan, after, page)
  prove every entry in plan.entries(page.category) {
    entry.is_held == holds(after, entry.button)
      and entry.pace == promises.pace_of(entry.button, after, plan.range)
  } by {
    entry_tells_the_truth(plan, after, page.category, entry)
  }
}

proof fn plan_is_carried_out(plan: Plan, after: Menu, home_pages: [Page], category_pages: [Page]) {
  require after.pages == home_pages + category_pages
  require every page in home_pages { page.category is none }
  require every page in category_pages { has_pages(plan.groups, page.category) }
  require is_section(home_pages, plan.before, none, plan.home)
  require every section, entries in plan.groups {
    if has_pages(plan.groups, section) {
      is_section(pages_of(category_pages, section), plan.before, section, entries)
    }
  }

  claim plan.has_sections_of(after) and promises.starts_at_home(after)

  sections_stay_apart(category_pages, home_pages, none)
}

proof fn menu_is_sound(plan: Plan, after: Menu) {
  require plan.leads_to(after), promises.starts_at_home(after), has_ids_in_order(after.pages)
  require every page in after.pages { page.id < after.next_page_id }
  claim is_workable(after) and promises.is_sound(after, plan.range)
  claim every product in plan.range { promises.is_easy_to_find(product, after) } by {
    button_is_shown(plan, after, plan.section_showing(product), :product(product.id))
  }

  prove every page in after.pages {
    has_no_repeats(page)
      and offers_only(page, plan.range)
      and promises.can_be_opened(page, after)
      and promises.has_no_dead_link(page, after)
      and promises.is_in_shape(page, after)
      and promises.has_slot_for_more(page, after)
  } by {
    page_is_sound(plan, after, page)
  }

  prove every page in after.pages {
    every other in after.pages {
      if page.id != other.id { pages.shares_no_button(page, other) }
    }
  } by {
    pages_share_nothing(plan, after, page, other)
  }

  prove every product in plan.range { shows(after, :product(product.id)) } by {
    button_is_shown(plan, after, plan.section_showing(product), :product(product.id))
  }
}

proof fn menu_stays_familiar(plan: Plan, after: Menu) {
  require plan.leads_to(after), after.next_page_id >= plan.before.next_page_id
  claim every product in plan.range {
    if plan.before.pinned.has(product.id) {
      promises.keeps_the_way_to(product.id, plan.before, after)
    }
  } by {
    pin_stays(plan, after, product)
  }

  claim promises.adds_pages_at_the_back(plan.before, after)
  claim every button: Button { promises.keeps_its_slot(button, plan.before, after) }
  claim every button: Button {
    button is :more or promises.goes_back_only_if_slowest(button, plan.before, after, plan.range)
  } by {
    only_the_slowest_go_back(plan, after, button)
  }

  prove every now in after.pages {
    now.id >= plan.before.next_page_id
      or plan.before.pages.any(was => promises.is_same_page(was, now) and keeps_slots(was, now))
  }
}

proof fn only_the_slowest_go_back(plan: Plan, after: Menu, button: Button) {
  require plan.leads_to(after), button is not :more
  claim promises.goes_back_only_if_slowest(button, plan.before, after, plan.range)

  prove every was in plan.before.pages {
    every later in after.pages {
      if was.slots.has(button) and later.slots.has(button) and promises.is_behind(later, was) {
        after.pages.any(
          now => promises.is_same_page(was, now)
            and promises.has_no_room_for(button, now, after, plan.range)
        )
      }
    }
  } by {
    button_was_slowest(plan, after, was, later, button)
  }
}
