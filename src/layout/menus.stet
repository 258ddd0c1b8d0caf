// A store's whole menu: the home section, and a section for each category that has a button there.
import ./pages {
  Button, CategoryId, Page, PageId, ProductId, SlotCount, has_no_repeats, is_tidy, keeps_slots,
}
import ./promises { can_lay_out, holds, is_workable, offers_only, shows }
import ./sections { Entry }

part proofs/menus

// A product in a store's range. Its pace is how well it sells there, and the layout knows no other
// measure of that.
pub data Stocked { id: ProductId, category: CategoryId, pace: Int }

// The home pages come first, and each section's pages are in the order that "More" visits them.
pub data Menu {
  slot_count: SlotCount,
  pages: List<Page> = [],
  pinned: Set<ProductId> = Set(),
  next_page_id: PageId = 1,
}

pub fn Menu.section(self, category: CategoryId?) -> List<Page> {
  @pages.filter(page => page.category == category)
}

pub fn Menu.page_with(self, button: Button) -> read Page? {
  @pages.first_where(page => page.slots.has(button))
}

// The pinned products, and the categories whose buttons lead to one.
pub fn held_buttons(menu: Menu) -> Set<Button> {
  claim never panics
  claim every button: Button {
    result.has(button) == (holds(menu, button) and (button is :category(_) or shows(menu, button)))
  }

  var held = Set<Button>()
  for at, page in menu.pages {
    for slot_at, slot in page.slots {
      invariant every button: Button {
        held.has(button)
          == (menu.pages[..at].any(
            each => each.slots.any(shown => is_held_for(button, shown, each, menu))
          ) or page.slots[..slot_at].any(shown => is_held_for(button, shown, page, menu)))
      }

      if slot is some(:product(id)) and menu.pinned.has(id) {
        held.add(:product(id))
        if page.category is some(category) { held.add(:category(category)) }
      }
    }
  }

  held
}

// Returns the menu once it shows just this range, moving only the buttons that the rules call for.
// `joiner` is a product that has only now come to belong with its category.
pub fn Menu.arranged(self, range: [Stocked], joiner: Button?) -> Menu {
  proved require can_lay_out(self, range)

  claim never panics except [sections.new_page, total_pace]
  claim terminates

  claim result.slot_count == @slot_count and is_workable(result)
  claim promises.is_sound(result, range)
  claim every product in range { promises.is_easy_to_find(product, result) }
  claim every id: ProductId {
    result.pinned.has(id) == (@pinned.has(id) and range.any(product => product.id == id))
  }

  claim every product in range {
    if @pinned.has(product.id) { promises.keeps_the_way_to(product.id, self, result) }
  }

  claim promises.adds_pages_at_the_back(self, result)
  claim every button: Button { promises.keeps_its_slot(button, self, result) }
  claim every button: Button {
    button is :more or promises.goes_back_only_if_slowest(button, self, result, range)
  }

  groups = @entries_by_section(range)
  proof groups_are_apart(groups, self, range)
  var next_page_id = @next_page_id
  category_pages = @arrange_categories(groups, range, edit next_page_id)
  home_entries = entries_at_home(groups)
  proof home_is_planned(self, range, groups, home_entries)
  home = @home_once_folded(groups, home_entries, joiner)
  spec first_home_id = next_page_id
  home_pages = @arrange_section(none, home, home_entries, edit next_page_id)
  proof ids_stay_apart(category_pages, home_pages, self, first_home_id, next_page_id)

  pinned = Set.of(range.map(product => product.id).filter(id => @pinned.has(id)))
  spec (front, back) = (home_pages, category_pages)
  after = Menu { slot_count: @slot_count, pages: home_pages + category_pages, pinned, next_page_id }
  proof {
    plan = Plan { before: self, range, groups, home: home_entries }
    prove plan.has_pins_of(after)
    plan_is_carried_out(plan, after, front, back)
    menu_is_sound(plan, after)
    menu_stays_familiar(plan, after)
  }

  after
}

// The entries for a store's products, by the section that each belongs in.
type Groups = Map<CategoryId?, List<Entry>>

fn Menu.entries_by_section(self, range: [Stocked]) -> Groups {
  proved require can_lay_out(self, range)
  claim never panics
  claim is_grouping(result, self, range)

  positions = pages.page_positions(@pages)
  var groups = Groups()
  proof grouping_starts(groups, self)
  for at, product in range {
    invariant is_grouping(groups, self, range[..at])

    entry = Entry {
      button: :product(product.id),
      pace: product.pace,
      is_held: @pinned.has(product.id),
    }

    section = @section_for(product, positions)
    spec so_far = groups
    groups.get_or_insert(section, []).push(entry)
    proof grouping_grows(so_far, groups, self, range, at)
  }

  groups
}

// A pinned product belongs where it's pinned, and any other with its category.
fn Menu.section_for(self, product: Stocked, positions: Map<Button, Int>) -> CategoryId? {
  proved require is_tidy(@pages)
  proved require not @pinned.has(product.id) or positions.has(:product(product.id))
  proved require every button, at in positions {
    0 <= at < @pages.size and @pages[at].slots.has(button)
  }

  claim never panics
  claim result == section_meant_for(self, product)

  if not @pinned.has(product.id) { return product.category }
  @pages[positions.get(:product(product.id)) else panic("a pinned product has a button")].category
}

// A category with one product is folded away, and the product goes in the home section.
fn needs_a_page(entries: [Entry]) -> Bool {
  entries.size > 1 or entries.any(entry => entry.is_held)
}

// Returns the pages of every category that needs some.
fn Menu.arrange_categories(
  self,
  groups: Groups,
  range: [Stocked],
  edit next_page_id: PageId,
) -> List<Page> {
  proved require can_lay_out(self, range) and is_grouping(groups, self, range)
  proved require next_page_id >= @next_page_id
  claim never panics except [sections.new_page]
  claim next_page_id >= old next_page_id and has_own_ids(result, self, @next_page_id, next_page_id)
  claim every page in result { has_pages(groups, page.category) }
  claim every section, entries in groups {
    if has_pages(groups, section) {
      is_section(pages_of(result, section), self, section, entries)
    }
  }

  var all = List<Page>()
  for section, entries in groups {
    invariant every page in all {
      has_pages(groups, page.category) and not _rest.has(page.category)
    }

    invariant every key, group in groups {
      if has_pages(groups, key) and not _rest.has(key) {
        is_section(pages_of(all, key), self, key, group)
      }
    }

    if section is not none and needs_a_page(entries) {
      proof group_fits(self, range, groups, section)
      proof section_is_its_own_start(self, section, entries)
      spec first_new_id = next_page_id
      added = @arrange_section(section, @section(section), entries, edit next_page_id)
      proof ids_stay_apart(all, added, self, first_new_id, next_page_id)
      proof sections_stay_apart(all, added, section)
      all.append(added)
    }
  }

  all
}

// `start` is the section's pages, once any of their slots have been handed over.
fn Menu.arrange_section(
  self,
  section: CategoryId?,
  start: [Page],
  entries: [Entry],
  edit next_page_id: PageId,
) -> List<Page> {
  proved require is_workable(self) and next_page_id >= @next_page_id
  proved require entries_fit(self, section, entries)
    and is_start(start, pages_of(@pages, section), entries)
  claim never panics except [sections.new_page]
  claim next_page_id >= old next_page_id
    and has_own_ids(result, self, old next_page_id, next_page_id)
  claim every page in result { page.category == section }
  claim is_section(result, self, section, entries)

  proof start_can_be_arranged(self, section, start, entries, next_page_id)
  after = sections.arrange(section, start, entries, @slot_count, edit next_page_id)
  proof {
    section_is_complete(after, self, section, entries)
    section_keeps_slots(after, self, section, start, entries, old next_page_id, next_page_id)
    section_keeps_held(after, self, section, start, entries)
    section_keeps_fastest(after, self, section, start, entries)
  }

  after
}

fn entries_at_home(groups: Groups) -> List<Entry> {
  proved require are_distinct_groups(groups)
  claim never panics except [total_pace]
  claim is_home_of(result, groups)

  var home = List<Entry>()
  for section, entries in groups {
    invariant home.all_distinct(entry => entry.button)
    invariant every entry in home {
      any key, group in groups { not _rest.has(key) and sends_home(key, group, entry) }
    }

    invariant every key, group in groups { _rest.has(key) or has_sent_home(key, group, home) }

    if section is some(category) and needs_a_page(entries) {
      home.push(category_entry(category, entries))
    } else {
      home.extend(entries)
    }
  }

  home
}

// The way to a pinned product has to stay put too, so its category's button is held.
fn category_entry(category: CategoryId, entries: [Entry]) -> Entry {
  Entry {
    button: :category(category),
    pace: total_pace(entries),
    is_held: entries.any(entry => entry.is_held),
  }
}

// This is a function of its own so that claims can allow for its overflow, past 2^63.
fn total_pace(entries: [Entry]) -> Int {
  claim result == entries.sum(entry => entry.pace)

  var total = 0
  for entry in entries { total += entry.pace }
  total
}

// A lone product takes the slot of its category's button, and gives it back when it has company.
// The joiner may be at home too, but its slot isn't where shoppers look, so it's tried last.
fn Menu.home_once_folded(
  self,
  groups: Groups,
  home_entries: [Entry],
  joiner: Button?,
) -> List<Page> {
  proved require is_workable(self)
    and are_distinct_groups(groups)
    and is_home_of(home_entries, groups)
  claim never panics
  claim is_start(result, pages_of(@pages, none), home_entries)

  var home = @section(none)
  spec was = home
  proof section_is_its_own_start(self, none, home_entries)
  for section, entries in groups {
    category = section else continue
    proof leavers_are_not_at_home(groups, home_entries, category)
    if needs_a_page(entries) {
      for entry in entries.sorted_by(each => each.button == joiner) {
        spec so_far = home
        hand_over(edit home, entry.button, :category(category))
        proof start_survives(so_far, home, was, home_entries, entry.button, :category(category))
      }
    } else {
      spec so_far = home
      hand_over(edit home, :category(category), entries[0].button)
      proof start_survives(so_far, home, was, home_entries, :category(category), entries[0].button)
    }
  }

  home
}

// Gives a button's slot to its successor, unless that already has one on these pages.
fn hand_over(edit section: List<Page>, button: Button, successor: Button) {
  claim never panics
  claim is_handed_over(old section, section, button, successor)

  if section.any(page => page.slots.has(successor)) { return }
  at = section.find_where(page => page.slots.has(button)) else return
  slot = section[at].slots.find(button) else panic("it's on that page")
  section[at].slots[slot] = successor
}
