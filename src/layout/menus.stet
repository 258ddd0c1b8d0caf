// A store's whole menu: the home section, and a section for each category that has a button there.
import ./pages { Button, CategoryId, Page, PageId, ProductId, SlotCount }
import ./sections { Entry }

// A product in a store's range, with how many that store has sold.
pub data Stocked { id: ProductId, category: CategoryId, sales: Int }

// The home pages come first, and each section's pages are in the order that "More" visits them.
pub data Menu {
  slot_count: SlotCount,
  pages: List<Page> = [],
  pinned: Set<ProductId> = Set(),
  next_page_id: PageId = 1,
}

pub fn Menu.section(self, category: CategoryId?) -> List<Page> {
  @pages.filter(page => page.category == category)
}

pub fn Menu.page_with(self, button: Button) -> read Page? {
  @pages.first_where(page => page.slots.has(button))
}

// Returns the menu once it shows just this range, moving only the buttons that the rules call for.
pub fn Menu.arranged(self, range: [Stocked]) -> Menu {
  claim every product in range {
    result.pages.any(page => page.slots.has(Button.product(product.id)))
  }

  claim every page in result.pages { page.slots.size == @slot_count and offers_only(page, range) }

  // A category has pages just if it has a button, and that's on a home page.
  claim every page in result.pages {
    if page.category is some(id) {
      result.pages.any(other => other.category is none and other.slots.has(Button.category(id)))
    }
  }

  claim every page in result.pages {
    every slot in page.slots {
      if slot is some(:category(id)) { result.pages.any(other => other.category == id) }
    }
  }

  var home = @section(none), home_entries = List<Entry>()
  var category_pages = List<Page>(), next_page_id = @next_page_id
  groups = @entries_by_section(range)
  for section, entries in groups {
    invariant every page in category_pages {
      page.slots.size == @slot_count
        and offers_only(page, range)
        and page.slots.all(slot => slot is not some(:category(_)))
        and page.category is some(id)
        and home_entries.any(entry => entry.button == :category(id))
    }

    invariant every entry in home_entries {
      if entry.button is :category(id) {
        category_pages.any(page => page.category == id)
      } else {
        is_sold(entry.button, range)
      }
    }

    invariant every key, group in groups {
      _rest.has(key) or every entry in group {
        home_entries.has(entry) or category_pages.any(page => page.slots.has(entry.button))
      }
    }

    if section is some(category) and needs_a_page(entries) {
      category_pages.append(
        sections.arrange(section, @section(section), entries, @slot_count, edit next_page_id)
      )
      home_entries.push(category_entry(category, entries))
      for entry in entries { hand_over(edit home, entry.button, :category(category)) }
    } else {
      home_entries.extend(entries)
      if section is some(category) { hand_over(edit home, :category(category), entries[0].button) }
    }
  }

  home_pages = sections.arrange(none, home, home_entries, @slot_count, edit next_page_id)
  pinned = Set.of(range.map(product => product.id).filter(id => @pinned.has(id)))
  Menu { slot_count: @slot_count, pages: home_pages + category_pages, pinned, next_page_id }
}

// The page has something besides "More", and no product from outside the range.
pub spec fn offers_only(page: Page, range: [Stocked]) -> Bool {
  page.slots.any(slot => slot is some(:product(_) | :category(_))) and every slot in page.slots {
    if slot is some(:product(id)) { is_sold(:product(id), range) }
  }
}

spec fn is_sold(button: Button, range: [Stocked]) -> Bool {
  button is :product(id) and range.any(product => product.id == id)
}

fn Menu.entries_by_section(self, range: [Stocked]) -> Map<CategoryId?, List<Entry>> {
  claim every product in range {
    any _, group in result { group.any(entry => entry.button == :product(product.id)) }
  }

  claim every _, group in result {
    every entry in group { is_sold(entry.button, range) }
  }

  var entries = Map<CategoryId?, List<Entry>>()
  for product in range {
    entry = Entry {
      button: :product(product.id),
      sales: product.sales,
      is_held: @pinned.has(product.id),
    }

    entries.get_or_insert(@section_for(product), []).push(entry)
  }

  entries
}

// A pinned product belongs where it's pinned, and any other with its category.
fn Menu.section_for(self, product: Stocked) -> CategoryId? {
  if not @pinned.has(product.id) { return product.category }
  (@page_with(:product(product.id)) else panic("a pinned product has a button")).category
}

// A category with one product is folded away, and the product goes in the home section.
fn needs_a_page(entries: [Entry]) -> Bool {
  entries.size > 1 or entries.any(entry => entry.is_held)
}

// The way to a pinned product has to stay put too, so its category's button is held.
fn category_entry(category: CategoryId, entries: [Entry]) -> Entry {
  Entry {
    button: :category(category),
    sales: entries.sum(entry => entry.sales),
    is_held: entries.any(entry => entry.is_held),
  }
}

// Gives a button's slot to its successor, unless that already has one on these pages.
fn hand_over(edit section: List<Page>, button: Button, successor: Button) {
  if section.any(page => page.slots.has(successor)) { return }
  for edit page in section {
    if page.slots.find(button) is some(slot) {
      page.slots[slot] = successor
      return
    }
  }
}
