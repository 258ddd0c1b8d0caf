// Writes pages as text, for tests. In "1 . c2 > | 3 4 . ." a number is a product, c2 is a category,
// > is "More", a dot is a gap, and a bar begins the next page.
import ./menus { Menu, Stocked }
import ./pages { Button, CategoryId, Page, PageId, ProductId }

pub fn draw(section: [Page]) -> Text {
  section.map(page => page.slots.map(slot => draw_slot(slot)).join(" ")).join(" | ")
}

fn draw_slot(slot: Button?) -> Text {
  match slot {
    none => "."
    some(:more) => ">"
    some(:product(id)) => "{id}"
    some(:category(id)) => "c{id}"
  }
}

// The home pages' ids count up from 1, category 1's from 11, and so on.
pub fn parse_section(picture: Str, category: CategoryId? = none) -> List<Page> {
  first_id = 10 * Int(category else 0) + 1
  var section = List<Page>()
  for part in picture.split('|') {
    slots = part.words().map(word => slot_of(word))
    if not slots.is_empty() {
      section.push(Page { id: PageId(first_id + section.size), category, slots })
    }
  }

  section
}

fn slot_of(word: Str) -> Button? {
  if word == ">" { return :more }
  if word.strip_prefix("c") is some(id) { return :category(CategoryId(try id.to_int())) }
  :product(ProductId(try word.to_int()))
}

// Takes the home section, and then those of categories 1, 2 and so on. Pages have four slots.
pub fn parse_menu(pictures: [Str], pinned: [Int] = []) -> Menu {
  var all = List<Page>()
  for at, picture in pictures {
    all.append(parse_section(picture, if at == 0 { none } else { CategoryId(at) }))
  }

  Menu {
    slot_count: 4,
    pages: all,
    pinned: Set.of(pinned.map(id => ProductId(id))),
    next_page_id: 100,
  }
}

pub fn draw_menu(menu: Menu) -> Text {
  var text = draw(menu.section(none))
  for id in 1..=9 {
    section = menu.section(CategoryId(id))
    if not section.is_empty() { text.add("; c{id}: {draw(section)}") }
  }

  text
}

// A product's hundreds are its category, and the rest is its pace.
pub fn range_of(products: [Int]) -> List<Stocked> {
  products.map(id => Stocked { id: ProductId(id), category: CategoryId(id / 100), pace: id % 100 })
}
