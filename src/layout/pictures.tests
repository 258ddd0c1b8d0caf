// Writes pages as text, for tests. In "1 . c2 > | 3 4 . ." a number is a product, c2 is a category,
// > is "More", a dot is a gap, and a bar begins the next page.
import ./pages { Button, CategoryId, Page, PageId, ProductId }

pub fn draw(section: [Page]) -> Text {
  section.map(page => page.slots.map(slot => draw_slot(slot)).join(" ")).join(" | ")
}

fn draw_slot(slot: Button?) -> Text {
  match slot {
    none => "."
    some(:more) => ">"
    some(:product(id)) => "{id}"
    some(:category(id)) => "c{id}"
  }
}

// The pages' ids count up from `first_id`.
pub fn section_of(picture: Str, first_id: Int = 1) -> List<Page> {
  var section = List<Page>()
  for part in picture.split('|') {
    slots = part.words().map(word => slot_of(word))
    if not slots.is_empty() {
      section.push(Page { id: PageId(first_id + section.size), slots })
    }
  }

  section
}

fn slot_of(word: Str) -> Button? {
  if word == ">" { return :more }
  if word.strip_prefix("c") is some(id) { return :category(CategoryId(try id.to_int())) }
  :product(ProductId(try word.to_int()))
}
