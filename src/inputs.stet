// What several routes read from a request, and their errors for an id in a body that names nothing.
import error
import unicode
import server/owned
import ./layout/pages { CategoryId, ProductId }

pub type Name = Text where is_name(it), "must be 1 to 100 printable characters, and not blank"

fn is_name(text: Str) -> Bool {
  text.char_count() <= 100
    and not unicode.trim(text).is_empty()
    and not text.chars.any(c => c.is_unsafe_to_print())
}

// A list's `after` and `limit`, from the query string.
pub type Paging = owned.Wanted<200>

pub fn unknown_store(id: Int) -> error.Error {
  error.new(422, "There's no store {id}.", code: "unknown_store")
}

pub fn unknown_product(id: ProductId) -> error.Error {
  error.new(422, "There's no product {id}.", code: "unknown_product")
}

pub fn unknown_category(id: CategoryId) -> error.Error {
  error.new(422, "There's no category {id}.", code: "unknown_category")
}
