// What several routes read from a request.
import unicode
import server/owned

pub type Name = Text where is_name(it), "must be 1 to 100 printable characters, and not blank"

fn is_name(text: Str) -> Bool {
  text.char_count() <= 100
    and not unicode.trim(text).is_empty()
    and not text.chars.any(c => c.is_unsafe_to_print())
}

// A list's `after` and `limit`, from the query string.
pub type Paging = owned.Wanted<200>
