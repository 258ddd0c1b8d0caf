// A section is a run of pages joined by "More" buttons: the home pages, or one category's. This
// module decides which of its pages each button goes on.
import ./pages { Button, CategoryId, Page, PageId, SlotCount }

// A button that a section has to show. One that's held can't leave the slot that it's in.
pub data Entry { button: Button, sales: Int, is_held: Bool }

// An entry that has yet to be given a page. `depth` is the position of the page that it was on.
data Candidate { entry: Entry, depth: Int }

// A newcomer asks for a slot on the first page, as if it had overflowed from one in front of that.
const newcomer_depth = -1

// Returns the section's pages once they show just these entries. It works from the front, and
// whatever doesn't fit on a page asks for a slot on the next.
pub fn arrange(
  category: CategoryId?,
  before: [Page],
  entries: [Entry],
  slot_count: SlotCount,
  edit next_page_id: PageId,
) -> List<Page> {
  depths = depths_of(before)
  var waiting =
    entries.map(entry => Candidate { entry, depth: depths.get(entry.button) else newcomer_depth })
  var after = List<Page>(), depth = 0
  while not waiting.is_empty() {
    (here, deeper) = divide(waiting, depth, slot_count)

    // If all that's left is held further on, this page would only say "More", so it's dropped.
    if not here.is_empty() {
      var page = if depth < before.size {
        copy before[depth]
      } else {
        new_page(edit next_page_id, category, slot_count)
      }

      var buttons = here.map(candidate => candidate.entry.button)
      if not deeper.is_empty() { buttons.push(:more) }
      page.show_only(buttons)
      after.push(page)
    }

    waiting = deeper
    depth += 1
  }

  after
}

fn depths_of(section: [Page]) -> Map<Button, Int> {
  var depths = Map<Button, Int>()
  for depth, page in section {
    for slot in page.slots {
      if slot is some(button) { depths[button] = depth }
    }
  }

  depths
}

fn new_page(edit next_page_id: PageId, category: CategoryId?, slot_count: SlotCount) -> Page {
  page = Page.blank(next_page_id, category, slot_count)
  next_page_id += 1
  page
}

// Divides the candidates into those that go on the page at `depth`, and those that go behind it.
fn divide(
  waiting: [Candidate],
  depth: Int,
  slot_count: SlotCount,
) -> (List<Candidate>, List<Candidate>) {
  held_here = waiting.filter(each => each.entry.is_held and each.depth <= depth)
  held_deeper = waiting.filter(each => each.entry.is_held and each.depth > depth)
  var movable = waiting.filter(each => not each.entry.is_held)
  movable.sort_with((a, b) => outranks(a, b, depth))

  is_last = held_deeper.is_empty() and waiting.size <= slot_count
  room = if is_last { slot_count } else { slot_count - 1 }
  admitted = min(room - held_here.size, movable.size)
  (held_here + movable[..admitted], held_deeper + movable[admitted..])
}

// Whether `a` has a better right than `b` to a slot on the page at `depth`.
fn outranks(a: Candidate, b: Candidate, depth: Int) -> Bool {
  // A button that's settled on a later page only comes forward to a slot that nothing else wants.
  if (a.depth > depth) != (b.depth > depth) { return b.depth > depth }
  if a.entry.sales != b.entry.sales { return a.entry.sales > b.entry.sales }

  // This moves the fewest buttons. One that's already here stays, and a gap is filled from the very
  // back, which leaves no other gap to fill.
  a.depth > b.depth
}
