// A section is a run of pages joined by "More" buttons: the home pages, or one category's. This
// module decides which of its pages each button goes on.
import ./pages { Button, CategoryId, Page, PageId, SlotCount }

// A button that a section has to show. One that's held can't leave the slot that it's in.
pub data Entry { button: Button, sales: Int, is_held: Bool }

// An entry that has yet to be given a page. `depth` is the position of the page that it was on.
data Candidate { entry: Entry, depth: Int }

// A newcomer asks for a slot on the first page, as if it had overflowed from one in front of that.
const newcomer_depth = -1

// Returns the section's pages once they show just these entries. It works from the front, and
// whatever doesn't fit on a page asks for a slot on the next.
pub fn arrange(
  category: CategoryId?,
  before: [Page],
  entries: [Entry],
  slot_count: SlotCount,
  edit next_page_id: PageId,
) -> List<Page> {
  require before.all(page => page.category == category and page.slots.size == slot_count)
  require entries.all(entry => entry.button is not :more)

  claim every entry in entries { result.any(page => page.slots.has(entry.button)) }
  claim every page in result { page.category == category and page.slots.size == slot_count }
  claim every page in result { shows_some_of(page, entries) }
  claim every at, page in result { page.slots.has(Button.more) == (at < result.size - 1) }
  claim every entry in entries {
    every at, was in before {
      if entry.is_held and is_only_on(before, at, entry.button) {
        result.any(now => stays_put(entry.button, was, now))
      }
    }
  }

  depths = depths_of(before)
  var waiting =
    entries.map(entry => Candidate { entry, depth: depths.get(entry.button) else newcomer_depth })
  var after = List<Page>(), depth = 0
  while not waiting.is_empty() {
    invariant every each in waiting { entries.has(each.entry) }
    invariant every entry in entries {
      waiting.any(each => each.entry == entry) or after.any(page => page.slots.has(entry.button))
    }

    invariant every page in after { shows_some_of(page, entries) }
    invariant every at, page in after {
      page.slots.has(Button.more) == (at < after.size - 1 or not waiting.is_empty())
    }

    invariant every entry in entries {
      every at, was in before {
        if entry.is_held and is_only_on(before, at, entry.button) {
          if at < depth {
            after.any(now => stays_put(entry.button, was, now))
          } else {
            waiting.any(each => each.entry == entry and each.depth == at)
          }
        }
      }
    }

    (here, deeper) = divide(waiting, depth, slot_count)

    // If all that's left is held further on, this page would only say "More", so it's dropped.
    if not here.is_empty() {
      var page = if depth < before.size {
        copy before[depth]
      } else {
        new_page(edit next_page_id, category, slot_count)
      }

      var buttons = here.map(candidate => candidate.entry.button)
      if not deeper.is_empty() { buttons.push(:more) }
      page.show_only(buttons)
      after.push(page)
    }

    waiting = deeper
    depth += 1
  }

  after
}

// The page has at least one of these entries, and nothing else but "More".
pub spec fn shows_some_of(page: Page, entries: [Entry]) -> Bool {
  entries.any(entry => page.slots.has(entry.button)) and every slot in page.slots {
    slot is none | some(:more) or entries.any(entry => slot == entry.button)
  }
}

pub spec fn is_only_on(section: [Page], depth: Int, button: Button) -> Bool {
  every at, page in section { page.slots.has(button) == (at == depth) }
}

pub spec fn stays_put(button: Button, was: Page, now: Page) -> Bool {
  now.id == was.id and now.slots.size == was.slots.size and every at, slot in was.slots {
    if slot == button { now.slots[at] == slot }
  }
}

fn depths_of(section: [Page]) -> Map<Button, Int> {
  claim every page in section {
    every slot in page.slots {
      if slot is some(button) { result.has(button) }
    }
  }

  claim every button, at in result { 0 <= at < section.size and section[at].slots.has(button) }

  var depths = Map<Button, Int>()
  for depth, page in section {
    for slot in page.slots {
      if slot is some(button) { depths[button] = depth }
    }
  }

  depths
}

fn new_page(edit next_page_id: PageId, category: CategoryId?, slot_count: SlotCount) -> Page {
  page = Page.blank(next_page_id, category, slot_count)
  next_page_id += 1
  page
}

// Divides the candidates into those that go on the page at `depth`, and those that go behind it.
fn divide(
  waiting: [Candidate],
  depth: Int,
  slot_count: SlotCount,
) -> (List<Candidate>, List<Candidate>) {
  // Nothing is lost or made up.
  claim result.0.size + result.1.size == waiting.size
  claim every each in waiting { result.0.has(each) or result.1.has(each) }
  claim every each in result.0 + result.1 { waiting.has(each) }

  // The page has room for them, and for "More" if it needs that.
  claim result.0.size <= if result.1.is_empty() { slot_count } else { slot_count - 1 }

  // A held button neither comes forward nor is pushed back.
  claim every kept in result.0 {
    if kept.entry.is_held { kept.depth <= depth }
  }

  claim every left in result.1 {
    if left.entry.is_held { left.depth > depth }
  }

  // Whatever is pushed back sells no more than anything that could have gone in its place.
  claim every left in result.1 {
    every kept in result.0 {
      if left.depth <= depth and not kept.entry.is_held { left.entry.sales <= kept.entry.sales }
    }
  }

  // Nothing that could move is left behind a gap, or behind a "More" that isn't needed.
  claim if result.1.any(left => not left.entry.is_held) {
    result.0.size == slot_count - 1 and result.1.size > 1
  }

  held_here = waiting.filter(each => each.entry.is_held and each.depth <= depth)
  held_deeper = waiting.filter(each => each.entry.is_held and each.depth > depth)
  var movable = waiting.filter(each => not each.entry.is_held)
  movable.sort_with((a, b) => outranks(a, b, depth))

  is_last = held_deeper.is_empty() and waiting.size <= slot_count
  room = if is_last { slot_count } else { slot_count - 1 }
  admitted = min(room - held_here.size, movable.size)
  (held_here + movable[..admitted], held_deeper + movable[admitted..])
}

// Whether `a` has a better right than `b` to a slot on the page at `depth`.
fn outranks(a: Candidate, b: Candidate, depth: Int) -> Bool {
  // A button that's settled on a later page only comes forward to a slot that nothing else wants.
  if (a.depth > depth) != (b.depth > depth) { return b.depth > depth }
  if a.entry.sales != b.entry.sales { return a.entry.sales > b.entry.sales }

  // This moves the fewest buttons. One that's already here stays, and a gap is filled from the very
  // back, which leaves no other gap to fill.
  a.depth > b.depth
}
