// A section is a run of pages joined by "More" buttons: the home pages, or one category's. This
// module decides which of its pages each button goes on.
import ./pages {
  Button, CategoryId, Page, PageId, SlotCount, can_precede, has_no_repeats, is_tidy, keeps_slots,
}

part proofs/sections

// A button that a section has to show. One that's held can't leave the slot that it's in.
pub data Entry { button: Button, pace: Int, is_held: Bool }

// An entry that has yet to be given a page. `depth` is the position of the page that it was on.
data Candidate { entry: Entry, depth: Int }

// A newcomer asks for a slot on the first page, as if it had overflowed from one in front of that.
const newcomer_depth = -1

// Returns the section's pages once they show just these entries. It works from the front, and
// whatever doesn't fit on a page asks for a slot on the next.
pub fn arrange(
  category: CategoryId?,
  before: [Page],
  entries: [Entry],
  slot_count: SlotCount,
  edit next_page_id: PageId,
) -> List<Page> {
  require before.all(page => page.category == category and page.slots.size == slot_count)
  require entries.all(entry => entry.button is not :more)
  proved require can_arrange(before, entries, next_page_id)

  claim never panics except [new_page]
  claim terminates

  claim every entry in entries { result.any(page => page.slots.has(entry.button)) }
  claim every page in result { page.category == category and page.slots.size == slot_count }
  claim every page in result { shows_some_of(page, entries) }
  claim every at, page in result { page.slots.has(Button.more) == (at < result.size - 1) }
  claim every entry in entries {
    every was in before {
      if entry.is_held and was.slots.has(entry.button) {
        result.any(now => is_in_same_spot(entry.button, was, now))
      }
    }
  }

  claim is_tidy(result) and next_page_id >= old next_page_id
  claim every page in result { page.id < next_page_id and has_spare_slot(page, entries) }

  // A page is new, or nothing on it has been shuffled.
  claim every page in result { is_old_or_new(page, before, old next_page_id) }

  // The slowest sellers are pushed back, and the best come forward.
  claim every page in result {
    every later in result {
      if page.id < later.id { is_ranked(page, later, before, entries) }
    }
  }

  // A page is only dropped if everything behind it is held.
  claim every page in result {
    if shows_movable(page, entries) { keeps_pages_up_to(page.id, before, result) }
  }

  depths = pages.page_positions(before)
  var waiting =
    entries.map(entry => Candidate { entry, depth: depths.get(entry.button) else newcomer_depth })
  var after = List<Page>(), depth = 0
  while not waiting.is_empty() {
    decreases waiting.size + max(before.size - depth, 0)
    invariant 0 <= depth <= before.size + entries.size - waiting.size
    invariant next_page_id >= old next_page_id
    invariant every page in after { page.id < id_at(before, depth, next_page_id) }

    // Each entry is either waiting, with its true depth, or on a finished page.
    invariant is_queue(waiting, depth, before, entries) and accounts_for(entries, waiting, after)

    // What's on a finished page has a better right to it than what's still waiting.
    invariant every page in after { is_finished(page, before, entries, old next_page_id) }
    invariant every page in after { passes_over(page, waiting, before, entries) }

    // It also has a better right than what's on the finished pages behind it.
    invariant is_in_order(after, before, entries)

    // The last finished page has "More" only while something is waiting.
    invariant every at, page in after {
      page.slots.has(Button.more) == (at < after.size - 1 or not waiting.is_empty())
    }

    proof held_leave_room(waiting, depth, before, entries, slot_count)
    (here, deeper) = divide(waiting, depth, slot_count)
    proof queue_moves_on(waiting, here, deeper, depth, slot_count, before, entries)

    // If all that's left is held further on, this page would only say "More", so it's dropped.
    if not here.is_empty() {
      spec id = id_at(before, depth, next_page_id)
      var page = if depth < before.size {
        copy before[depth]
      } else {
        new_page(edit next_page_id, category, slot_count)
      }

      prove page.id == id and page.category == category and page.slots.size == slot_count
      fill(edit page, here, not deeper.is_empty())
      proof page_is_added(
        page,
        after,
        waiting,
        here,
        deeper,
        depth,
        slot_count,
        before,
        entries,
        old next_page_id,
      )
      after.push(page)
    }

    waiting = deeper
    depth += 1
  }

  proof section_is_done(after, waiting, depth, before, entries, old next_page_id)
  after
}

// Leaves just these candidates on the page, and "More" if it's wanted.
fn fill(edit page: Page, here: [Candidate], has_more: Bool) {
  proved require has_no_repeats(page) and here.size + Int(has_more) <= page.slots.size
  proved require here.all_distinct(each => each.entry.button)
  proved require every each in here { each.entry.button is not :more }

  claim never panics
  claim page.id == old page.id and page.category == old page.category
  claim has_no_repeats(page) and keeps_slots(old page, page) and shows_just(page, here, has_more)

  var buttons = here.map(candidate => candidate.entry.button)
  if has_more { buttons.push(:more) }
  page.show_only(buttons)
}

spec fn shows_just(page: Page, here: [Candidate], has_more: Bool) -> Bool {
  opaque
  here.all(each => page.slots.has(each.entry.button))
    and page.slots.has(Button.more) == has_more
    and (here.size + Int(has_more) < page.slots.size or not page.slots.has(none))
    and every slot in page.slots {
      slot is none | some(:more) or here.any(each => slot == each.entry.button)
    }
}

// The page has at least one of these entries, and nothing else but "More".
pub spec fn shows_some_of(page: Page, entries: [Entry]) -> Bool {
  entries.any(entry => page.slots.has(entry.button)) and every slot in page.slots {
    slot is none | some(:more) or entries.any(entry => slot == entry.button)
  }
}

pub spec fn is_in_same_spot(button: Button, was: Page, now: Page) -> Bool {
  now.id == was.id and now.slots.size == was.slots.size and every at, slot in was.slots {
    if slot == button { now.slots[at] == slot }
  }
}

// The pages are tidy, and the entries differ. Each that's held is already on one of the pages.
pub spec fn can_arrange(before: [Page], entries: [Entry], next_page_id: PageId) -> Bool {
  is_tidy(before)
    and before.all(page => page.id < next_page_id and has_spare_slot(page, entries))
    and before.all(page => page.category == before[0].category)
    and entries.all_distinct(entry => entry.button)
    and every entry in entries {
      if entry.is_held { before.any(page => page.slots.has(entry.button)) }
    }
}

// Any page may have to be divided one day, and that takes a slot for "More".
pub spec fn has_spare_slot(page: Page, entries: [Entry]) -> Bool {
  opaque
  page.slots.any(slot => not entries.any(entry => entry.is_held and slot == entry.button))
}

pub spec fn is_old_or_new(page: Page, before: [Page], first_new_id: PageId) -> Bool {
  opaque
  page.id >= first_new_id or before.any(was => was.id == page.id and keeps_slots(was, page))
}

// Whatever is on the later page has given way to what's on this one.
pub spec fn is_ranked(page: Page, later: Page, before: [Page], entries: [Entry]) -> Bool {
  opaque
  every left in entries {
    if later.slots.has(left.button) { gives_way(left, page, before, entries) }
  }
}

// Unless it's held, an entry only goes behind a page that's full of buttons with a better right.
pub spec fn gives_way(left: Entry, page: Page, before: [Page], entries: [Entry]) -> Bool {
  opaque
  left.is_held
    or (not page.slots.has(none) and every kept in entries {
      if page.slots.has(kept.button) and not kept.is_held {
        has_better_right(kept, was_behind(kept, page, before), left, was_behind(left, page, before))
      }
    })
}

// Pace decides, except that a button from a later page only gets a slot that nothing else wants.
pub spec fn has_better_right(
  kept: Entry,
  kept_was_behind: Bool,
  left: Entry,
  left_was_behind: Bool,
) -> Bool {
  if kept_was_behind == left_was_behind { kept.pace >= left.pace } else { left_was_behind }
}

pub spec fn was_behind(entry: Entry, page: Page, before: [Page]) -> Bool {
  opaque
  before.any(was => was.id > page.id and was.slots.has(entry.button))
}

pub spec fn shows_movable(page: Page, entries: [Entry]) -> Bool {
  opaque
  entries.any(entry => not entry.is_held and page.slots.has(entry.button))
}

pub spec fn keeps_pages_up_to(id: PageId, before: [Page], after: [Page]) -> Bool {
  every was in before {
    if was.id < id { after.any(now => now.id == was.id) }
  }
}

fn new_page(edit next_page_id: PageId, category: CategoryId?, slot_count: SlotCount) -> Page {
  page = Page.blank(next_page_id, category, slot_count)
  next_page_id += 1
  page
}

// Divides the candidates into those that go on the page at `depth`, and those that go behind it.
fn divide(
  waiting: [Candidate],
  depth: Int,
  slot_count: SlotCount,
) -> (List<Candidate>, List<Candidate>) {
  proved require waiting.count(each => each.entry.is_held and each.depth <= depth) < slot_count
  claim never panics
  claim is_division(waiting, result.0, result.1, depth, slot_count)

  // Nothing is lost or made up.
  claim result.0.size + result.1.size == waiting.size
  claim every each in waiting { result.0.has(each) or result.1.has(each) }
  claim every each in result.0 + result.1 { waiting.has(each) }

  // The page has room for them, and for "More" if it needs that.
  claim result.0.size <= if result.1.is_empty() { slot_count } else { slot_count - 1 }

  // A held button neither comes forward nor is pushed back.
  claim every kept in result.0 {
    if kept.entry.is_held { kept.depth <= depth }
  }

  claim every left in result.1 {
    if left.entry.is_held { left.depth > depth }
  }

  // Whatever is pushed back sells no more than anything that could have gone in its place.
  claim every left in result.1 {
    every kept in result.0 {
      if left.depth <= depth and not kept.entry.is_held { left.entry.pace <= kept.entry.pace }
    }
  }

  // Nothing that could move is left behind a gap, or behind a "More" that isn't needed.
  claim if result.1.any(left => not left.entry.is_held) {
    result.0.size == slot_count - 1 and result.1.size > 1
  }

  held_here = waiting.filter(each => each.entry.is_held and each.depth <= depth)
  held_deeper = waiting.filter(each => each.entry.is_held and each.depth > depth)
  var movable = waiting.filter(each => not each.entry.is_held)
  movable.sort_with((a, b) => outranks(a, b, depth))

  is_last = held_deeper.is_empty() and waiting.size <= slot_count
  room = if is_last { slot_count } else { slot_count - 1 }
  admitted = min(room - held_here.size, movable.size)
  (held_here + movable[..admitted], held_deeper + movable[admitted..])
}

spec fn is_division(
  waiting: [Candidate],
  here: [Candidate],
  deeper: [Candidate],
  depth: Int,
  slot_count: Int,
) -> Bool {
  opaque
  is_permutation(here + deeper, waiting)
    and here.size + Int(not deeper.is_empty()) <= slot_count
    and here.all(kept => not kept.entry.is_held or kept.depth <= depth)
    and deeper.all(left => not left.entry.is_held or left.depth > depth)
    and (deeper.all(left => left.entry.is_held) or here.size == slot_count - 1)
    and every left in deeper {
      every kept in here {
        if not left.entry.is_held and not kept.entry.is_held {
          has_better_right(kept.entry, kept.depth > depth, left.entry, left.depth > depth)
        }
      }
    }
}

// Whether `a` has a better right than `b` to a slot on the page at `depth`.
fn outranks(a: Candidate, b: Candidate, depth: Int) -> Bool {
  // A button that's settled on a later page only comes forward to a slot that nothing else wants.
  if (a.depth > depth) != (b.depth > depth) { return b.depth > depth }
  if a.entry.pace != b.entry.pace { return a.entry.pace > b.entry.pace }

  // This moves the fewest buttons. One that's already here stays, and a gap is filled from the very
  // back, which leaves no other gap to fill.
  a.depth > b.depth
}
