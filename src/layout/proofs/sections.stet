// Why `arrange` keeps its claims: what's true each time around its loop, and why that stays true.
part of sections

// ## The loop's invariants

spec fn is_queue(waiting: [Candidate], depth: Int, before: [Page], entries: [Entry]) -> Bool {
  opaque
  waiting.all_distinct(each => each.entry.button) and every each in waiting {
    entries.has(each.entry)
      and knows_depth(each, before)
      and (each.depth >= depth or not each.entry.is_held)
  }
}

spec fn knows_depth(each: Candidate, before: [Page]) -> Bool {
  newcomer_depth <= each.depth < before.size
    and every at, page in before { page.slots.has(each.entry.button) == (at == each.depth) }
}

spec fn accounts_for(entries: [Entry], waiting: [Candidate], after: [Page]) -> Bool {
  opaque
  every entry in entries {
    waiting.any(each => each.entry == entry) or after.any(page => page.slots.has(entry.button))
  }
}

// The id of the page that's filled next.
spec fn id_at(before: [Page], depth: Int, next_page_id: PageId) -> PageId {
  if 0 <= depth < before.size { before[depth].id } else { next_page_id }
}

spec fn is_finished(page: Page, before: [Page], entries: [Entry], first_new_id: PageId) -> Bool {
  opaque
  has_no_repeats(page)
    and shows_some_of(page, entries)
    and has_spare_slot(page, entries)
    and is_old_or_new(page, before, first_new_id)
    and every entry in entries {
      if entry.is_held and page.slots.has(entry.button) {
        before.any(was => was.slots.has(entry.button) and is_in_same_spot(entry.button, was, page))
      }
    }
}

spec fn passes_over(page: Page, waiting: [Candidate], before: [Page], entries: [Entry]) -> Bool {
  opaque
  every each in waiting {
    not page.slots.has(each.entry.button) and gives_way(each.entry, page, before, entries)
  }
}

spec fn is_in_order(after: [Page], before: [Page], entries: [Entry]) -> Bool {
  opaque
  every later in 0..after.size {
    every earlier in 0..later { goes_in_front(after[earlier], after[later], before, entries) }
  }
}

spec fn goes_in_front(page: Page, later: Page, before: [Page], entries: [Entry]) -> Bool {
  opaque
  page.id < later.id and can_precede(page, later) and is_ranked(page, later, before, entries)
}

spec fn drops_no_page_too_soon(
  after: [Page],
  waiting: [Candidate],
  depth: Int,
  before: [Page],
  entries: [Entry],
) -> Bool {
  opaque
  after.all(page => not shows_movable(page, entries) or keeps_pages_up_to(page.id, before, after))
    and (waiting.all(each => each.entry.is_held) or every at, was in before {
      if at < depth { after.any(now => now.id == was.id) }
    })
}

// ## One time around

// The page is the one that was at this depth, or a new one behind them all.
spec fn stands_at(page: Page, depth: Int, before: [Page], first_new_id: PageId) -> Bool {
  if 0 <= depth < before.size {
    page.id == before[depth].id and keeps_slots(before[depth], page)
  } else {
    page.id >= first_new_id
  }
}

// The held buttons that belong on this page were all on it, and it had a slot to spare.
proof fn held_leave_room(
  waiting: [Candidate],
  depth: Int,
  before: [Page],
  entries: [Entry],
  slot_count: Int,
) {
  require depth >= 0, slot_count > 0, is_queue(waiting, depth, before, entries)
  require every page in before {
    page.slots.size == slot_count and has_spare_slot(page, entries)
  }

  claim waiting.count(each => each.entry.is_held and each.depth <= depth) < slot_count

  held = waiting.filter(each => each.entry.is_held and each.depth <= depth)
  if depth < before.size {
    pigeonhole(held, each => some(each.entry.button), before[depth].slots)
  }
}

spec fn shares_out(waiting: [Candidate], here: [Candidate], deeper: [Candidate]) -> Bool {
  here.all(each => waiting.has(each))
    and deeper.all(each => waiting.has(each))
    and waiting.all(each => here.has(each) or deeper.has(each))
}

proof fn division_shares_out(waiting: [Candidate], here: [Candidate], deeper: [Candidate]) {
  require is_permutation(here + deeper, waiting), waiting.all_distinct(each => each.entry.button)
  claim shares_out(waiting, here, deeper) and here.size + deeper.size == waiting.size
  claim here.all_distinct(each => each.entry.button)
  claim deeper.all_distinct(each => each.entry.button)
  claim every kept in here {
    every left in deeper { kept.entry.button != left.entry.button }
  }
}

proof fn queue_moves_on(
  waiting: [Candidate],
  here: [Candidate],
  deeper: [Candidate],
  depth: Int,
  slot_count: Int,
  before: [Page],
  entries: [Entry],
) {
  require is_queue(waiting, depth, before, entries), slot_count >= 2
  require is_division(waiting, here, deeper, depth, slot_count)
  require every entry in entries { entry.button is not :more }
  claim is_queue(deeper, depth + 1, before, entries)
  claim here.all_distinct(each => each.entry.button)
  claim every each in here { each.entry.button is not :more }
  claim if here.is_empty() and not waiting.is_empty() { depth < before.size }
}

proof fn page_is_added(
  page: Page,
  after: [Page],
  waiting: [Candidate],
  here: [Candidate],
  deeper: [Candidate],
  depth: Int,
  slot_count: Int,
  before: [Page],
  entries: [Entry],
  first_new_id: PageId,
) {
  require can_arrange(before, entries, first_new_id), depth >= 0
  require every entry in entries { entry.button is not :more }
  require is_queue(waiting, depth, before, entries)
  require is_division(waiting, here, deeper, depth, slot_count), not here.is_empty()
  require has_no_repeats(page), page.slots.size == slot_count
  require shows_just(page, here, not deeper.is_empty())
  require stands_at(page, depth, before, first_new_id)
  require accounts_for(entries, waiting, after)
  require every earlier in after {
    earlier.id < page.id and passes_over(earlier, waiting, before, entries)
  }

  require is_in_order(after, before, entries)
  require drops_no_page_too_soon(after, waiting, depth, before, entries)

  claim accounts_for(entries, deeper, after + [page])
  claim is_finished(page, before, entries, first_new_id)
  claim every each in after + [page] { passes_over(each, deeper, before, entries) }
  claim is_in_order(after + [page], before, entries)
  claim drops_no_page_too_soon(after + [page], deeper, depth + 1, before, entries)
  claim page.slots.has(Button.more) == not deeper.is_empty()

  division_shares_out(waiting, here, deeper)

  page_is_finished(page, here, depth, before, entries, first_new_id, not deeper.is_empty())
  prove every each in waiting { was_behind(each.entry, page, before) == (each.depth > depth) } by {
    depth_tells_side(each, page, depth, before, first_new_id)
  }

  page_passes_over(page, here, deeper, waiting, depth, slot_count, before, entries)
  prove every earlier in after { goes_in_front(earlier, page, before, entries) } by {
    stays_in_front(earlier, page, here, waiting, before, entries, not deeper.is_empty())
  }

  no_page_is_dropped(page, after, waiting, deeper, depth, before, entries, first_new_id)
}

spec fn has_rising_ids(before: [Page], first_new_id: PageId) -> Bool {
  before.all(page => page.id < first_new_id) and every later in 0..before.size {
    every earlier in 0..later { before[earlier].id < before[later].id }
  }
}

spec fn is_drawn_from(page: Page, here: [Candidate], entries: [Entry]) -> Bool {
  every entry in entries {
    if page.slots.has(entry.button) { here.any(each => each.entry == entry) }
  }
}

proof fn page_is_finished(
  page: Page,
  here: [Candidate],
  depth: Int,
  before: [Page],
  entries: [Entry],
  first_new_id: PageId,
  has_more: Bool,
) {
  require has_no_repeats(page), page.slots.size > 0, depth >= 0, not here.is_empty()
  require shows_just(page, here, has_more), is_drawn_from(page, here, entries)
  require stands_at(page, depth, before, first_new_id)
  require every was in before { has_spare_slot(was, entries) }
  require every each in here { entries.has(each.entry) }
  require every each in here {
    if each.entry.is_held { each.depth == depth and knows_depth(each, before) }
  }

  claim is_finished(page, before, entries, first_new_id)

  if depth < before.size { spare_slot_is_kept(before[depth], page, entries) }
}

proof fn spare_slot_is_kept(was: Page, now: Page, entries: [Entry]) {
  require has_spare_slot(was, entries), keeps_slots(was, now), has_no_repeats(now)
  require every entry in entries {
    if entry.is_held and now.slots.has(entry.button) { was.slots.has(entry.button) }
  }

  claim has_spare_slot(now, entries)
}

proof fn depth_tells_side(
  each: Candidate,
  page: Page,
  depth: Int,
  before: [Page],
  first_new_id: PageId,
) {
  require has_rising_ids(before, first_new_id), knows_depth(each, before), depth >= 0
  require stands_at(page, depth, before, first_new_id)
  claim was_behind(each.entry, page, before) == (each.depth > depth)
}

proof fn page_passes_over(
  page: Page,
  here: [Candidate],
  deeper: [Candidate],
  waiting: [Candidate],
  depth: Int,
  slot_count: Int,
  before: [Page],
  entries: [Entry],
) {
  require is_division(waiting, here, deeper, depth, slot_count), shares_out(waiting, here, deeper)
  require shows_just(page, here, not deeper.is_empty()), page.slots.size == slot_count
  require is_drawn_from(page, here, entries)
  require every each in waiting { entries.has(each.entry) }
  require every each in waiting { was_behind(each.entry, page, before) == (each.depth > depth) }
  require every kept in here {
    every left in deeper { kept.entry.button != left.entry.button }
  }

  claim passes_over(page, deeper, before, entries)
}

proof fn stays_in_front(
  earlier: Page,
  page: Page,
  here: [Candidate],
  waiting: [Candidate],
  before: [Page],
  entries: [Entry],
  has_more: Bool,
) {
  require earlier.id < page.id, passes_over(earlier, waiting, before, entries)
  require shows_just(page, here, has_more), is_drawn_from(page, here, entries)
  require every each in here { waiting.has(each) }
  claim goes_in_front(earlier, page, before, entries)
}

proof fn no_page_is_dropped(
  page: Page,
  after: [Page],
  waiting: [Candidate],
  deeper: [Candidate],
  depth: Int,
  before: [Page],
  entries: [Entry],
  first_new_id: PageId,
) {
  require drops_no_page_too_soon(after, waiting, depth, before, entries), depth >= 0
  require has_rising_ids(before, first_new_id), stands_at(page, depth, before, first_new_id)
  require every each in deeper { waiting.has(each) }
  require if shows_movable(page, entries) { waiting.any(each => not each.entry.is_held) }
  claim drops_no_page_too_soon(after + [page], deeper, depth + 1, before, entries)
}

// ## Once nothing is waiting

proof fn section_is_done(
  after: [Page],
  waiting: [Candidate],
  depth: Int,
  before: [Page],
  entries: [Entry],
  first_new_id: PageId,
) {
  require waiting.is_empty(), accounts_for(entries, waiting, after), is_tidy(before)
  require every entry in entries { entry.button is not :more }
  require every page in after { is_finished(page, before, entries, first_new_id) }
  require is_in_order(after, before, entries)
  require drops_no_page_too_soon(after, waiting, depth, before, entries)

  claim every entry in entries { after.any(page => page.slots.has(entry.button)) }
  claim is_tidy(after)
  claim every page in after {
    shows_some_of(page, entries)
      and has_spare_slot(page, entries)
      and is_old_or_new(page, before, first_new_id)
  }

  claim every entry in entries {
    every was in before {
      if entry.is_held and was.slots.has(entry.button) {
        after.any(now => is_in_same_spot(entry.button, was, now))
      }
    }
  }

  claim every page in after {
    every later in after {
      if page.id < later.id { is_ranked(page, later, before, entries) }
    }
  }

  claim every page in after {
    if shows_movable(page, entries) { keeps_pages_up_to(page.id, before, after) }
  }
}
