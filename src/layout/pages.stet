// One screen of buttons.
import json { Json }
import sql { Row }

pub type ProductId = distinct Int
pub ProductId is Json
pub ProductId is Row

pub type CategoryId = distinct Int
pub CategoryId is Json
pub CategoryId is Row

// A page keeps its id for as long as it lasts, and a store never uses one twice.
pub type PageId = distinct Int
pub PageId is Json
pub PageId is Row

// `more` leads to the next page of the same section.
pub type Button = product(ProductId) | category(CategoryId) | more

const max_slots = 200

pub type SlotCount = Int where 3 <= it <= max_slots

// A slot that the largest page has. Slots count from 0.
pub type Slot = Int where 0 <= it <= max_slots - 1

// A home page has no category, and a slot that holds none is a gap.
pub data Page { id: PageId, category: CategoryId?, slots: List<Button?> }

pub data Spot { page_id: PageId, slot: Int }

pub fn Page.blank(id: PageId, category: CategoryId?, slot_count: SlotCount) -> Page {
  Page { id, category, slots: List<Button?>.filled(slot_count, none) }
}

// Leaves just these buttons on the page. Those that are already there keep their slots.
pub fn Page.show_only(edit self, buttons: [Button]) {
  require buttons.size <= @slots.size
  proved require has_no_repeats(self)

  claim never panics
  claim has_no_repeats(self)
  claim if buttons.size == @slots.size and buttons.all_distinct(button => button) {
    not @slots.has(none)
  }

  claim @id == old @id and @category == old @category and @slots.size == (old @slots).size
  claim every button in buttons { @slots.has(button) }
  claim every slot in @slots {
    if slot is some(button) { buttons.has(button) }
  }

  claim every at, slot in old @slots {
    if slot is some(button) and buttons.has(button) { @slots[at] == slot }
  }

  for edit slot in @slots {
    if slot is some(button) and not buttons.has(button) { slot = none }
  }

  for button in buttons {
    proof has_room(self, buttons, button)
    if not @slots.has(button) { @slots[@gap_for(button)] = button }
  }

  proof is_filled(self, buttons)
}

// Shoppers look for "More" at the end of a page.
fn Page.gap_for(self, button: Button) -> Int {
  gap = if button is :more {
    @slots.find_last_where(slot => slot is none)
  } else {
    @slots.find_where(slot => slot is none)
  }

  gap else panic("a page that isn't full has a gap")
}

// Returns the position in `all` of the page that each button is on.
pub fn page_positions(all: [Page]) -> Map<Button, Int> {
  claim every page in all {
    every slot in page.slots {
      if slot is some(button) { result.has(button) }
    }
  }

  claim every button, at in result { 0 <= at < all.size and all[at].slots.has(button) }

  var positions = Map<Button, Int>()
  for at, page in all {
    for slot in page.slots {
      if slot is some(button) { positions[button] = at }
    }
  }

  positions
}

pub spec fn has_no_repeats(page: Page) -> Bool {
  every at, slot in page.slots {
    every other_at, other in page.slots {
      if slot is not none and slot == other { at == other_at }
    }
  }
}

// No two of these pages share an id or a button, and a section's are in the order of their ids.
pub spec fn is_tidy(all: [Page]) -> Bool {
  all.all(page => has_no_repeats(page)) and every later in 0..all.size {
    every earlier in 0..later { can_precede(all[earlier], all[later]) }
  }
}

pub spec fn can_precede(earlier: Page, later: Page) -> Bool {
  earlier.id != later.id
    and (earlier.category != later.category or earlier.id < later.id)
    and every slot in earlier.slots { slot is none | some(:more) or not later.slots.has(slot) }
}

// Each button that's on the page both before and after a change is in the same slot.
pub spec fn keeps_slots(was: Page, now: Page) -> Bool {
  now.slots.size == was.slots.size and every at, slot in was.slots {
    if slot is not none and now.slots.has(slot) { now.slots[at] == slot }
  }
}

proof fn has_room(page: Page, buttons: [Button], button: Button) {
  require has_no_repeats(page), buttons.size <= page.slots.size, buttons.has(button)
  require every slot in page.slots {
    if slot is some(shown) { buttons.has(shown) }
  }

  claim page.slots.has(button) or page.slots.has(none)

  if not page.slots.has(none) {
    pigeonhole(page.slots, slot => slot, buttons.map(each => some(each)))
  }
}

proof fn is_filled(page: Page, buttons: [Button]) {
  require every button in buttons { page.slots.has(button) }
  claim if buttons.size == page.slots.size and buttons.all_distinct(button => button) {
    not page.slots.has(none)
  }

  if buttons.all_distinct(button => button) {
    pigeonhole(buttons, button => some(button), page.slots)
  }
}

pub proof fn tidy_pages_differ(all: [Page]) {
  require is_tidy(all)
  claim every page in all {
    every other in all {
      if page.id == other.id { page == other } else { shares_no_button(page, other) }
    }
  }
}

pub spec fn shares_no_button(page: Page, other: Page) -> Bool {
  every slot in page.slots { slot is none | some(:more) or not other.slots.has(slot) }
}
