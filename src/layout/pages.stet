// One screen of buttons.
import json { Json }
import sql { Row }

pub type ProductId = distinct Int
pub ProductId is Json
pub ProductId is Row

pub type CategoryId = distinct Int
pub CategoryId is Json
pub CategoryId is Row

// A page keeps its id for as long as it lasts, and a store never uses one twice.
pub type PageId = distinct Int
pub PageId is Json
pub PageId is Row

// `more` leads to the next page of the same section.
pub type Button = product(ProductId) | category(CategoryId) | more

pub type SlotCount = Int where 3 <= it <= 200

// A home page has no category, and a slot that holds none is a gap.
pub data Page { id: PageId, category: CategoryId?, slots: List<Button?> }

pub fn Page.blank(id: PageId, category: CategoryId?, slot_count: SlotCount) -> Page {
  Page { id, category, slots: List<Button?>.filled(slot_count, none) }
}

// Leaves just these buttons on the page. Those that are already there keep their slots.
pub fn Page.show_only(edit self, buttons: [Button]) {
  require buttons.size <= @slots.size
  claim @id == old @id and @category == old @category and @slots.size == (old @slots).size
  claim every button in buttons { @slots.has(button) }
  claim every slot in @slots {
    if slot is some(button) { buttons.has(button) }
  }

  claim every at, slot in old @slots {
    if slot is some(button) and buttons.has(button) { @slots[at] == slot }
  }

  for edit slot in @slots {
    if slot is some(button) and not buttons.has(button) { slot = none }
  }

  for button in buttons {
    if not @slots.has(button) { @slots[@gap_for(button)] = button }
  }
}

// Shoppers look for "More" at the end of a page.
fn Page.gap_for(self, button: Button) -> Int {
  gap = if button is :more {
    @slots.find_last_where(slot => slot is none)
  } else {
    @slots.find_where(slot => slot is none)
  }

  gap else panic("a page that isn't full has a gap")
}
