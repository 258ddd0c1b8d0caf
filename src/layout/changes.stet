// Everything that can happen to a menu.
import ./menus { Menu, Stocked }
import ./pages { Button, PageId, ProductId }
import ./rules

pub data Spot { page_id: PageId, slot: Int }

pub type Change =
  | restock                // The range, or a product's category, is different.
  | pin(ProductId, Spot?)  // With no spot, it's pinned where it is.
  | unpin(ProductId)
  | merge(merged: ProductId, survivor: ProductId)

pub type PinRefusal = not_in_range | no_such_slot | wrong_category | slot_is_fixed | too_many_pins

// Returns the menu after a change. `range` is what the store sells afterward.
pub fn apply(before: Menu, change: Change, range: [Stocked]) -> Menu {
  claim if succeeds { rules.is_sound(result, range) }
  claim if succeeds {
    rules.keeps_pins(before, result, range, change.released_pin())
  }

  var draft = copy before
  match change {
    :restock => {}
    :pin(id, spot) => {
      product = range.first_where(each => each.id == id) else fail PinRefusal.not_in_range
      pin(edit draft, product, spot)
    }
    :unpin(id) => _ = draft.pinned.swap_remove(id)
    :merge(merged, survivor) => merge(edit draft, merged, survivor)
  }

  after = draft.arranged(range)
  if not rules.is_sound(after, range) { panic("the new menu isn't sound") }
  if not rules.keeps_pins(before, after, range, change.released_pin()) { panic("a pin has moved") }
  after
}

// The product that may move even if it was pinned, since the store has asked for that.
pub fn Change.released_pin(self) -> ProductId? {
  match self {
    :pin(id, some(_)) | :unpin(id) => id
    :pin(_, none) | :restock | :merge(_, _) => none
  }
}

fn pin(edit menu: Menu, product: Stocked, spot: Spot?) {
  if spot is some(target) {
    _ = menu.pinned.swap_remove(product.id)  // so that its own pin isn't in its way
    move_to(edit menu, product, target)
  }

  menu.pinned.add(product.id)

  // Any page may have to be divided one day, and that takes a slot for "More".
  held = held_buttons(menu)
  if menu.pages.any(page => page.slots.all(slot => slot is some(button) and held.has(button))) {
    fail PinRefusal.too_many_pins
  }
}

// On one page, the two buttons change places. Otherwise the one that's in the way is taken off, and
// arranging the menu finds it a slot as it would for a newcomer.
fn move_to(edit menu: Menu, product: Stocked, spot: Spot) {
  at = menu.pages.find_where(page => page.id == spot.page_id) else fail PinRefusal.no_such_slot
  page = menu.pages[at]
  occupant = page.slots.get(spot.slot) else fail PinRefusal.no_such_slot
  button = Button.product(product.id)
  is_same_page = page.slots.has(button)
  if page.category is some(category) and category != product.category and not is_same_page {
    fail PinRefusal.wrong_category
  }

  if occupant is some(other) and (other is :more or held_buttons(menu).has(other)) {
    fail PinRefusal.slot_is_fixed
  }

  replace_button(edit menu, button, if is_same_page { occupant } else { none })
  menu.pages[at].slots[spot.slot] = button
}

// The pinned products, and the categories whose buttons lead to one.
fn held_buttons(menu: Menu) -> Set<Button> {
  var held = Set<Button>()
  for page in menu.pages {
    for slot in page.slots {
      if slot is some(:product(id)) and menu.pinned.has(id) {
        held.add(:product(id))
        if page.category is some(category) { held.add(:category(category)) }
      }
    }
  }

  held
}

// The survivor takes over the merged product's button if it has none, or if only that was pinned.
fn merge(edit menu: Menu, merged: ProductId, survivor: ProductId) {
  if menu.pinned.has(merged) and not menu.pinned.has(survivor) {
    replace_button(edit menu, :product(survivor), none)
    menu.pinned.add(survivor)
  }

  if menu.page_with(:product(survivor)) is none {
    replace_button(edit menu, :product(merged), :product(survivor))
  }
}

fn replace_button(edit menu: Menu, button: Button, replacement: Button?) {
  for edit page in menu.pages {
    if page.slots.find(button) is some(slot) { page.slots[slot] = replacement }
  }
}
