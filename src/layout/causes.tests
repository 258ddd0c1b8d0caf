// What README.md and NOTES.md say that a change may do to a menu, for tests. It calls nothing of
// the code that lays one out.
import ./menus { Menu, Stocked }
import ./pages { Button, CategoryId, Page, ProductId, Spot }
import ./requests { Change, Refusal }
import ./tours { Sighting, Tour, tour }

// The pins and buttons once a change has been made, but before any page is divided or folded.
type Start { pinned: Set<ProductId>, seen: Tour }

fn start_of(menu: Menu, change: Change, range: [Stocked]) -> Start {
  var start = Start { pinned: menu.pinned, seen: tour(menu) }
  match change {
    :restock | :recategorize(_) | :refresh(_) => {}
    :unpin(id) => _ = start.pinned.swap_remove(id)
    :pin(id, spot) => {
      start.pinned.add(id)
      if spot is some(target) { start.move(:product(id), target, menu) }
    }
    :promote(id, slot) => return start_of(menu, as_pin(menu, id, slot), range)
    :merge(merged, survivor) => {
      pin_page = start.seen[:product(merged)].section
      suits_it = range.any(product => product.id == survivor and product.category == pin_page)
      inherits_pin = menu.pinned.has(merged)
        and not menu.pinned.has(survivor)
        and (pin_page is none or suits_it or not start.seen.has(:product(survivor)))
      if inherits_pin { start.pinned.add(survivor) }
      if inherits_pin or not start.seen.has(:product(survivor)) {
        start.seen[:product(survivor)] = start.seen[:product(merged)]
      }
    }
  }

  start.pinned.retain(id => range.any(product => product.id == id))
  start
}

// The pin that a manager would send in place of a promotion, in a menu that has pages.
pub fn as_pin(menu: Menu, id: ProductId, slot: Int) -> Change {
  :pin(id, Spot { page_id: menu.pages[0].id, slot })
}

fn Start.move(edit self, button: Button, spot: Spot, menu: Menu) {
  page = menu.pages.first_where(each => each.id == spot.page_id) else panic("the pin was allowed")
  was = @seen[button]
  if page.slots[spot.slot] is some(occupant) {
    _ = @seen.swap_remove(occupant)
    if was.page_id == page.id { @seen[occupant] = was }
  }

  @seen[button] = Sighting { ..was, page_id: page.id, slot: spot.slot, section: page.category }
}

fn Start.is_held(self, button: Button) -> Bool {
  @pinned.any(id => match button {
    :category(category) => @seen[:product(id)].section == category
    else => button == :product(id)
  })
}

// Returns why this change has to be refused, or none if it has to be accepted.
pub fn refusal_of(menu: Menu, change: Change, range: [Stocked]) -> Refusal? {
  if change is :promote(id, slot) { return refusal_of_promotion(menu, id, slot, range) }
  :pin(id, spot) = change else return none
  product = range.first_where(each => each.id == id) else return :not_in_range
  if spot is some(target) {
    page = menu.pages.first_where(each => each.id == target.page_id) else return :no_such_slot
    occupant = page.slots.get(target.slot) else return :no_such_slot
    is_open_to_it = page.category is none or page.category == product.category
    if not is_open_to_it and not page.slots.has(Button.product(id)) { return :wrong_category }

    others = start_of(menu, :unpin(id), range)
    if occupant is some(other) and (other is :more or others.is_held(other)) {
      return :slot_is_fixed
    }
  }

  start = start_of(menu, change, range)
  held = start.seen.filter((button, _) => start.is_held(button))
  if menu.pages.any(page => held.count((_, at) => at.page_id == page.id) == menu.slot_count) {
    return :too_many_pins
  }

  none
}

fn refusal_of_promotion(menu: Menu, id: ProductId, slot: Int, range: [Stocked]) -> Refusal? {
  was = tour(menu).get(:product(id)) else return :not_in_range
  if refusal_of(menu, as_pin(menu, id, slot), range) is some(refusal) { return refusal }
  if menu.pinned.has(id) and (was.taps, was.slot) != (1, slot) { :pinned_elsewhere } else { none }
}

// A pinned product is where it's pinned, and any other with its category, unless it'd be alone
// there.
fn Start.section_for(self, product: Stocked, range: [Stocked]) -> CategoryId? {
  if @pinned.has(product.id) { return @seen[:product(product.id)].section }
  has_company = range.any(
    other => other.id != product.id
      and if @pinned.has(other.id) {
        @seen[:product(other.id)].section == product.category
      } else {
        other.category == product.category
      }
  )

  if has_company { product.category } else { none }
}

// A lone product takes the slot of its category's button, and gives it back when it has company.
// If that company was at home too, the slot is still that of the one that stood for the category.
fn Start.fold_and_unfold(edit self, range: [Stocked], stand_ins: Set<ProductId>, end: Tour) {
  for product in range.sorted_by(each => not stand_ins.has(each.id)) {
    (button, category) = (Button.product(product.id), Button.category(product.category))
    was_at_home = @seen.get(button) is some(was) and was.section is none
    is_at_home = end[button].section is none
    if is_at_home and not was_at_home and @seen.has(category) { @seen[button] = @seen[category] }
    if was_at_home and not is_at_home and not @seen.has(category) {
      @seen[category] = @seen[button]
    }
  }
}

// A button of the new menu. One that's new to its section has no `was`.
data Trip { was: Sighting?, now: Sighting, pace: Int, is_held: Bool, position_in_range: Int? }

fn trips_of(start: Start, end: Tour, range: [Stocked]) -> List<Trip> {
  end.map((button, now) => Trip {
    was: if start.seen.get(button) is some(was) and was.section == now.section {
      was
    } else {
      none
    },
    now,
    pace: range.sum(product => if leads_to(button, product.id, end) { product.pace } else { 0 }),
    is_held: start.is_held(button),
    position_in_range: range.find_where(product => button == :product(product.id)),
  })
}

fn leads_to(button: Button, id: ProductId, seen: Tour) -> Bool {
  button == :product(id)
    or (button is :category(category) and seen[:product(id)].section == category)
}

fn Trip.was_behind(self, page: Page) -> Bool { @was is some(was) and was.page_id > page.id }

// The products that stood for their categories at home, and are still in those categories.
pub fn stand_ins_of(before: Menu, old_range: [Stocked], range: [Stocked]) -> Set<ProductId> {
  seen = tour(before)
  stand_ins = old_range.filter(
    was => seen[:product(was.id)].section is none
      and not before.pinned.has(was.id)
      and range.any(now => now.id == was.id and now.category == was.category)
  )

  Set.of(stand_ins.map(product => product.id))
}

// Fails unless each pin and button of `after` is where the change and the rules put it.
pub fn expect_only_needed_moves(
  before: Menu,
  change: Change,
  range: [Stocked],
  stand_ins: Set<ProductId>,
  after: Menu,
) {
  var start = start_of(before, change, range)
  end = tour(after)
  expect after.pinned == start.pinned
  for product in range {
    expect end[:product(product.id)].section == start.section_for(product, range)
  }

  start.fold_and_unfold(range, stand_ins, end)
  trips = trips_of(start, end, range)
  for trip in trips { expect_no_drift(trip, after) }

  movable = trips.filter(trip => not trip.is_held)
  for page in after.pages {
    expect_same_page_or_new(page, before)
    here = movable.filter(trip => trip.now.page_id == page.id)
    behind =
      movable.filter(trip => trip.now.section == page.category and trip.now.page_id > page.id)

    // Gaps are filled, and a lone button isn't left behind a "More" whose slot it could have.
    if not behind.is_empty() {
      expect not page.slots.has(none)
      expect trips.count(trip => trip.now.section == page.category and trip.now.page_id > page.id)
        > 1
    }

    for kept in here {
      for left in behind { expect_right_to_page(page, kept, left) }
    }
  }
}

fn expect_no_drift(trip: Trip, after: Menu) {
  if trip.is_held { expect trip.was?.page_id == trip.now.page_id }
  was = trip.was else return
  if trip.now.page_id == was.page_id { expect trip.now.slot == was.slot }

  // It was pushed back by buttons that are still there, and not because its page was replaced.
  if trip.now.page_id > was.page_id { expect after.pages.any(page => page.id == was.page_id) }
}

fn expect_same_page_or_new(page: Page, before: Menu) {
  if before.pages.first_where(each => each.id == page.id) is some(was) {
    expect page.category == was.category
    if was.slots.has(Button.more) and page.slots.has(Button.more) {
      expect page.slots.find(:more) == was.slots.find(:more)
    }
  } else {
    expect page.id >= before.next_page_id
  }
}

// Neither button is held. `kept` is on the page, and `left` is somewhere behind it.
fn expect_right_to_page(page: Page, kept: Trip, left: Trip) {
  // A button that's settled on a later page only comes forward to a gap that nothing else wants.
  if left.was_behind(page) and not kept.was_behind(page) { return }
  expect kept.was_behind(page) == left.was_behind(page)
  expect kept.pace >= left.pace
  if kept.pace > left.pace { return }

  // Among equal sellers, one that's already here stays, and a gap is filled from the last page.
  if left.was is some(was) {
    expect kept.was is some(other) and other.page_id >= was.page_id
  } else if kept.was is none and page.category is not none {
    expect kept.position_in_range is some(first)
      and left.position_in_range is some(second)
      and first < second
  }
}
