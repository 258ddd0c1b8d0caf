// Takes a store through a long run of random changes, and looks at each menu as a shopper would.
import random
import ./causes
import ./changes
import ./menus { Menu, Stocked }
import ./pages { Button, CategoryId, PageId, ProductId, SlotCount, Spot }
import ./places
import ./previews
import ./requests { Change }
import ./tours { Sighting, Tour, tour }
import ./trades

type Shop { menu: Menu, range: List<Stocked>, rng: random.Rng, category_count: Int }

fn Shop.any_product(edit self) -> Stocked {
  Stocked {
    id: ProductId(@rng.below(40)),
    category: CategoryId(@rng.below(@category_count)),
    pace: @rng.below(8),
  }
}

// Alters the range, if the change that it picks calls for that.
fn Shop.next_change(edit self) -> Change {
  (product, other) = (@any_product(), @any_product())
  old_range = copy @range
  match @rng.below(13) {
    0 => return :pin(product.id, none)
    1 | 2 => if @rng.choice(@menu.pages) is some(page) {
      return :pin(product.id, Spot { page_id: page.id, slot: @rng.below(@menu.slot_count) })
    }
    3 => return :unpin(product.id)
    4 => if product.id != other.id and @sells(product.id) {
      @range.retain(each => each.id != product.id)
      if not @sells(other.id) { @range.push(other) }
      return :merge(product.id, other.id)
    }
    5 | 6 => for _ in 0..@rng.below(20) {
      leaving = @any_product()
      @range.retain(each => each.id != leaving.id)
    }
    7 => if @rng.choice(@menu.pinned.keys()) is some(id) { return :unpin(id) }
    8 => if @range.find_where(each => each.id == product.id) is some(at) {
      @range[at].category = product.category
    }
    9 => {
      pinned = if @rng.below(3) == 0 { @rng.choice(@menu.pinned.keys()) } else { none }
      return :promote(pinned else product.id, @rng.below(@menu.slot_count + 1))
    }
    // One that's already sold gets a new pace and a new category.
    else => for _ in 0..@rng.below(10) {
      arriving = @any_product()
      @range.retain(each => each.id != arriving.id)
      @range.push(arriving)
    }
  }

  if @recategorized_since(old_range) is [moved] { :recategorize(moved.id) } else { :restock }
}

fn Shop.sells(self, id: ProductId) -> Bool { @range.any(product => product.id == id) }

fn Shop.recategorized_since(self, old_range: [Stocked]) -> List<Stocked> {
  @range.filter(now => old_range.any(was => was.id == now.id and was.category != now.category))
}

fn Shop.products_behind(self, button: Button, seen: Tour) -> List<Stocked> {
  @range.filter(product => match button {
    :category(id) => seen.get(:product(product.id))?.section == id
    else => button == :product(product.id)
  })
}

fn Shop.pace_behind(self, button: Button, seen: Tour) -> Int {
  @products_behind(button, seen).sum(product => product.pace)
}

fn Shop.expect_whole_range(self, seen: Tour) {
  expect seen.count((button, _) => button is :product(_)) == @range.size
  for product in @range {
    expect seen.get(:product(product.id)) is some(found)
      and (found.section is none
        or found.section == product.category
        or @menu.pinned.has(product.id))
  }
}

fn Shop.expect_none_led_astray(self, before: Tour, after: Tour) {
  for product in @range {
    was = before.get(:product(product.id)) else continue
    now = after[:product(product.id)]
    expect now.section is none or now.section == product.category or now.page_id == was.page_id
  }
}

// These moves aren't overflows: a pin takes the slot that it's given, and an heir goes to its pin.
fn is_moved_by_a_pin(old_menu: Menu, change: Change, button: Button, was: Sighting) -> Bool {
  match change {
    :pin(id, some(spot)) => button == :product(id)
      or spot == Spot { page_id: was.page_id, slot: was.slot }
    :promote(id, slot) => button == :product(id) or (was.taps, was.slot) == (1, slot)
    :merge(merged, survivor) => button == :product(survivor) and old_menu.pinned.has(merged)
    else => false
  }
}

// Whatever was pushed off a page sells no more than anything unpinned that's on it now.
fn Shop.expect_slowest_moved(self, old_menu: Menu, change: Change, before: Tour, after: Tour) {
  for button, was in before {
    now = after.get(button) else continue
    if now.section != was.section or now.depth <= was.depth { continue }
    if is_moved_by_a_pin(old_menu, change, button, was) { continue }
    for rival, there in after {
      if there.page_id != was.page_id { continue }
      expect @products_behind(rival, after).any(product => @menu.pinned.has(product.id))
        or @pace_behind(rival, after) >= @pace_behind(button, after)
    }
  }
}

fn expect_stability(menu: Menu, change: Change, before: Tour, after: Tour) {
  for button, was in before {
    now = after.get(button) else continue
    if now.page_id == was.page_id and change is :restock | :recategorize(_) | :unpin(_) {
      expect now.slot == was.slot
    }

    :product(id) = button else continue
    if change is :pin(named, some(_)) | :unpin(named) and named == id { continue }
    if menu.pinned.has(id) {
      expect now.page_id == was.page_id and now.slot == was.slot and now.taps <= was.taps
    }
  }
}

// An attendant who knew the old menu, and reads the moves, knows the new one.
fn expect_moves_told(old_menu: Menu, new_menu: Menu, before: Tour, after: Tour) {
  var known = directions(before)
  for move in places.moves_between(places.locate(old_menu), places.locate(new_menu)) {
    _ = known.swap_remove(move.button)
    if move.now is some(place) { known[move.button] = (place.page_id, place.slot, place.taps) }
  }

  expect known == directions(after)
}

fn directions(seen: Tour) -> Map<Button, (PageId, Int, Int)> {
  Map.of_pairs(seen.map((button, at) => (button, (at.page_id, at.slot, at.taps))))
}

fn Shop.expect_promoted(self, old_menu: Menu, id: ProductId, slot: Int) {
  now = tour(@menu)[:product(id)]
  expect @menu.pinned.has(id) and (now.taps, now.slot) == (1, slot)
  expect @menu == changes.apply(old_menu, causes.as_pin(old_menu, id, slot), @range)
  if old_menu.pinned.has(id) { expect @menu == old_menu }
}

fn Shop.try_a_preview(edit self) {
  most = 1 + @rng.below(12)
  preview = previews.propose(@menu, @range, most)
  expect preview.proposals.map(each => (each.swap(), each.taps_saved()))
    == trades.best_swaps(@menu, @range, most)
  expect preview.taps_now == trades.total_taps(@menu, @range)

  after = changes.apply(@menu, :refresh(preview.proposals.map(each => each.swap())), @range)
  expect preview.taps_after == trades.total_taps(after, @range)
}

fn Shop.try_a_refresh(edit self) {
  chosen = trades.any_swaps(@menu, @range, edit @rng)
  due_refusal = trades.refusal_of(@menu, chosen, @range)
  expect changes.can_apply(@menu, :refresh(chosen), @range)
  after = changes.apply(@menu, :refresh(chosen), @range) catch refusal {
    expect due_refusal == refusal
    return
  }

  expect due_refusal is none
  trades.expect_just_these_swaps(@menu, chosen, @range, after)
  expect_stability(@menu, :refresh(chosen), tour(@menu), tour(after))
  expect_moves_told(@menu, after, tour(@menu), tour(after))

  // The next change has no reason to undo it.
  expect changes.apply(after, :restock, @range) == after
  @menu = after
}

type FewSlots = SlotCount where it <= 6
type FewCategories = Int where 1 <= it <= 12

test "every rule holds through the seasons" (
  seed: u64,
  slot_count: FewSlots,
  category_count: FewCategories,
) {
  set_time_limit(120s)
  var shop = Shop { menu: Menu { slot_count }, range: [], rng: random.new(seed), category_count }
  for _ in 0..110 {
    if shop.rng.below(3) == 0 {
      shop.try_a_preview()
      shop.try_a_refresh()
    }

    old_range = copy shop.range
    change = shop.next_change()
    old_menu = copy shop.menu
    due_refusal = causes.refusal_of(old_menu, change, shop.range)
    shop.menu = changes.apply(old_menu, change, shop.range) catch refusal {
      expect due_refusal == refusal
      continue
    }

    expect due_refusal is none

    // No request changes several products' categories, so then no slot is promised to a category,
    // and it gets the first in the range.
    var stand_ins = causes.stand_ins_of(old_menu, old_range, shop.range)
    if shop.recategorized_since(old_range).size > 1 { stand_ins.clear() }
    causes.expect_only_needed_moves(old_menu, change, shop.range, stand_ins, shop.menu)
    (before, after) = (tour(old_menu), tour(shop.menu))
    shop.expect_whole_range(after)
    shop.expect_none_led_astray(before, after)
    expect_stability(old_menu, change, before, after)
    expect_moves_told(old_menu, shop.menu, before, after)
    shop.expect_slowest_moved(old_menu, change, before, after)
    if change is :promote(id, slot) { shop.expect_promoted(old_menu, id, slot) }

    other_paces = shop.range.map(product => Stocked { ..product, pace: 8 - product.pace })
    expect changes.apply(shop.menu, :restock, other_paces) == shop.menu
  }
}
