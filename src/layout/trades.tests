// What the rules say about swaps, in a slow and plain way, for tests. It calls nothing of the code
// that makes or proposes them.
import random
import ./menus { Menu, Stocked }
import ./pages { Button, Spot }
import ./requests { Refusal, Swap }
import ./tours { Sighting, tour }

pub data Seat { button: Button, at: Sighting, pace: Int }

pub fn Seat.spot(self) -> Spot { Spot { page_id: @at.page_id, slot: @at.slot } }

// The buttons that aren't "More", pins or the categories that lead to pins.
pub fn seats_of(menu: Menu, range: [Stocked]) -> List<Seat> {
  seen = tour(menu)
  seen.filter_map((button, at) => {
    behind = range.filter(product => match button {
      :category(id) => seen[:product(product.id)].section == id
      else => button == :product(product.id)
    })

    if behind.any(product => menu.pinned.has(product.id)) { return none }
    some(Seat { button, at, pace: behind.sum(product => product.pace) })
  })
}

pub fn can_trade(forward: Seat, back: Seat) -> Bool {
  forward.at.section == back.at.section and forward.at.depth > back.at.depth
}

pub fn saving(forward: Seat, back: Seat) -> Int {
  (forward.pace - back.pace) * (forward.at.depth - back.at.depth)
}

pub fn total_taps(menu: Menu, range: [Stocked]) -> Int {
  seen = tour(menu)
  range.sum(product => product.pace * seen[:product(product.id)].taps)
}

// Returns what each swap saves, or none if any is bad.
fn savings(menu: Menu, chosen: [Swap], range: [Stocked]) -> List<Int>? {
  var unused = seats_of(menu, range), saved = List<Int>()
  for swap in chosen {
    forward = unused.remove(try unused.find_where(seat => seat.spot() == swap.forward))
    back = unused.remove(try unused.find_where(seat => seat.spot() == swap.back))
    if not can_trade(forward, back) { return none }
    saved.push(saving(forward, back))
  }

  saved
}

pub fn refusal_of(menu: Menu, chosen: [Swap], range: [Stocked]) -> Refusal? {
  saved = savings(menu, chosen, range) else return :bad_swap
  if saved.any(taps => taps <= 0) { :no_saving } else { none }
}

pub fn expect_just_these_swaps(before: Menu, chosen: [Swap], range: [Stocked], after: Menu) {
  var due = copy before
  for swap in chosen {
    [forward, back] = [swap.forward, swap.back].map(
      spot => before.pages.find_where(page => page.id == spot.page_id) else panic("it was allowed")
    ) else panic("there are two")
    due.pages[forward].slots[swap.forward.slot] = before.pages[back].slots[swap.back.slot]
    due.pages[back].slots[swap.back.slot] = before.pages[forward].slots[swap.forward.slot]
  }

  expect after == due
  expect savings(before, chosen, range) is some(saved)
    and total_taps(after, range) == total_taps(before, range) - saved.sum()
}

// Sorts every pair of buttons, and takes each in turn whose buttons are still unused.
pub fn best_swaps(menu: Menu, range: [Stocked], most: Int) -> List<(Swap, Int)> {
  seats = seats_of(menu, range)
  pairs = seats.flat_map(
    forward => seats.filter(back => can_trade(forward, back)).map(back => (forward, back))
  )

  var best = List<(Swap, Int)>(), used = Set<Button>()
  for (forward, back) in pairs.sorted_by(
    ((f, b)) => (-saving(f, b), f.at.page_id, f.at.slot, b.at.page_id, b.at.slot)
  ) {
    if used.has(forward.button) or used.has(back.button) { continue }
    if saving(forward, back) <= 0 or best.size == most { break }
    used.extend([forward.button, back.button])
    best.push((Swap { forward: forward.spot(), back: back.spot() }, saving(forward, back)))
  }

  best
}

// Most of them are allowed, but the others name any slot at all.
pub fn any_swaps(menu: Menu, range: [Stocked], edit rng: random.Rng) -> List<Swap> {
  seats = seats_of(menu, range)
  var chosen = List<Swap>()
  for _ in 0..rng.below(6) {
    forward = rng.choice(seats) else break
    least = if rng.below(6) == 0 { -1 } else { 1 }
    back = rng.choice(
      seats.filter(seat => can_trade(forward, seat) and saving(forward, seat) >= least)
    ) else continue
    var swap = Swap { forward: forward.spot(), back: back.spot() }
    if rng.below(6) == 0 and rng.choice(menu.pages) is some(page) {
      stray = Spot { page_id: page.id, slot: rng.below(menu.slot_count + 2) - 1 }
      if rng.below(2) == 0 { swap.forward = stray } else { swap.back = stray }
    }

    chosen.push(swap)
  }

  chosen
}
