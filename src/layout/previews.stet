// Proposes the swaps that would save shoppers the most taps.
import ./changes { Spot }
import ./menus { Menu, Stocked }
import ./pages { Button, CategoryId, PageId }
import ./places { Place }
import ./swaps { Swap }

pub data Preview { taps_now: Int, taps_after: Int, proposals: List<Proposal> }
pub data Proposal { forward: Contender, back: Contender }

// A button that a swap may name.
pub data Contender { button: Button, pace: Int, place: Place }

pub fn Proposal.taps_saved(self) -> Int {
  (@forward.pace - @back.pace) * (@forward.place.page_number - @back.place.page_number)
}

pub fn Proposal.swap(self) -> Swap { Swap { forward: @forward.spot(), back: @back.spot() } }

fn Contender.spot(self) -> Spot { Spot { page_id: @place.page_id, slot: @place.slot } }

// Each proposal is the best among the buttons that those before it leave.
pub fn propose(menu: Menu, range: [Stocked], most: Size) -> Preview {
  found = places.locate(menu)
  var unused = swaps.movable_buttons(menu, range)
    .values()
    .map(each => Contender { button: each.button, pace: each.pace, place: found[each.button] })

  var proposals = List<Proposal>()
  while proposals.size < most {
    best = best_among(unused) else break
    unused.retain(each => each.button != best.forward.button and each.button != best.back.button)
    proposals.push(best)
  }

  taps_now = range.sum(product => product.pace * found[:product(product.id)].taps)
  taps_after = taps_now - proposals.sum(proposal => proposal.taps_saved())
  Preview { taps_now, taps_after, proposals }
}

// There are too many pairs of buttons to try them all. But only a page's fastest seller is worth
// bringing forward, and only in place of a button that's slower than all those in front of it.
// The contenders are in the menu's order, so among equals on a page, the lowest slot is chosen.
fn best_among(unused: [Contender]) -> Proposal? {
  var best: Proposal? = none, most_saved = 0
  var backs_by_section = Map<CategoryId?, List<Contender>>()
  for page in unused.chunks_by(each => each.place.page_id) {
    forward = page.min_by(each => -each.pace) else panic("a chunk isn't empty")
    edit backs = backs_by_section.get_or_insert(forward.place.category, [])
    for back in reverse backs {
      if back.pace >= forward.pace { break }
      proposal = Proposal { forward, back }
      saved = proposal.taps_saved()
      if saved > most_saved
          or (saved == most_saved and best is some(other) and proposal.wins_tie(other)) {
        (best, most_saved) = (proposal, saved)
      }
    }

    slowest = page.min_by(each => each.pace) else panic("a chunk isn't empty")
    if backs.last_items(1).all(last => slowest.pace < last.pace) { backs.push(slowest) }
  }

  best
}

fn Proposal.wins_tie(self, other: Proposal) -> Bool { @tie_key() < other.tie_key() }

fn Proposal.tie_key(self) -> (PageId, Int, PageId, Int) {
  (@forward.place.page_id, @forward.place.slot, @back.place.page_id, @back.place.slot)
}
