// Proposes the swaps that would save shoppers the most taps.
import ./changes
import ./damage
import ./menus { Menu, Stocked }
import ./pages { Button, CategoryId, PageId, Spot }
import ./places { Place }
import ./promises { total_saving, total_taps }
import ./requests { Swap }
import ./swaps

part proofs/previews

pub data Preview { taps_now: Int, taps_after: Int, proposals: List<Proposal> }
pub data Proposal { forward: Contender, back: Contender }

// A button that a swap may name.
pub data Contender { button: Button, pace: Int, place: Place }

pub fn Proposal.taps_saved(self) -> Int {
  claim result == @exact_saving()

  (@forward.pace - @back.pace) * (@forward.place.page_number - @back.place.page_number)
}

pub fn Proposal.swap(self) -> Swap { Swap { forward: @forward.spot(), back: @back.spot() } }

fn Contender.spot(self) -> Spot { Spot { page_id: @place.page_id, slot: @place.slot } }

// False only if the database has been damaged from outside, or its caller has a bug.
pub fn can_propose(menu: Menu, range: [Stocked]) -> Bool {
  claim never panics
  claim result == promises.is_ready_for_swaps(menu, range)

  sold = Set.of(range.map(product => product.id))
  damage.is_intact(menu) and sold.size == range.size and damage.is_laid_out(menu, range)
}

// Each proposal is the best among the buttons that those before it leave.
pub fn propose(menu: Menu, range: [Stocked], most: Size) -> Preview {
  proved require promises.is_ready_for_swaps(menu, range)

  claim promises.are_allowed(swaps_of(result.proposals), menu)
  claim promises.all_save(swaps_of(result.proposals), menu, range)
  claim result.taps_now == total_taps(menu, range)
  claim result.taps_after
    == total_taps(menu, range) - total_saving(swaps_of(result.proposals), menu, range)

  claim result.proposals.size <= most
  claim every proposal in result.proposals { is_true_proposal(proposal, menu, range) }

  found = places.locate(menu)
  var unused = swaps.movable_buttons(menu, range)
    .values()
    .map(each => Contender { button: each.button, pace: each.pace, place: found[each.button] })

  prove every each in unused { is_contender(each, menu, range) } by {
    place_has_its_button(each.button, each.place, menu)
  }

  var proposals = List<Proposal>()
  while proposals.size < most {
    invariant proposals.size <= most
    invariant every each in unused {
      is_contender(each, menu, range) and is_unused(each, proposals)
    }

    invariant every each in proposals { is_true_proposal(each, menu, range) }
    invariant use_each_button_once(proposals)

    proof contenders_agree(unused, menu, range)
    best = best_among(unused) else break
    proof proposal_is_true(best, menu, range)
    unused.retain(each => each.button != best.forward.button and each.button != best.back.button)
    proposals.push(best)
  }

  proof proposals_are_accepted(proposals, menu, range)
  proof taps_add_up(found, menu, range)
  taps_now = range.sum(product => product.pace * found[:product(product.id)].taps)
  taps_after = taps_now - proposals.sum(proposal => proposal.taps_saved())
  Preview { taps_now, taps_after, proposals }
}

// Rule 15 of NOTES.md. Nothing calls this, which is only here for its claim.
pub fn is_kept_when_sent_back(menu: Menu, range: [Stocked], most: Size) -> ProofOnly<Bool> {
  proved require promises.is_ready_for_swaps(menu, range)
  claim succeeds and result

  preview = propose(menu, range, most)
  after = changes.apply(menu, :refresh(preview.proposals.map(each => each.swap())), range)
  proof_only(total_taps(after, range) == preview.taps_after)
}

// There are too many pairs of buttons to try them all. But only a page's fastest seller is worth
// bringing forward, and only in place of a button that's slower than all those in front of it.
// The contenders are in the menu's order, so among equals on a page, the lowest slot is chosen.
fn best_among(unused: [Contender]) -> Proposal? {
  proved require agree_on_sections(unused)
  claim if result is some(proposal) { is_worth_making(proposal, unused) }

  var best: Proposal? = none, most_saved = 0
  var backs_by_section = Map<CategoryId?, List<Contender>>()
  for page in unused.chunks_by(each => each.place.page_id) {
    invariant every section, backs in backs_by_section {
      backs.all(back => unused.has(back) and back.place.category == section)
    }

    forward = page.min_by(each => -each.pace) else panic("a chunk isn't empty")
    edit backs = backs_by_section.get_or_insert(forward.place.category, [])
    for back in reverse backs {
      invariant most_saved >= 0
        and if best is some(proposal) {
          most_saved > 0 and is_worth_making(proposal, unused)
        } else {
          true
        }

      if back.pace >= forward.pace { break }
      proposal = Proposal { forward, back }
      saved = proposal.taps_saved()
      if saved > most_saved
          or (saved == most_saved and best is some(other) and proposal.wins_tie(other)) {
        (best, most_saved) = (proposal, saved)
      }
    }

    slowest = page.min_by(each => each.pace) else panic("a chunk isn't empty")
    if backs.last_items(1).all(last => slowest.pace < last.pace) { backs.push(slowest) }
  }

  best
}

fn Proposal.wins_tie(self, other: Proposal) -> Bool { @tie_key() < other.tie_key() }

fn Proposal.tie_key(self) -> (PageId, Int, PageId, Int) {
  (@forward.place.page_id, @forward.place.slot, @back.place.page_id, @back.place.slot)
}

// ## The words that `propose`'s claims use

pub spec fn swaps_of(proposals: [Proposal]) -> [Swap] { proposals.map(each => each.swap()) }

// The swap is allowed and saves something, and all that the manager is told of it is true.
pub spec fn is_true_proposal(proposal: Proposal, menu: Menu, range: [Stocked]) -> Bool {
  is_contender(proposal.forward, menu, range)
    and is_contender(proposal.back, menu, range)
    and promises.is_allowed(proposal.swap(), menu)
    and proposal.exact_saving() == promises.saving(proposal.swap(), menu, range)
    and proposal.exact_saving() > 0
}

pub spec fn is_contender(contender: Contender, menu: Menu, range: [Stocked]) -> Bool {
  promises.button_at(contender.spot(), menu) == contender.button
    and promises.can_move(contender.button, menu)
    and places.is_place_of(contender.button, contender.place, menu)
    and contender.pace == promises.pace_of(contender.button, menu, range)
}

pub spec fn Proposal.exact_saving(self) -> Int {
  (@forward.pace - @back.pace) * (@forward.place.page_number - @back.place.page_number)
}
