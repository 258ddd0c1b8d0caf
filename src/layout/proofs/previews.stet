// Why a preview that's sent back is accepted, and saves what it says.
part of previews

spec fn is_worth_making(proposal: Proposal, unused: [Contender]) -> Bool {
  unused.has(proposal.forward)
    and unused.has(proposal.back)
    and proposal.forward.place.category == proposal.back.place.category
    and proposal.forward.pace > proposal.back.pace
    and proposal.exact_saving() > 0
}

spec fn uses_button(proposal: Proposal, button: Button) -> Bool {
  button == proposal.forward.button or button == proposal.back.button
}

spec fn is_unused(contender: Contender, proposals: [Proposal]) -> Bool {
  proposals.all(proposal => not uses_button(proposal, contender.button))
}

spec fn use_each_button_once(proposals: [Proposal]) -> Bool {
  every later in 0..proposals.size {
    every earlier in 0..later {
      not uses_button(proposals[earlier], proposals[later].forward.button)
        and not uses_button(proposals[earlier], proposals[later].back.button)
    }
  }
}

spec fn agree_on_sections(contenders: [Contender]) -> Bool {
  every one in contenders {
    every other in contenders {
      if one.place.page_id == other.place.page_id { one.place.category == other.place.category }
    }
  }
}

proof fn contenders_agree(contenders: [Contender], menu: Menu, range: [Stocked]) {
  require pages.is_tidy(menu.pages), contenders.all(each => is_contender(each, menu, range))
  claim agree_on_sections(contenders)
}

proof fn place_has_its_button(button: Button, place: Place, menu: Menu) {
  require pages.is_tidy(menu.pages), button is not :more, places.is_place_of(button, place, menu)
  claim promises.button_at(Spot { page_id: place.page_id, slot: place.slot }, menu) == button
  claim promises.section_of(button, menu) == place.category
  claim promises.page_number_of(button, menu) == place.page_number
}

proof fn proposal_is_true(proposal: Proposal, menu: Menu, range: [Stocked]) {
  require pages.is_tidy(menu.pages)
  require is_contender(proposal.forward, menu, range), is_contender(proposal.back, menu, range)
  require proposal.forward.place.category == proposal.back.place.category
  require proposal.forward.pace > proposal.back.pace, proposal.exact_saving() > 0
  claim is_true_proposal(proposal, menu, range)

  place_has_its_button(proposal.forward.button, proposal.forward.place, menu)
  place_has_its_button(proposal.back.button, proposal.back.place, menu)
}

proof fn proposals_are_accepted(proposals: [Proposal], menu: Menu, range: [Stocked]) {
  require use_each_button_once(proposals),
    every each in proposals { is_true_proposal(each, menu, range) }
  claim promises.are_allowed(swaps_of(proposals), menu)
    and promises.all_save(swaps_of(proposals), menu, range)
  claim total_saving(swaps_of(proposals), menu, range) == proposals.sum(each => each.exact_saving())

  sum_same(
    proposals,
    each => promises.saving(each.swap(), menu, range),
    each => each.exact_saving(),
  )
}

proof fn taps_add_up(found: Map<Button, Place>, menu: Menu, range: [Stocked]) {
  require every product in range {
    found.get(:product(product.id)) is some(place)
      and places.is_place_of(:product(product.id), place, menu)
  }

  claim total_taps(menu, range)
    == range.sum(product => product.pace * found[:product(product.id)].taps)
}
