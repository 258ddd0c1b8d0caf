// The largest menus that a store may have, in every shape. A request is stopped if it computes for
// too long, and one store's menu can then hold up every change to the catalog.
import tasks
import ./changes
import ./menus { Menu, Stocked }
import ./pages { CategoryId, ProductId }
import ./places
import ./previews
import ./requests { Change }

const range_size = 2_000

// Each category starts with at least two products, so that it gets a page, which a pin then keeps.
fn products_in(category_count: Int) -> List<Stocked> {
  List.filled_by(max(range_size, 2 * category_count), at => Stocked {
    id: ProductId(at),
    category: CategoryId(at % category_count),
    pace: at * 7_919 % 1_000,
  })
}

// Pins every product but those in, or behind, the last slot of a page.
fn pin_nearly_all(edit menu: Menu) {
  spare = Set.of(menu.pages.filter_map(page => page.slots[menu.slot_count - 1]))
  for page in menu.pages {
    if page.category is some(id) and spare.has(:category(id)) { continue }
    for slot in page.slots {
      if slot is some(:product(id)) and not spare.has(:product(id)) { menu.pinned.add(id) }
    }
  }
}

test "no menu takes more time to change than a request is given" {
  set_time_limit(5m)
  products = products_in(each(1, 40, 1_000, range_size))
  var menu = changes.apply(Menu { slot_count: each(3, 24, 200) }, :restock, products)
  if each(false, true) { pin_nearly_all(edit menu) }

  before = changes.apply(menu, :restock, products[..range_size])
  range = products[1..range_size]
  change = Change.merge(products[0].id, range[0].id)
  move_count = tasks.isolated(limits: tasks.Limits { cpu: :total(250ms) }, () => {
    expect changes.can_apply(before, change, range)
    after = changes.apply(before, change, range)
    places.moves_between(places.locate(before), places.locate(after)).size
  })

  expect move_count > 0
}

// Each page has a fast seller, and the slowest so far, which leaves the most pairs worth trying.
test "no menu takes more time to preview and refresh than a request is given" {
  set_time_limit(5m)
  products = products_in(each(1, 40, 1_000))
  menu = changes.apply(Menu { slot_count: each(3, 24, 200) }, :restock, products)
  found = places.locate(menu)
  range = products.map(product => {
    place = found[:product(product.id)]
    Stocked { ..product, pace: if place.slot == 0 { 5_000 } else { 2_000 - place.page_number } }
  })

  preview = tasks.isolated(limits: tasks.Limits { cpu: :total(250ms) }, () => {
    expect previews.can_propose(menu, range)
    previews.propose(menu, range, 50)
  })

  change = Change.refresh(preview.proposals.map(proposal => proposal.swap()))
  move_count = tasks.isolated(limits: tasks.Limits { cpu: :total(250ms) }, () => {
    expect changes.can_apply(menu, change, range)
    places.moves_between(
      places.locate(menu),
      places.locate(changes.apply(menu, change, range)),
    ).size
  })

  expect move_count >= 2 * preview.proposals.size
}
