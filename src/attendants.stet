// What attendants read: the taps to each product, and the buttons that have moved.
import json { Json }
import unicode
import server/db { Page, Tx }
import server/http
import server/verbs { Verbs }
import ./access { VisibleStore }
import ./directions { Directions, directions_to }
import ./inputs { Paging }
import ./labels
import ./layout/pages { ProductId }
import ./layout/places
import ./move_log { LoggedMove }
import ./sales
import ./saved_menus

pub fn add_routes(edit router: http.Router<Text>) {
  router.query("GET /stores/:store_id/taps", list_taps)
  router.query("GET /stores/:store_id/moves", list_moves)
}

data TapList is Json { revision: Int, products: List<TapLine> }

data TapLine {
  product_id: ProductId,
  name: Text,
  code: Text,
  sales: Int,
  pace: Int,
  is_pinned: Bool,
  at: Directions,
}

fn list_taps(store: VisibleStore, edit tx: Tx) -> TapList {
  menu = saved_menus.load(edit tx, store)
  (found, names) = (places.locate(menu), labels.load(edit tx, menu.pages))
  totals = sales.load_totals(edit tx, store)
  var products = saved_menus.load_range(edit tx, store).map(stocked => {
    product = names.product(stocked.id)
    place = found.get(:product(stocked.id)) else panic("a saved menu is sound")
    TapLine {
      product_id: stocked.id,
      name: product.name,
      code: product.code,
      sales: totals.get(stocked.id) else 0,
      pace: stocked.pace,
      is_pinned: menu.pinned.has(stocked.id),
      at: directions_to(place, names),
    }
  })

  products.sort_by(line => unicode.lower(line.name))
  TapList { revision: saved_menus.revision_of(edit tx, store).revision, products }
}

// `since` is the last revision that the attendant has seen.
data MoveFilter is http.Query { since: Int = 0 }

fn list_moves(
  store: VisibleStore,
  edit tx: Tx,
  filter: MoveFilter,
  paging: Paging,
) -> Page<LoggedMove> {
  unseen = store.moves().where("revision > {filter.since}")
  tx.page<LoggedMove>(unseen, "revision desc, position desc", paging.page())
}
