// What attendants read: the taps to each product, and the buttons that have moved.
import json { AsText, Json }
import sql { Row }
import unicode
import server/db { Page, Tx }
import server/http
import server/verbs { Verbs }
import ./access { LockedStore, VisibleStore }
import ./inputs { Paging }
import ./labels { Labels }
import ./layout/menus { Menu }
import ./layout/pages { CategoryId, PageId, ProductId }
import ./layout/places { MoveKind, Place }
import ./sales
import ./saved_menus

pub fn add_routes(edit router: http.Router<Text>) {
  router.query("GET /stores/:store_id/taps", list_taps)
  router.query("GET /stores/:store_id/moves", list_moves)
}

// Where to find a button, such as "Fruit, page 2, slot 5, in three taps".
pub data Directions { title: Text, page_number: Int, page_id: PageId, slot: Int, taps: Int }
Directions is Json { is_saved = true }

pub fn directions_to(place: Place, names: Labels) -> Directions {
  Directions {
    title: names.title(place.category),
    page_number: place.page_number,
    page_id: place.page_id,
    slot: place.slot,
    taps: place.taps,
  }
}

data TapList is Json { revision: Int, products: List<TapLine> }

data TapLine {
  product_id: ProductId,
  name: Text,
  code: Text,
  sales: Int,
  pace: Int,
  is_pinned: Bool,
  at: Directions,
}

fn list_taps(store: VisibleStore, edit tx: Tx) -> TapList {
  menu = saved_menus.load(edit tx, store)
  (found, names) = (places.locate(menu), labels.load(edit tx, menu.pages))
  totals = sales.load_totals(edit tx, store)
  var products = saved_menus.load_range(edit tx, store).map(stocked => {
    product = names.product(stocked.id)
    place = found.get(:product(stocked.id)) else panic("a saved menu is sound")
    TapLine {
      product_id: stocked.id,
      name: product.name,
      code: product.code,
      sales: totals.get(stocked.id) else 0,
      pace: stocked.pace,
      is_pinned: menu.pinned.has(stocked.id),
      at: directions_to(place, names),
    }
  })

  products.sort_by(line => unicode.lower(line.name))
  TapList { revision: saved_menus.revision_of(edit tx, store).revision, products }
}

// It has the names as they were then, since it outlasts its product or category.
data LoggedMove is Json, Row {
  revision: Int,
  position: Int,
  moved_at: Moment,
  kind: MoveKind,
  label: Text,
  product_id: ProductId?,
  category_id: CategoryId?,
  was_at: AsText<Directions>?,
  now_at: AsText<Directions>?,
}

pub fn log_moves(edit tx: Tx, store: LockedStore, revision: Int, before: Menu, after: Menu) {
  names = labels.load(edit tx, before.pages + after.pages)
  moved_at = Clock.now()
  var logged = List<LoggedMove>()
  for position, move in places.moves_between(places.locate(before), places.locate(after)) {
    logged.push(LoggedMove {
      revision,
      position,
      moved_at,
      kind: move.kind,
      label: names.label(move.button),
      product_id: if move.button is :product(id) { id } else { none },
      category_id: if move.button is :category(id) { id } else { none },
      was_at: move.was.map(place => AsText(directions_to(place, names))),
      now_at: move.now.map(place => AsText(directions_to(place, names))),
    })
  }

  _ = tx.insert_all(store.moves(), logged)
}

// `since` is the last revision that the attendant has seen.
data MoveFilter is http.Query { since: Int = 0 }

fn list_moves(
  store: VisibleStore,
  edit tx: Tx,
  filter: MoveFilter,
  paging: Paging,
) -> Page<LoggedMove> {
  unseen = store.moves().where("revision > {filter.since}")
  tx.page<LoggedMove>(unseen, "revision desc, position desc", paging.page())
}
