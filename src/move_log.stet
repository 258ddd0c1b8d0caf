// Keeps a record of every button that a change has moved, for attendants to read.
import json { AsText, Json }
import sql { Row }
import server/db { Tx }
import ./access { LockedStore }
import ./directions { Directions, directions_to }
import ./labels
import ./layout/menus { Menu }
import ./layout/pages { CategoryId, ProductId }
import ./layout/places { MoveKind }

// It has the names as they were then, since it outlasts its product or category.
pub data LoggedMove is Json, Row {
  revision: Int,
  position: Int,
  moved_at: Moment,
  kind: MoveKind,
  label: Text,
  product_id: ProductId?,
  category_id: CategoryId?,
  was_at: AsText<Directions>?,
  now_at: AsText<Directions>?,
}

pub fn log_moves(edit tx: Tx, store: LockedStore, revision: Int, before: Menu, after: Menu) {
  names = labels.load(edit tx, before.pages + after.pages)
  moved_at = Clock.now()
  var logged = List<LoggedMove>()
  for position, move in places.moves_between(places.locate(before), places.locate(after)) {
    logged.push(LoggedMove {
      revision,
      position,
      moved_at,
      kind: move.kind,
      label: names.label(move.button),
      product_id: if move.button is :product(id) { id } else { none },
      category_id: if move.button is :category(id) { id } else { none },
      was_at: move.was.map(place => AsText(directions_to(place, names))),
      now_at: move.now.map(place => AsText(directions_to(place, names))),
    })
  }

  _ = tx.insert_all(store.moves(), logged)
}
