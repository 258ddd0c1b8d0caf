// A store pins its favorite buttons.
import json { Json }
import server/db { Tx }
import server/http
import ./access { Manager }
import ./layout/pages { ProductId, Spot }
import ./merged_ids
import ./saved_menus { Revision }
import ./turns

pub fn add_routes(edit router: http.Router<Text>) {
  turns.change(edit router, turns.may_wait, "POST /stores/:store_id/pins", pin)
  turns.change(edit router, turns.may_wait, "DELETE /stores/:store_id/pins/:product_id", unpin)
}

// Without `at`, the button is pinned where it is.
data NewPin is Json { product_id: ProductId, at: Spot? }

fn pin(manager: Manager, edit tx: Tx, new: NewPin) -> Revision {
  saved_menus.update(edit tx, manager.store, :pin(new.product_id, new.at)).revision
}

fn unpin(manager: Manager, edit tx: Tx, product_id: ProductId) -> Revision {
  merged_ids.refuse_if_on_sale(edit tx, manager.store, [product_id])
  saved_menus.update(edit tx, manager.store, :unpin(product_id)).revision
}
