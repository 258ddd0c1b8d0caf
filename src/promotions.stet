// Head office pins a product on the first home page of every store that sells it.
import error
import json { Json }
import server/db { Tx }
import server/http
import server/row_ids
import server/verbs { Verbs }
import ./access { CatalogEditor, LockedStore }
import ./layout/changes { Refusal }
import ./layout/pages { ProductId }
import ./products
import ./saved_menus
import ./turns

pub fn add_routes(edit router: http.Router<Text>) {
  router.with(turns.across_stores, group => group.change("POST /products/:id/promote", promote))
}

type Slot = Int where 0 <= it <= 199
data Promotion is Json { slot: Slot }

data Outcome is Json { pinned: List<Int> = [], skipped: List<Skipped> = [] }
data Skipped is Json { store_id: Int, code: Text }
Skipped is row_ids.Searchable { skip code }

fn promote(editor: CatalogEditor, edit tx: Tx, id: ProductId, body: Promotion) -> Outcome {
  _ = error.found(products.find(edit tx, id))
  var outcome = Outcome {}
  for store in editor.stores_selling(edit tx, id) {
    match promote_in(edit tx, store, id, body.slot) {
      none => outcome.pinned.push(store.visible.id)
      some(code) => outcome.skipped.push(Skipped { store_id: store.visible.id, code })
    }
  }

  outcome
}

// Returns a code if the store is skipped. Any other failure undoes the whole promotion.
fn promote_in(edit tx: Tx, store: LockedStore, id: ProductId, slot: Slot) -> Text? {
  _ = saved_menus.update_unless_refused(edit tx, store, :promote(id, slot)) catch failure {
    match failure {
      Refusal(refusal) => return "{refusal}"
      error.Error(other) => {
        if not saved_menus.is_damage(other) { fail other }
        tx.log_after_commit(other.reason)
        return "damaged_menu"
      }
    }
  }

  none
}
