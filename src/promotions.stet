// Head office pins a product on the first home page of every store that sells it.
import error
import json { Json }
import server/db { Tx }
import server/http
import server/row_ids
import ./access { CatalogEditor, LockedStore }
import ./layout/pages { ProductId, Slot }
import ./layout/requests { Refusal }
import ./products
import ./saved_menus
import ./turns

pub fn add_routes(edit router: http.Router<Text>) {
  turns.change(edit router, turns.across_stores, "POST /products/:id/promote", promote)
}

data Promotion is Json { slot: Slot }

data Outcome is Json { pinned: List<Int> = [], skipped: List<Skipped> = [] }
data Skipped is Json { store_id: Int, code: Text }
Skipped is row_ids.Searchable { skip code }

spec fn Outcome.times_listed(self, store_id: Int) -> Int {
  @pinned.count(each => each == store_id) + @skipped.count(each => each.store_id == store_id)
}

fn promote(editor: CatalogEditor, edit tx: Tx, id: ProductId, body: Promotion) -> Outcome {
  // Each store that sells the product is in just one list, and no other store is in either.
  claim if succeeds {
    last CatalogEditor.stores_selling(_, _, id) returned selling and every store_id: Int {
      result.times_listed(store_id) == selling.count(store => store.visible.id == store_id)
    }
  }

  // A store is only called pinned once this very promotion has been made there.
  claim if succeeds {
    every store_id in result.pinned {
      any saved_menus.update_unless_refused(_, store, change) returned _ {
        store.visible.id == store_id and change == :promote(id, body.slot)
      }
    }
  }

  _ = error.found(products.find(edit tx, id))
  var outcome = Outcome {}
  stores = editor.stores_selling(edit tx, id)
  for at, store in stores {
    invariant every store_id: Int {
      outcome.times_listed(store_id) == stores[..at].count(each => each.visible.id == store_id)
    }

    match promote_in(edit tx, store, id, body.slot) {
      none => outcome.pinned.push(store.visible.id)
      some(code) => outcome.skipped.push(Skipped { store_id: store.visible.id, code })
    }
  }

  outcome
}

// Returns a code if the store is skipped. Any other failure undoes the whole promotion.
fn promote_in(edit tx: Tx, store: LockedStore, id: ProductId, slot: Slot) -> Text? {
  _ = saved_menus.update_unless_refused(edit tx, store, :promote(id, slot)) catch failure {
    match failure {
      Refusal(refusal) => return "{refusal}"
      error.Error(other) => {
        if not saved_menus.is_damage(other) { fail other }
        tx.log_after_commit(other.reason)
        return "damaged_menu"
      }
    }
  }

  none
}
