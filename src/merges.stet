// Head office merges one product into another, in every store at once.
import error
import json { Json }
import server/db { Tx }
import server/http
import ./access { CatalogEditor, Product }
import ./inputs
import ./layout/pages { ProductId }
import ./merged_ids
import ./products
import ./ranges
import ./sales
import ./saved_menus
import ./turns

pub fn add_routes(edit router: http.Router<Text>) {
  turns.change(edit router, turns.across_stores, "POST /products/:id/merge", merge)
}

data Merge is Json { into: ProductId }

fn merge(editor: CatalogEditor, edit tx: Tx, id: ProductId, body: Merge) -> Product {
  _ = error.found(products.find(edit tx, id))
  error.check(body.into != id, "A product can't be merged into itself.")
  survivor = products.find(edit tx, body.into) else fail inputs.unknown_product(body.into)

  merged_ids.record(editor, edit tx, id, body.into)

  // The sales go before the menus, since they decide which buttons fill the gaps.
  sales.hand_over(editor, edit tx, id, body.into)
  for store in editor.stores_selling(edit tx, id) {
    ranges.remove_products(edit tx, store, [id])
    ranges.add_products(edit tx, store, [body.into])
    _ = saved_menus.update(edit tx, store, :merge(id, body.into))
  }

  tx.must_change("delete from {editor.products()} where id = {id}")
  survivor
}
