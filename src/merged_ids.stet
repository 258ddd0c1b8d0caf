// What a product's id means once it has been merged away. A sale under it counts for its survivor,
// and a store that sells the survivor can't drop or unpin it. To other routes it's an unknown id.
import error
import server/db { Tx }
import ./access { CatalogEditor, LockedStore, MergedProduct }
import ./layout/pages { ProductId }

// The merged id now stands for the survivor, and so does each that stood for the merged product.
pub fn record(editor: CatalogEditor, edit tx: Tx, merged: ProductId, survivor: ProductId) {
  aliases = editor.merged_products()
  tx.execute("update {aliases} set survivor_id = {survivor} where survivor_id = {merged}")
  tx.insert(aliases, MergedProduct { former_id: merged, survivor_id: survivor })
}

// Maps each id to itself, or to its survivor's if it was merged. It leaves out any others.
pub fn current_ids(edit tx: Tx, ids: [ProductId]) -> Map<ProductId, ProductId> {
  merged =
    tx.all<MergedProduct>("select * from {access.merged_products()} where former_id = any({ids})")
  var current = Map.of(merged, each => (each.former_id, each.survivor_id))
  for id in tx.all<ProductId>("select id from {access.products()} where id = any({ids})") {
    current[id] = id
  }

  current
}

// Fails if the store sells one of these under its survivor's id. Dropping or unpinning it by the
// old one would do nothing, and its manager wouldn't know.
pub fn refuse_if_on_sale(edit tx: Tx, store: LockedStore, ids: [ProductId]) {
  merged = tx.one<MergedProduct>("""
    select * from {access.merged_products()}
    where former_id = any({ids}) and survivor_id in (select listing.product_id from {store.listings()})
    order by former_id limit 1
    """)
    else return
  fail error.conflict(
    "Product {merged.former_id} was merged into product {merged.survivor_id}.",
    code: "merged_product",
  )
}
