// Each store chooses which of head office's products it sells.
import error
import json { Json }
import sql { Row }
import server/db { Page, Tx }
import server/http
import server/row
import server/verbs { Verbs }
import ./access { LockedStore, Manager, Product, VisibleStore }
import ./inputs { Paging }
import ./layout/pages { ProductId }
import ./merged_ids
import ./saved_menus { Revision }
import ./turns

// A menu is read and laid out whole, so a range has a quota.
const max_products = 2_000

pub fn add_routes(edit router: http.Router<Text>) {
  router.query("GET /stores/:store_id/range", list_range)
  turns.change(edit router, turns.may_wait, "PATCH /stores/:store_id/range", change_range)
}

fn list_range(store: VisibleStore, edit tx: Tx, paging: Paging) -> Page<Product> {
  sold = access.products().where("id in (select listing.product_id from {store.listings()})")
  tx.page<Product>(sold, "id", paging.page())
}

data RangeChange is Json { add: List<ProductId> = [], remove: List<ProductId> = [] }

fn change_range(manager: Manager, edit tx: Tx, change: RangeChange) -> Revision {
  added = Set.of(change.add)
  error.check(
    not added.has_any(Set.of(change.remove)),
    "A product can't be both added and removed.",
  )

  store = manager.store
  merged_ids.refuse_if_on_sale(edit tx, store, change.remove)
  remove_products(edit tx, store, change.remove)
  add_products(edit tx, store, added.keys())
  saved_menus.update(edit tx, store, :restock).revision
}

// Skips any that the store doesn't sell.
pub fn remove_products(edit tx: Tx, store: LockedStore, ids: [ProductId]) {
  tx.execute("delete from {store.listings()} where product_id = any({ids})")
}

data Listing is Row { product_id: ProductId }

// Skips any that the store already sells.
pub fn add_products(edit tx: Tx, store: LockedStore, ids: [ProductId]) {
  known = Set.of(tx.all<ProductId>("select id from {access.products()} where id = any({ids})"))
  if ids.first_where(id => not known.has(id)) is some(unknown) {
    fail inputs.unknown_product(unknown)
  }

  listings = ids.map(product_id => Listing { product_id })
  _ = tx.insert_all(store.listings(), listings, on_conflict: "(product_id) do nothing")
  if row.required(tx.one<Int>("select count(*) from {store.listings()}")) > max_products {
    fail error.conflict(
      "Store {store.visible.id} can't sell over {max_products} products.",
      code: "range_full",
    )
  }
}
