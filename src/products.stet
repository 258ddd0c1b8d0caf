// Head office's loose products. A change to one reaches every store's menu in the same transaction.
import error
import format { Flat }
import json { Json }
import sql { Row }
import server/db { Page, Tx }
import server/http { Created, SignedIn }
import server/verbs { Verbs }
import ./access { CatalogEditor, Product }
import ./inputs { Name, Paging }
import ./layout/pages { CategoryId, ProductId }
import ./ranges
import ./saved_menus
import ./turns

pub fn add_routes(edit router: http.Router<Text>) {
  router.read("GET /products", list_products)
  router.query("GET /products/:id", show_product)
  turns.change(edit router, turns.across_stores, "POST /products", add_product)
  turns.change(edit router, turns.across_stores, "PATCH /products/:id", edit_product)
  turns.change(edit router, turns.across_stores, "DELETE /products/:id", remove_product)
}

data Filter is http.Query { category_id: Int? = none }

fn list_products(_: SignedIn<Text>, filter: Filter, paging: Paging) -> Page<Product> {
  var rows = access.products()
  if filter.category_id is some(id) { rows = rows.where("category_id = {id}") }
  db.page<Product>(rows, "id", paging.page())
}

fn show_product(_: SignedIn<Text>, edit tx: Tx, id: ProductId) -> Product {
  error.found(find(edit tx, id))
}

// What the checkout rings up, such as a PLU code.
type Code = Text where is_code(it), "must be 1 to 32 letters or digits"

fn is_code(text: Str) -> Bool {
  1 <= text.size <= 32 and text.bytes.all(byte => byte.is_digit() or byte.is_letter())
}

// An address or a file name that the checkouts understand. This service never opens it.
type Picture = Text where 1 <= it.size <= 2_000

data Details is Json, Row { name: Name, code: Code, picture: Picture?, category_id: CategoryId }

// `store_ids` are the stores that start selling it at once.
data NewProduct is Json { details: Flat<Details>, store_ids: List<Int> = [] }

fn add_product(editor: CatalogEditor, edit tx: Tx, new: NewProduct) -> Created<Product> {
  details = new.details.value
  require_category(edit tx, details.category_id)
  added = tx.execute_one<Product>("""
    insert into {editor.products()} (name, code, picture, category_id)
    values ({details.name}, {details.code}, {details.picture}, {details.category_id})
    on conflict (code) do nothing returning *
    """)
    else fail code_taken()

  for id in Set.of(new.store_ids) {
    store = editor.find_store(edit tx, id) else fail inputs.unknown_store(id)
    ranges.add_products(edit tx, store, [ProductId(added.id.value)])
    _ = saved_menus.update(edit tx, store, :restock)
  }

  Created(added)
}

data Editable is Row { id: ProductId, details: Details }

fn edit_product(
  editor: CatalogEditor,
  edit tx: Tx,
  id: ProductId,
  patch: http.Patch<Details>,
) -> Product {
  before = error.found(tx.find<Editable>(editor.products(), id))
  details = patch.applied_to(before.details)
  require_category(edit tx, details.category_id)
  holder = tx.one<ProductId>("select id from {access.products()} where code = {details.code}")
  if holder is some(other) and other != id { fail code_taken() }

  tx.save(editor.products(), before, Editable { id, details })
  stores = editor.stores_selling(edit tx, id)
  var already_raised = Set<Int>()
  if details.category_id != before.details.category_id {
    for store in stores {
      update = saved_menus.update(edit tx, store, :recategorize(id))
      if update.has_raised_revision { already_raised.add(store.visible.id) }
    }
  }

  // A request raises a store's revision just once, even if it both moves a button and relabels it.
  if not details.looks_like(before.details) {
    yet_to_raise =
      stores.map(store => store.visible.id).filter(each => not already_raised.has(each))
    saved_menus.mark_relabeled(editor, edit tx, yet_to_raise)
  }

  error.found(find(edit tx, id))
}

// A product's button shows all of its details but its category.
fn Details.looks_like(self, other: Details) -> Bool {
  Details { ..copy self, category_id: other.category_id } == other
}

fn remove_product(editor: CatalogEditor, edit tx: Tx, id: ProductId) {
  for store in editor.stores_selling(edit tx, id) {
    ranges.remove_products(edit tx, store, [id])
    _ = saved_menus.update(edit tx, store, :restock)
  }

  // This comes last, since the stores' lists of moves need its name.
  tx.must_change("delete from {editor.products()} where id = {id}")
}

pub fn find(edit tx: Tx, id: ProductId) -> Product? {
  tx.one<Product>("select * from {access.products()} where id = {id}")
}

fn code_taken() -> error.Error {
  error.conflict("Another product has that code.", code: "code_taken")
}

fn require_category(edit tx: Tx, id: CategoryId) {
  if tx.one<Int>("select id from {access.categories()} where id = {id}") is none {
    fail inputs.unknown_category(id)
  }
}
