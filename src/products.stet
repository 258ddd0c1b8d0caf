// Head office's loose products.
import error
import json { Json }
import sql { Row }
import server/db { Page, Tx }
import server/http { Created, SignedIn, Staff }
import server/verbs { Verbs }
import ./access { CatalogEditor, Category, Product }
import ./inputs { Name, Paging }
import ./layout/pages { CategoryId, ProductId }

pub fn add_routes(edit router: http.Router<Text>) {
  router.read("GET /products", list_products)
  router.query("GET /products/:id", show_product)
  router.change("POST /products", add_product)
}

data Filter is http.Query { category_id: Int? = none }

fn list_products(_: SignedIn<Text>, filter: Filter, paging: Paging) -> Page<Product> {
  var rows = access.products()
  if filter.category_id is some(id) { rows = rows.where("category_id = {id}") }
  db.page<Product>(rows, "id", paging.page())
}

fn show_product(_: SignedIn<Text>, edit tx: Tx, id: ProductId) -> Product {
  error.found(tx.one<Product>("select * from {access.products()} where id = {id}"))
}

// What the checkout rings up, such as a PLU code.
type Code = Text where is_code(it), "must be 1 to 32 letters or digits"

fn is_code(text: Str) -> Bool {
  1 <= text.size <= 32 and text.bytes.all(byte => byte.is_digit() or byte.is_letter())
}

// An address or a file name that the checkouts understand. This service never opens it.
type Picture = Text where 1 <= it.size <= 2_000

data Details is Json, Row { name: Name, code: Code, picture: Picture?, category_id: CategoryId }

fn add_product(editor: CatalogEditor, edit tx: Tx, new: Details) -> Created<Product> {
  require_category(edit tx, new.category_id)
  added = tx.execute_one<Product>("""
    insert into {editor.products()} (name, code, picture, category_id)
    values ({new.name}, {new.code}, {new.picture}, {new.category_id})
    on conflict (code) do nothing returning *
    """)
  Created(added else fail code_taken())
}

fn code_taken() -> error.Error {
  error.conflict("Another product has that code.", code: "code_taken")
}

fn require_category(edit tx: Tx, id: CategoryId) {
  if tx.one<Int>("select id from {access.categories()} where id = {id}") is none {
    fail error.new(422, "There's no category {id}.", code: "unknown_category")
  }
}
