// Head office's categories, such as Fruit and Herbs.
import error
import json { Json }
import server/db { Page, Tx }
import server/http { Created, SignedIn }
import server/verbs { Verbs }
import ./access { CatalogEditor, Category }
import ./inputs { Name, Paging }
import ./saved_menus
import ./turns

pub fn add_routes(edit router: http.Router<Text>) {
  router.read("GET /categories", list_categories)
  turns.change(edit router, turns.may_wait, "POST /categories", add_category)
  turns.change(edit router, turns.may_wait, "PUT /categories/:id", rename_category)
  turns.change(edit router, turns.may_wait, "DELETE /categories/:id", remove_category)
}

fn list_categories(_: SignedIn<Text>, paging: Paging) -> Page<Category> {
  db.page<Category>(access.categories(), "id", paging.page())
}

data Details is Json { name: Name }

fn add_category(editor: CatalogEditor, edit tx: Tx, new: Details) -> Created<Category> {
  added = tx.execute_one<Category>("""
    insert into {editor.categories()} (name) values ({new.name})
    on conflict (name) do nothing returning *
    """)
  Created(added else fail name_taken())
}

fn name_taken() -> error.Error {
  error.conflict("Another category has that name.", code: "name_taken")
}

fn rename_category(editor: CatalogEditor, edit tx: Tx, id: Int, new: Details) -> Category {
  holder = tx.one<Int>("select id from {access.categories()} where name = {new.name}")
  if holder is some(other) and other != id { fail name_taken() }

  // If nothing holds the name, it's new. A menu shows it just if it has a page for the category.
  if holder is none {
    showing = tx.all<Int>("select distinct store_id from {editor.pages()} where category_id = {id}")
    saved_menus.mark_relabeled(editor, edit tx, showing)
  }

  error.found(
    tx.execute_one<Category>(
      "update {editor.categories()} set name = {new.name} where id = {id} returning *"
    )
  )
}

fn remove_category(editor: CatalogEditor, edit tx: Tx, id: Int) {
  if tx.one<Int>("select id from {access.products()} where category_id = {id} limit 1")
      is some(product) {
    fail error.conflict("Product {product} is in that category.", code: "category_in_use")
  }

  // A pin keeps a product on its page after it has moved to another category.
  if tx.one<Int>("select store_id from {editor.pages()} where category_id = {id} limit 1")
      is some(store) {
    fail error.conflict("Store {store} has a pin in that category.", code: "category_in_use")
  }

  tx.must_change("delete from {editor.categories()} where id = {id}")
}
