// Head office's categories, such as Fruit and Herbs.
import error
import json { Json }
import server/db { Page, Tx }
import server/http { Created, SignedIn, Staff }
import server/verbs { Verbs }
import ./access { CatalogEditor, Category }
import ./inputs { Name, Paging }

pub fn add_routes(edit router: http.Router<Text>) {
  router.read("GET /categories", list_categories)
  router.change("POST /categories", add_category)
}

fn list_categories(_: SignedIn<Text>, paging: Paging) -> Page<Category> {
  db.page<Category>(access.categories(), "id", paging.page())
}

data Details is Json { name: Name }

fn add_category(editor: CatalogEditor, edit tx: Tx, new: Details) -> Created<Category> {
  added = tx.execute_one<Category>("""
    insert into {editor.categories()} (name) values ({new.name})
    on conflict (name) do nothing returning *
    """)
  Created(added else fail error.conflict("Another category has that name.", code: "name_taken"))
}
