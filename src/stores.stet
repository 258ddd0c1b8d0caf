// Head office's list of stores.
import error
import json { Json }
import sql { Row }
import server/db { Page, Tx }
import server/http { Created, Staff }
import server/row
import server/row_ids { Id }
import server/verbs { Verbs }
import ./access { HeadOffice, Stores, VisibleStore }
import ./inputs { Name, Paging }
import ./layout/pages { SlotCount }

pub fn add_routes(edit router: http.Router<Text>) {
  router.read("GET /stores", list_stores)
  router.change("POST /stores", add_store)
  router.query("GET /stores/:store_id", show_store)
}

data Store is Json, Row { id: Id<Stores>, name: Text, slots_per_page: SlotCount }

fn list_stores(staff: Staff<Text>, paging: Paging) -> Page<Store> {
  db.page<Store>(access.all_stores(staff), "id", paging.page())
}

data NewStore is Json { name: Name, slots_per_page: SlotCount }

fn add_store(office: HeadOffice, edit tx: Tx, new: NewStore) -> Created<Store> {
  Created(row.required(tx.execute_one<Store>("""
    insert into {office.stores()} (name, slots_per_page)
    values ({new.name}, {new.slots_per_page}) returning *
    """)))
}

fn show_store(store: VisibleStore, edit tx: Tx) -> Store {
  error.found(tx.find<Store>(store.details(), store.id))
}
