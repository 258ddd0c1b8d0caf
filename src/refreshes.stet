// A manager brings the best sellers forward, a few buttons at a time.
import error
import json { Json }
import server/db { Tx }
import server/http
import server/verbs { Verbs }
import ./access { Manager }
import ./layout/swaps { Swap }
import ./saved_menus { Revision }
import ./turns

pub fn add_routes(edit router: http.Router<Text>) {
  router.with(turns.may_wait, group => group.change("POST /stores/:store_id/refresh", refresh))
}

const max_swaps = 50

type Swaps = List<Swap> where it.size <= max_swaps
data Refresh is Json { revision: Int, swaps: Swaps }

fn refresh(manager: Manager, edit tx: Tx, body: Refresh) -> Revision {
  if saved_menus.revision_of(edit tx, manager.store.visible).revision != body.revision {
    fail error.conflict("The menu is at another revision.", code: "stale_revision")
  }

  saved_menus.update(edit tx, manager.store, :refresh(body.swaps))
}
