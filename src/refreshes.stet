// A manager brings the best sellers forward, a few buttons at a time.
import error
import json { Json }
import server/db { Tx }
import server/http
import server/verbs { Verbs }
import ./access { Manager, ReadingManager }
import ./directions { Directions, directions_to }
import ./labels { Labels }
import ./layout/previews { Contender }
import ./layout/requests { Swap }
import ./saved_menus { Revision }
import ./turns

pub fn add_routes(edit router: http.Router<Text>) {
  router.query("GET /stores/:store_id/refresh", preview)
  turns.change(edit router, turns.may_wait, "POST /stores/:store_id/refresh", refresh)
}

const max_swaps = 50

type SwapCount = Int where 1 <= it <= max_swaps
data Wanted is http.Query { swaps: SwapCount = 5 }

data PreviewView is Json { revision: Int, taps_now: Int, taps_after: Int, swaps: List<SwapView> }
data SwapView { forward: ButtonView, back: ButtonView, taps_saved: Int }
data ButtonView { label: Text, pace: Int, at: Directions }

fn preview(manager: ReadingManager, edit tx: Tx, wanted: Wanted) -> PreviewView {
  (menu, range) = saved_menus.load_for_preview(edit tx, manager.store)
  proposed = previews.propose(menu, range, wanted.swaps)
  names = labels.load(edit tx, menu.pages)
  PreviewView {
    revision: saved_menus.revision_of(edit tx, manager.store).revision,
    taps_now: proposed.taps_now,
    taps_after: proposed.taps_after,
    swaps: proposed.proposals.map(each => SwapView {
      forward: button_view(each.forward, names),
      back: button_view(each.back, names),
      taps_saved: each.taps_saved(),
    }),
  }
}

fn button_view(contender: Contender, names: Labels) -> ButtonView {
  ButtonView {
    label: names.label(contender.button),
    pace: contender.pace,
    at: directions_to(contender.place, names),
  }
}

type Swaps = List<Swap> where it.size <= max_swaps
data Refresh is Json { revision: Int, swaps: Swaps }

fn refresh(manager: Manager, edit tx: Tx, body: Refresh) -> Revision {
  if saved_menus.revision_of(edit tx, manager.store.visible).revision != body.revision {
    fail error.conflict("The menu is at another revision.", code: "stale_revision")
  }

  saved_menus.update(edit tx, manager.store, :refresh(body.swaps)).revision
}
