// Keeps each store's menu in the database. Every change to its layout goes through
// `update_unless_refused`.
import error
import json { Json }
import sql { Row }
import server/db { Tx }
import server/row
import ./access { CatalogEditor, LockedStore, VisibleStore }
import ./layout/changes
import ./layout/menus { Menu, Stocked }
import ./layout/pages { Button, CategoryId, Page, PageId, ProductId, SlotCount }
import ./layout/previews
import ./layout/promises
import ./layout/requests { Change, Refusal }
import ./move_log
import ./paces

// It goes up by one for each request that changes any part of a store's menu.
pub data Revision is Json, Row { revision: Int }

// If a change leaves every button and pin as it was, the menu keeps its revision.
pub data Update { revision: Revision, has_raised_revision: Bool }

// Call this once the store's listings and the catalog are as the change leaves them.
pub fn update(edit tx: Tx, store: LockedStore, change: Change) -> Update {
  update_unless_refused(edit tx, store, change) catch Refusal(refusal) { fail explain(refusal) }
}

// If this fails with a Refusal or for damage, it has written nothing, so the caller can go on.
pub fn update_unless_refused(edit tx: Tx, store: LockedStore, change: Change) -> Update {
  // Only a menu that has passed the checks is saved, and attendants are always told of it.
  claim before save(_, _, _, menu) { last changes.apply returned checked and checked == menu }
  claim if succeeds {
    after save(_, _, _, _) returned _ { move_log.log_moves returned _ }
  }

  claim if fails Refusal(_) { save never called and move_log.log_moves never called }

  (before, range) = load_for(edit tx, store.visible, change)
  after = changes.apply(before, change, range)
  if button_rows(after) == button_rows(before) {
    return Update { revision: revision_of(edit tx, store.visible), has_raised_revision: false }
  }

  save(edit tx, store, before, after)
  saved = revision_of(edit tx, store.visible)
  move_log.log_moves(edit tx, store, saved.revision, before, after)
  Update { revision: saved, has_raised_revision: true }
}

// Returns the menu and the range, or fails if they're too damaged for this change.
fn load_for(edit tx: Tx, store: VisibleStore, change: Change) -> (Menu, List<Stocked>) {
  claim if succeeds { promises.is_ready(result.0, change, result.1) }

  (menu, range) = (load(edit tx, store), load_range(edit tx, store))
  if not changes.can_apply(menu, change, range) { fail damaged(store) }
  (menu, range)
}

// The same for a preview, which fails wherever a refresh would.
pub fn load_for_preview(edit tx: Tx, store: VisibleStore) -> (Menu, List<Stocked>) {
  claim if succeeds { promises.is_ready_for_swaps(result.0, result.1) }

  (menu, range) = (load(edit tx, store), load_range(edit tx, store))
  if not previews.can_propose(menu, range) { fail damaged(store) }
  (menu, range)
}

// Call this for the stores whose menus show a name, code or picture that has changed, apart from
// any whose revision `update` has raised in the same request.
pub fn mark_relabeled(editor: CatalogEditor, edit tx: Tx, store_ids: [Int]) {
  tx.execute("update {editor.stores()} set revision = revision + 1 where id = any({store_ids})")
}

fn damaged(store: VisibleStore) -> error.Error {
  error.new_with_cause(500, "Store {store.id} has a damaged menu.", :damaged)
}

pub fn is_damage(failure: error.Error) -> Bool {
  failure.cause is :damaged and failure.source is :app
}

fn explain(refusal: Refusal) -> error.Error {
  reason: error.Sentence = match refusal {
    :not_in_range => "The store doesn't sell that product."
    :no_such_slot => "The menu has no such page or slot."
    :wrong_category => "A product can only be pinned at home, or on a page of its own category."
    :slot_is_fixed => "That slot holds More, a pinned product, or the category that leads to one."
    :too_many_pins => "A page would be left with no slot that More could have."
    :pinned_elsewhere => "The store has pinned that product in another place."
    :bad_swap => "A swap names no button, one that can't move, or two that can't be exchanged."
    :no_saving => "A swap would save no taps at the present pace."
  }

  error.conflict(reason, code: "{refusal}")
}

pub fn revision_of(edit tx: Tx, store: VisibleStore) -> Revision {
  row.required(tx.one<Revision>("select revision from {store.details()}"))
}

data RangeRow is Row { id: ProductId, category_id: CategoryId }

pub fn load_range(edit tx: Tx, store: VisibleStore) -> List<Stocked> {
  rows = tx.all<RangeRow>("""
    select product.id, product.category_id
    from {store.listings()} join {access.products()} product on product.id = listing.product_id
    order by product.id
    """)
  known = paces.load(edit tx, store)
  rows.map(each => Stocked {
    id: each.id,
    category: each.category_id,
    pace: known.get(each.id) else 0,
  })
}

data StoreRow is Row { slots_per_page: Int, next_page_id: PageId }

// Pages are only added at the end of a section, so a section's are in the order of their ids.
data PageRow is Row { id: PageId, category_id: CategoryId? }

// A button with neither a product nor a category is "More".
data ButtonRow is Row {
  page_id: PageId,
  slot: Int,
  product_id: ProductId? = none,
  category_id: CategoryId? = none,
  is_pinned: Bool = false,
}

fn ButtonRow.button(self) -> Button {
  if @product_id is some(id) { return :product(id) }
  if @category_id is some(id) { :category(id) } else { :more }
}

pub fn load(edit tx: Tx, store: VisibleStore) -> Menu {
  details =
    row.required(tx.one<StoreRow>("select slots_per_page, next_page_id from {store.details()}"))
  slot_count = SlotCount.of(details.slots_per_page) else fail damaged(store)

  var by_id = Map<PageId, Page>(), pinned = Set<ProductId>()
  for page in tx.all<PageRow>(
    "select * from {store.pages()} order by category_id nulls first, id"
  ) {
    by_id[page.id] = Page.blank(page.id, page.category_id, slot_count)
  }

  for saved in tx.all<ButtonRow>("select * from {store.buttons()}") {
    edit page = by_id.get(saved.page_id) else panic("a foreign key keeps each button's page")
    if saved.slot >= slot_count { fail damaged(store) }
    page.slots[saved.slot] = saved.button()
    if saved.is_pinned and saved.product_id is some(id) { pinned.add(id) }
  }

  Menu { slot_count, pages: by_id.values(), pinned, next_page_id: details.next_page_id }
}

fn page_rows(menu: Menu) -> Set<PageRow> {
  Set.of(menu.pages.map(page => PageRow { id: page.id, category_id: page.category }))
}

fn button_rows(menu: Menu) -> Set<ButtonRow> {
  var rows = Set<ButtonRow>()
  for page in menu.pages {
    for slot, shown in page.slots {
      button = shown else continue
      bare = ButtonRow { page_id: page.id, slot }
      rows.add(match button {
        :product(id) => ButtonRow { ..bare, product_id: id, is_pinned: menu.pinned.has(id) }
        :category(id) => ButtonRow { ..bare, category_id: id }
        :more => bare
      })
    }
  }

  rows
}

// Writes just the rows that differ.
fn save(edit tx: Tx, store: LockedStore, before: Menu, after: Menu) {
  (old_buttons, new_buttons) = (button_rows(before), button_rows(after))
  (old_pages, new_pages) = (page_rows(before), page_rows(after))

  stale = old_buttons.difference(new_buttons)
  (page_ids, slots) = (stale.map(button => button.page_id), stale.map(button => button.slot))
  tx.execute("""
    delete from {store.buttons()}
    where (page_id, slot) in (select * from unnest({page_ids}::bigint[], {slots}::bigint[]))
    """)

  dropped = old_pages.difference(new_pages).map(page => page.id)
  tx.execute("delete from {store.pages()} where id = any({dropped})")
  _ = tx.insert_all(store.pages(), new_pages.difference(old_pages).keys())
  _ = tx.insert_all(store.buttons(), new_buttons.difference(old_buttons).keys())
  tx.must_change(
    "update {store.details()} set revision = revision + 1, next_page_id = {after.next_page_id}"
  )
}
