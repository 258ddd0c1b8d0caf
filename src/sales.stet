// Checkouts report what they've sold, and managers take back mistaken counts. That moves no button,
// but decides which move at the next change.
import error
import json { Json }
import sql { Row }
import time { Date }
import server/db { Tx }
import server/http
import ./access { CatalogEditor, Checkout, LockedStore, VisibleStore }
import ./layout/pages { ProductId }
import ./merged_ids
import ./paces
import ./turns

pub fn add_routes(edit router: http.Router<Text>) {
  turns.change(edit router, turns.may_wait, "POST /stores/:store_id/sales", report_sales)
}

type Count = Int where -1_000_000 <= it <= 1_000_000

data Line { product_id: ProductId, count: Count }
data Report is Json { day: Date?, sales: List<Line> }
data Receipt is Json { unknown_products: List<ProductId> }

// A product may be removed between its sale and the report. That mustn't lose the other lines, so
// the reply names it, and the rest are counted.
fn report_sales(checkout: Checkout, edit tx: Tx, report: Report) -> Receipt {
  if not checkout.may_correct and report.sales.any(line => line.count < 0) {
    fail error.forbidden("Only a manager or head office can take a count back.")
  }

  today = paces.today()
  day = report.day else today

  // It may already be tomorrow in a store that's east of UTC.
  error.check(
    day.day_number() <= today.day_number() + 1,
    "Sales can't be reported for a day that's later than tomorrow in UTC.",
  )

  current = merged_ids.current_ids(edit tx, report.sales.map(line => line.product_id))
  var counts = Map<ProductId, Int>(), unknown = Set<ProductId>()
  for line in report.sales {
    if current.get(line.product_id) is some(id) {
      counts.get_or_insert(id, 0) += line.count
    } else {
      unknown.add(line.product_id)
    }
  }

  // The day goes first. If it can spare what's taken back, so can the total.
  paces.record(edit tx, checkout.store, day, counts)
  add_to_totals(edit tx, checkout.store, counts)
  Receipt { unknown_products: unknown.keys() }
}

data Total is Row { product_id: ProductId, sold: Int }

// Leaves out the products that have never been reported.
pub fn load_totals(edit tx: Tx, store: VisibleStore) -> Map<ProductId, Int> {
  totals = tx.all<Total>("select product_id, sold from {store.sales()}")
  Map.of(totals, total => (total.product_id, total.sold))
}

fn add_to_totals(edit tx: Tx, store: LockedStore, counts: Map<ProductId, Int>) {
  var added = List<Total>()
  for product_id, sold in counts {
    if sold >= 0 {
      added.push(Total { product_id, sold })
    } else {
      // The table's check refuses a new row below zero, even one that only adds to an old row.
      tx.must_change(
        "update {store.sales()} set sold = sold + {sold} where product_id = {product_id}"
      )
    }
  }

  _ = tx.insert_all(
    store.sales(),
    added,
    on_conflict: "(product_id) do update set sold = sales_total.sold + excluded.sold",
  )
}

data StoreTotal is Row { store_id: Int, product_id: ProductId, sold: Int }

// Credits a merged product's sales to its survivor in every store.
pub fn hand_over(editor: CatalogEditor, edit tx: Tx, merged: ProductId, survivor: ProductId) {
  totals = tx.all<StoreTotal>("select * from {editor.sales()} where product_id = {merged}")
  _ = tx.insert_all(
    editor.sales(),
    totals.map(total => StoreTotal { ..total, product_id: survivor }),
    on_conflict: "(store_id, product_id) do update set sold = sales_total.sold + excluded.sold",
  )

  paces.hand_over(editor, edit tx, merged, survivor)
}
