// Checkouts report what they've sold. That moves no button, but decides which move at the next
// change.
import json { Json }
import sql { Row }
import server/db { Tx }
import server/http
import server/verbs { Verbs }
import ./access { Checkout, LockedStore }
import ./layout/pages { ProductId }

pub fn add_routes(edit router: http.Router<Text>) {
  router.change("POST /stores/:store_id/sales", report_sales)
}

type Count = Int where 0 <= it <= 1_000_000

data Line { product_id: ProductId, count: Count }
data Report is Json { sales: List<Line> }
data Receipt is Json { unknown_products: List<ProductId> }

// A product may be removed between its sale and the report. That mustn't lose the other lines, so
// the reply names it, and the rest are counted.
fn report_sales(checkout: Checkout, edit tx: Tx, report: Report) -> Receipt {
  ids = report.sales.map(line => line.product_id)
  known = Set.of(tx.all<ProductId>("select id from {access.products()} where id = any({ids})"))
  var counts = Map<ProductId, Int>(), unknown = Set<ProductId>()
  for line in report.sales {
    if known.has(line.product_id) {
      counts.get_or_insert(line.product_id, 0) += line.count
    } else {
      unknown.add(line.product_id)
    }
  }

  add_to_totals(edit tx, checkout.store, counts.map((product_id, sold) => Total {
    product_id,
    sold,
  }))

  Receipt { unknown_products: unknown.keys() }
}

data Total is Row { product_id: ProductId, sold: Int }

fn add_to_totals(edit tx: Tx, store: LockedStore, totals: [Total]) {
  _ = tx.insert_all(
    store.sales(),
    totals,
    on_conflict: "(product_id) do update set sold = sales_total.sold + excluded.sold",
  )
}
