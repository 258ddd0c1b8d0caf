// How well each product sells in a store now, or did at this time last year.
//
// A change to the catalog reads every pace in every store that it reaches, and a row for each day
// would make that too slow. So a row has a period of days, with a running total for each, and a
// pace takes two numbers from each of four rows at most.
import error
import sql { Row }
import time { Date }
import server/db { Tx }
import ./access { CatalogEditor, LockedStore, SalesPeriods, VisibleStore }
import ./layout/pages { ProductId }

pub fn today() -> Date { time.date(Clock.now()) }

// A pace is the larger of the sales in two windows of this many days.
const window_days = 28

const year_days = 52 * 7

// One window ends today, and the other began a year ago today. Leaves out some products whose pace
// is 0.
pub fn load(edit tx: Tx, store: VisibleStore) -> Map<ProductId, Int> {
  day = today().day_number()
  var paces = sold_during(edit tx, store.sales_periods(), day - window_days + 1, day)
  (dated, a_year_ago) = (store.sales_periods().where("is_dated"), day - year_days)
  for id, last_year in sold_during(edit tx, dated, a_year_ago, a_year_ago + window_days - 1) {
    paces[id] = max(paces.get(id) else 0, last_year)
  }

  paces
}

// Saved rows depend on this. Days are counted from 1970, and periods begin at its multiples.
const period_days = 28

data Sold is Row { product_id: ProductId, sold: Int }

// An array counts from 1 in SQL, and is null in front of that.
fn sold_during(
  edit tx: Tx,
  periods: sql.Rows<SalesPeriods>,
  first: Int,
  last: Int,
) -> Map<ProductId, Int> {
  rows = tx.all<Sold>("""
    select product_id,
      coalesce(sold_so_far[least({last + 1}::int - first_day, {period_days}::int)], 0)
        - coalesce(sold_so_far[{first}::int - first_day], 0) as sold
    from {periods} where first_day > {first - period_days} and first_day <= {last}
    """)

  // With a `group by`, Postgres may walk the index on products through every store's rows.
  var sums = Map<ProductId, Int>()
  for each in rows { sums.get_or_insert(each.product_id, 0) += each.sold }
  sums
}

// Totals from before sales had days aren't dated. They're kept as of the day of that upgrade.
data Period is Row { product_id: ProductId, first_day: Int, is_dated: Bool, sold_so_far: List<Int> }

// Fails if that leaves a product's sales for the day below zero. Undated totals don't count for
// that.
pub fn record(edit tx: Tx, store: LockedStore, day: Date, counts: Map<ProductId, Int>) {
  days_in = day.day_number().floor_mod(period_days)
  periods = counts.map((product_id, sold) => Period {
    product_id,
    first_day: day.day_number() - days_in,
    is_dated: true,
    sold_so_far: List.filled_by(period_days, at => if at < days_in { 0 } else { sold }),
  })

  _ = tx.insert_all(
    store.sales_periods(),
    periods,
    on_conflict: "(first_day, product_id, is_dated) do update set {add_day_by_day}",
  )

  if counts.all((_, sold) => sold >= 0) { return }
  dated = store.visible.sales_periods().where("is_dated")
  for id, sold in sold_during(edit tx, dated, day.day_number(), day.day_number()) {
    if sold < 0 {
      fail error.conflict("Product {id}'s sales for that day would be {sold}.", code: "below_zero")
    }
  }
}

const add_day_by_day: Sql = """
  sold_so_far = array(
    select unnest(sales_period.sold_so_far) + unnest(excluded.sold_so_far))
  """

// Credits a merged product's sales to its survivor in every store, each on its own day.
pub fn hand_over(editor: CatalogEditor, edit tx: Tx, merged: ProductId, survivor: ProductId) {
  periods = editor.sales_periods()
  tx.execute("""
    insert into {periods} (store_id, product_id, first_day, is_dated, sold_so_far)
    select store_id, {survivor}, first_day, is_dated, sold_so_far
    from (select * from {periods} where product_id = {merged}) handed_over
    on conflict (store_id, first_day, product_id, is_dated) do update set {add_day_by_day}
    """)
}
