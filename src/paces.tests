import keys
import time
import server/scenarios { move_clock }
import ./scene {
  days_ago, new_account, new_category, new_products, new_store, office, restock, sell, send_merge,
  send_report, with_server, with_upgrade,
}
import ./views { drawing_of, revision_of, sales_and_pace }

with scenarios
with Keys, keys.KeyChecks = scene.test_keys()

fn set_up() {
  new_products(5, new_category("Fruit"))
  restock(new_store("North"), add: [1, 2, 3, 4])
}

// Each count is a different digit of the sum.
test "a pace has just the days that it should, wherever in a period today falls" {
  set_time_limit(2m)
  with_server(() => {
    set_up()
    for _ in 0..28 {
      move_clock(24h * (28 * 14 + 1))
      for digit, age in [0, 1, 26, 27, 28, 55, -1] { sell(1, 1, 10.pow(digit), days_ago(age)) }
      for digit, age in [337, 338, 363, 364, 336, 365] { sell(1, 2, 10.pow(digit), days_ago(age)) }
      expect sales_and_pace(1, 1).1 == 1_111 and sales_and_pace(1, 2).1 == 1_111
    }
  })
}

test "a pace is the larger of this year's sales and last year's, and the total has them all" {
  with_server(() => {
    set_up()
    restock(1, add: [5])
    for (product, count) in [(1, 5), (2, 50), (3, 16), (4, 1)] { sell(1, product, count) }
    for (product, count, age) in [
      (3, 4, 27),
      (1, 900, 28),
      (5, 500, 336),
      (2, 10, 337),
      (5, 40, 364),
      (4, 70, 365),
    ] {
      sell(1, product, count, days_ago(age))
    }

    expect [1, 2, 3, 4, 5].map(product => sales_and_pace(1, product))
      == [(905, 5), (60, 50), (20, 20), (71, 1), (540, 40)]
    expect revision_of(1) == 2
  })
}

test "a sale counts for four weeks, and again a year later, and passing days move nothing" {
  with_server(() => {
    set_up()
    restock(1, add: [5])
    sell(1, 5, 7)
    menu = office().get("/stores/1/menu").body
    for (days, pace) in [(27, 7), (1, 0), (308, 0), (1, 7), (27, 7), (1, 0)] {
      move_clock(24h * days)
      restock(1)
      expect sales_and_pace(1, 5) == (7, pace) and office().get("/stores/1/menu").body == menu
    }
  })
}

test "a day ends at midnight in UTC" {
  with_server(() => {
    set_up()
    tomorrow = days_ago(-1)
    sell(1, 1, 7, days_ago(27))
    day_after = days_ago(-2)
    move_clock(tomorrow.start_of_day() - Clock.now() - 1s)
    expect send_report(1, [], day_after).status() == 400 and sales_and_pace(1, 1) == (7, 7)
    move_clock(1s)
    expect send_report(1, [], day_after).status() == 200 and sales_and_pace(1, 1) == (7, 0)
  })
}

test "a report for tomorrow counts in the total at once, and in the pace once that day begins" {
  with_server(() => {
    set_up()
    till = new_account("till", "checkout", 1)
    tomorrow = days_ago(-1)
    expect send_report(1, [(1, 5)], tomorrow, by: till).status() == 200
    expect send_report(1, [(1, 5)], days_ago(-2), by: till).status() == 400
    move_clock(tomorrow.start_of_day() - Clock.now() - 1s)
    expect sales_and_pace(1, 1) == (5, 0)
    move_clock(1s)
    expect sales_and_pace(1, 1) == (5, 5)
  })
}

// The world's clocks are from 12 hours behind UTC to 14 ahead.
test "a store can report under its own date, in any time zone and at any hour" {
  set_time_limit(2m)
  with_server(() => {
    set_up()
    for _ in 0..24 {
      move_clock(1h)
      for offset in -12..=14 { sell(1, 1, 1, time.date(Clock.now() + 1h * offset)) }
    }

    move_clock(24h)
    expect sales_and_pace(1, 1) == (24 * 27, 24 * 27)
  })
}

test "a report for a malformed day counts nothing, and one for long ago only adds to the total" {
  with_server(() => {
    set_up()
    report = `{"day":DAY,"sales":[{"product_id":1,"count":1}]}`
    for day in [
      `""`,
      `"2027-1-9"`,
      `"2026-02-29"`,
      `"2026-02-30"`,
      `"2027-01-09T00:00:00Z"`,
      `20270109`,
    ] {
      expect office().post("/stores/1/sales", report.replace("DAY", day)).status() == 400
    }

    for day in [`"0000-01-01"`, `"1969-12-31"`, `"2024-02-29"`] {
      expect office().post("/stores/1/sales", report.replace("DAY", day)).status() == 200
    }

    expect sales_and_pace(1, 1) == (3, 0)
  })
}

test "pace, and not the total, decides what moves when a page overflows" {
  with_server(() => {
    set_up()
    for product in [1, 2] { sell(1, product, 900, days_ago(100)) }
    for product in [3, 4] { sell(1, product, 10) }
    sell(1, 5, 10, days_ago(350))
    restock(1, add: [5])
    expect drawing_of(1) == "Fruit[5 More[1 2 . .] 3 4] . . ."
  })
}

test "a merge hands sales over with their days, and so does a late report" {
  with_server(() => {
    set_up()
    sell(1, 1, 30, days_ago(27))
    sell(1, 2, 4, days_ago(26))
    sell(1, 2, 20, days_ago(340))
    expect send_merge(2, into: 1).status() == 200
    sell(1, 2, 1, days_ago(341))
    expect sales_and_pace(1, 1) == (55, 34)
    move_clock(24h)
    expect sales_and_pace(1, 1) == (55, 21)
  })
}

test "a survivor's pace is worked out from both products' sales, and isn't the sum of their paces" {
  with_server(() => {
    set_up()
    for (product, count, age) in [(1, 16, 0), (1, 4, 27), (2, 500, 336), (2, 40, 364)] {
      sell(1, product, count, days_ago(age))
    }

    expect send_merge(2, into: 1).status() == 200
    expect sales_and_pace(1, 1) == (560, 40)
  })
}

// These are the steps in database.stet that come before "create_sales_period".
const steps_before_sales_had_days = 11

const old_rows: List<Sql> = [
  "insert into category (name) values ('Fruit')",
  "insert into store (name, slots_per_page) values ('North', 4)",
  "insert into product (name, code, category_id) values ('a', 'a', 1), ('b', 'b', 1)",
  "insert into sales_total (store_id, product_id, sold) values (1, 1, 500), (1, 2, 70)",
]

test "old totals count as sold on the day of the upgrade, and never as last year's" {
  with_upgrade(steps_before_sales_had_days, old_rows, () => {
    restock(1, add: [1, 2])
    expect sales_and_pace(1, 1) == (500, 500) and sales_and_pace(1, 2) == (70, 70)
    sell(1, 1, 1)
    sell(1, 2, 2)
    expect send_merge(2, into: 1).status() == 200
    for (days, pace) in [(0, 573), (27, 573), (1, 0), (309, 3), (27, 3), (1, 0)] {
      move_clock(24h * days)
      expect sales_and_pace(1, 1) == (573, pace)
    }
  })
}

test "old totals can't be taken back, even on the day of the upgrade" {
  with_upgrade(steps_before_sales_had_days, old_rows, () => {
    restock(1, add: [1])
    sell(1, 1, 2)
    expect send_report(1, [(1, -3)]).text_at("code") == "below_zero"
    sell(1, 1, -2)
    expect sales_and_pace(1, 1) == (500, 500)
  })
}
