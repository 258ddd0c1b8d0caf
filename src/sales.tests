import keys
import tasks
import server/scenarios
import server/test_db
import ./greengrocers
import ./scene {
  new_account, new_category, new_products, new_store, office, restock, sell, send_report,
  with_server,
}
import ./views { drawing_of, sales_and_pace }

with scenarios
with Keys, keys.KeyChecks = scene.test_keys()

fn total_sold() -> Text? { test_db.rows("select sum(sold) from sales_total")[0][0] }

test "a store's own sales decide what moves when its page overflows, and not before" {
  with_server(() => {
    new_products(5, new_category("Fruit"))
    (north, south) = (new_store("North"), new_store("South"))
    for store in [north, south] { restock(store, add: [1, 2, 3, 4]) }
    for product in [3, 4, 5] { sell(north, product, 10) }
    expect drawing_of(north) == "Fruit[1 2 3 4] . . ."

    for store in [north, south] { restock(store, add: [5]) }
    expect drawing_of(north) == "Fruit[5 More[1 2 . .] 3 4] . . ."
    expect drawing_of(south) == "Fruit[1 2 3 More[4 5 . .]] . . ."
  })
}

test "a report's lines add up, and it's told of products that don't exist" {
  with_server(() => {
    new_products(1, new_category("Fruit"))
    till = new_account("till", "checkout", new_store("North"))
    lines = [(1, 2), (9, 1), (1, 3)]
    expect send_report(1, lines, by: till).body == `{"unknown_products":[9]}`
    expect send_report(1, [(1, 2), (9, 1), (1, -3)], by: till).status() == 403
    expect send_report(1, lines, by: new_account("al", "attendant", 1)).status() == 403
    expect total_sold() == "5"
  })
}

test "reports that arrive at once are all counted" {
  with_server(() => {
    new_products(1, new_category("Fruit"))
    till = new_account("till", "checkout", new_store("North"))
    _ = tasks.map_index(8, _ => send_report(1, [(1, 1)], by: till).status())
    expect total_sold() == "8"
  })
}

test "a report that's sent again after a lost reply is counted once" {
  set_time_limit(120s)
  with_server(() => {
    new_products(1, new_category("Fruit"))
    till = new_account("till", "checkout", new_store("North")).with_header("idempotency-key", "k")
    _ = simulate(only: [:lost_reply], () => send_report(1, [(1, 1)], by: till))
    expect send_report(1, [(1, 1)], by: till).status() == 200
    expect total_sold() == "1"
  })
}

test "an idempotency key belongs to its account, so another account's repeat counts again" {
  with_server(() => {
    new_products(1, new_category("Fruit"))
    store = new_store("North")
    for name in ["till", "new till"] {
      till = new_account(name, "checkout", store).with_header("idempotency-key", "k")
      for _ in 0..2 { expect send_report(1, [(1, 1)], by: till).status() == 200 }
    }

    expect total_sold() == "2"
  })
}

test "a report may be 256 KiB, and no more" {
  with_server(() => {
    greengrocers.pin_cherries()
    report = `{"sales":[{"product_id":4,"count":1}]}`
    expect office().post("/stores/3/sales", report.pad_end(262_144)).status() == 200
    expect office().post("/stores/3/sales", report.pad_end(262_145)).status() == 413
    expect sales_and_pace(3, 4) == (1, 1)
  })
}
