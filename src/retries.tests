// A write that fails is saved whole or not at all. A caller who gets 503 sends it again, so the
// first must have saved nothing.
import keys
import tasks
import server/scenarios
import server/test_db
import ./greengrocers
import ./scene { office, sell, send_merge, send_promotion, with_server }
import ./views { drawing_of, moves_since, sales_and_pace }
import ./writes { Write, hold, set_up }

with scenarios
with Keys, keys.KeyChecks = scene.test_keys()

fn sales_counted() -> Int { sales_and_pace(1, 1).0 }

test "whatever fails, a report that gets 200 is counted once, and one that gets 503 isn't" {
  set_time_limit(5m)
  report = Write.report_sales
  with_server(() => {
    _ = set_up("checkout")
    reply = simulate(() => office().post(report.path, report.body))
    expect sales_counted() is 0 | 1
    if reply.end is :status(200) { expect sales_counted() == 1 }
    if reply.end is :status(503) { expect sales_counted() == 0 }
  })
}

// The number in `replay` picks out the commit, so it changes if a report sends more statements.
test "a report whose commit goes unanswered gets 504" {
  with_server(() => {
    _ = set_up("checkout")
    status = simulate(replay: "lost_reply(sql_reply, 8)", () => Write.report_sales.send(office()))
    expect status == 504 and sales_counted() == 1
  })
}

// Some of them are waiting for the lock when their time runs out, and the rest for their turn.
test "reports that wait too long get 503, and can be sent again" {
  set_time_limit(5m)
  with_server(() => {
    checkout = set_up("checkout")
    (_, statuses) = tasks.all(
      () => hold(:catalog, 40s),
      () => {
        scenarios.wait(200ms)
        tasks.map_index(20, _ => Write.report_sales.send(checkout))
      },
    )

    expect statuses.all(status => status == 503) and sales_counted() == 0
    expect tasks.map_index(20, _ => Write.report_sales.send(checkout)).all(status => status == 200)
    expect sales_counted() == 20
  })
}

test "1,200 reports that wait too long all get their 503 after 30 s" {
  set_time_limit(5m)
  with_server(() => {
    checkout = set_up("checkout").with_slow_body(20ms)
    _ = tasks.all(
      () => hold(:catalog, 32s),
      () => {
        scenarios.wait(200ms)
        due = Clock.now() + 30s
        tasks.each_index(
          1_200,
          _ => expect Write.report_sales.send(checkout) == 503 and Clock.now() >= due,
        )
      },
    )

    expect sales_counted() == 0
  })
}

// The later ones get their turn when the first give up, and that mustn't start their time again.
test "a store's write gets its 503 just 30 s after it was sent, wherever it was in the line" {
  set_time_limit(5m)
  write = each(Write.all.filter(write => write.is_in_a_store()))
  with_server(() => {
    _ = set_up("checkout")
    _ = tasks.all(
      () => hold(:catalog, 36s),
      () => tasks.each_index(20, position => {
        scenarios.wait(200ms * (position + 1))
        sent_at = Clock.now()
        expect write.send(office()) == 503
        expect 30s <= Clock.now() - sent_at < 31s
      }),
    )
  })
}

test "whatever fails, a merge reaches every store or none, and counts its sales once" {
  set_time_limit(5m)
  with_server(() => {
    greengrocers.open_two_fruit_shops()
    sell(2, 1, 5)
    retrying = office().with_header("idempotency-key", "k")
    _ = simulate(() => send_merge(1, into: 4, by: retrying))
    expect test_db.rows("select 1 from button where product_id = 1").size is 0 | 2

    expect send_merge(1, into: 4, by: retrying).status() == 200
    for store in [1, 2] { expect drawing_of(store) == "Fruit[4 2 3 .] . . ." }
    expect sales_and_pace(2, 4).0 == 5
    expect moves_since(2, 1).size == 2
  })
}

test "whatever fails, a promotion is saved whole or not at all, and no store is skipped for it" {
  set_time_limit(5m)
  with_server(() => {
    greengrocers.open_two_fruit_shops()
    retrying = office().with_header("idempotency-key", "k")
    reply = simulate(() => send_promotion(1, slot: 3, by: retrying))
    pin_count = test_db.rows("select 1 from button where is_pinned").size
    expect pin_count is 0 | 2
    if reply.end is :status(200) { expect pin_count == 2 }
    if reply.end is :status(503) { expect pin_count == 0 }

    expect send_promotion(1, slot: 3, by: retrying).body == `{"pinned":[1,2],"skipped":[]}`
    for store in [1, 2] {
      expect drawing_of(store) == "Fruit[. 2 3 .] . . 1*"
      expect moves_since(store, 1).size == 1
    }
  })
}
