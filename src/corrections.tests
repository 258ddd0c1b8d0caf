// A manager takes back a count that was reported by mistake.
import keys
import tasks
import server/scenarios { Reply }
import ./greengrocers
import ./scene { days_ago, new_account, restock, sell, send_merge, send_report, with_server }
import ./views { revision_of, sales_and_pace }

with scenarios
with Keys, keys.KeyChecks = scene.test_keys()

const tomatoes = 3
const kale = 4
const leeks = 5
const vine_tomatoes = 6

fn is_below_zero(reply: Reply) -> Bool {
  reply.status() == 409 and reply.text_at("code") == "below_zero"
}

test "a manager takes back a mistaken count, but no more than was sold that day" {
  with_server(() => {
    greengrocers.merge_tomatoes()
    (till, manager) = (new_account("till", "checkout", 1), new_account("ann", "manager", 1))
    for count in [1_000_000, 7] {
      expect send_report(1, [(kale, count)], days_ago(1), by: till).status() == 200
    }

    expect send_report(1, [(kale, -1)], days_ago(1), by: till).status() == 403
    expect send_report(1, [(kale, -1_000_000)], days_ago(1), by: manager).status() == 200
    expect sales_and_pace(1, kale) == (7, 7) and revision_of(1) == 3

    expect is_below_zero(send_report(1, [(leeks, 4), (kale, -8)], days_ago(1), by: manager))
    expect sales_and_pace(1, leeks) == (0, 0)
    expect is_below_zero(send_report(1, [(kale, -1)], by: manager))
    expect send_report(1, [(kale, -1_000_001)], days_ago(1), by: manager).status() == 400
    expect send_report(1, [(kale, -9), (kale, 3)], days_ago(1), by: manager).status() == 200
    expect sales_and_pace(1, kale) == (1, 1)
  })
}

test "a correction under a merged id comes off the survivor, once" {
  with_server(() => {
    greengrocers.merge_tomatoes()
    manager = new_account("ann", "manager", 1).with_header("idempotency-key", "k")
    expect send_report(1, [(vine_tomatoes, 50)], days_ago(340)).status() == 200
    for _ in 0..2 {
      expect send_report(1, [(tomatoes, -20)], days_ago(340), by: manager).status() == 200
    }

    expect sales_and_pace(1, vine_tomatoes) == (30, 30)
  })
}

test "a checkout can't take a count back, even behind a larger one or under an unknown id" {
  with_server(() => {
    greengrocers.merge_tomatoes()
    till = new_account("till", "checkout", 1)
    expect send_report(1, [(kale, 5), (each(kale, 999), -1)], by: till).status() == 403
    expect sales_and_pace(1, kale) == (0, 0)
  })
}

test "a day can't be taken below zero with the sales of another day or store, wherever a period ends" {
  set_time_limit(2m)
  with_server(() => {
    greengrocers.merge_tomatoes()
    sell(2, kale, 5, days_ago(0))
    for age in 0..=28 {
      expect send_report(1, [(kale, 1)], days_ago(age)).status() == 200
    }

    for age in 0..=28 {
      expect is_below_zero(send_report(1, [(kale, -2)], days_ago(age)))
      expect send_report(1, [(kale, -1)], days_ago(age)).status() == 200
      expect sales_and_pace(1, kale) == (28 - age, max(27 - age, 0))
    }
  })
}

test "a count can be taken back for tomorrow or long ago, and for a product outside the range" {
  with_server(() => {
    greengrocers.pin_cherries()
    sell(3, leeks, 9, days_ago(-1))
    expect is_below_zero(send_report(3, [(leeks, -4)], days_ago(0)))
    sell(3, leeks, -4, days_ago(-1))
    for count in [3, -1] { sell(3, leeks, count, days_ago(400)) }
    restock(3, add: [leeks])
    expect sales_and_pace(3, leeks) == (7, 0)
  })
}

test "when managers take back the same count at once, just one of them does" {
  set_time_limit(5m)
  with_server(() => {
    greengrocers.merge_tomatoes()
    sell(1, kale, 5)
    statuses = simulate(only: [], () => tasks.map_index(3, caller => if caller == 0 {
      send_merge(kale, into: leeks).status()
    } else {
      send_report(1, [(kale, -3)]).status()
    }))

    expect statuses.sorted() == [200, 200, 409] and sales_and_pace(1, leeks) == (2, 2)
  })
}
