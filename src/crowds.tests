// Many writes are waiting for a long change, which may be on another copy of the server.
import keys
import tasks
import server/scenarios
import ./scene { office, with_server, with_settings }
import ./views { sales_and_pace }
import ./writes { Lock, Write, hold, set_up }

with scenarios
with Keys, keys.KeyChecks = scene.test_keys()

// Runs `meanwhile` while `count` copies of the write wait for the lock, and returns their statuses.
fn crowd(write: Write, count: Int, lock: Lock, meanwhile: concurrent fn()) -> List<Int> {
  released_at = Clock.now() + 2s
  (_, statuses, _) = tasks.all(
    () => hold(lock, 2s),
    () => {
      scenarios.wait(200ms)
      tasks.map_index(count, _ => write.send(office()))
    },
    () => {
      scenarios.wait(1s)
      meanwhile()
      expect Clock.now() < released_at
    },
  )

  statuses
}

fn read_store(reader: scenarios.TestClient) -> List<Text> {
  ["menu", "taps", "moves", "refresh"].map(part => {
    reply = (if part == "refresh" { office() } else { copy reader }).get("/stores/1/{part}")
    expect reply.status() == 200
    reply.body
  })
}

test "a store is read at once, whichever writes are waiting" {
  set_time_limit(5m)
  write = each(Write.all.filter(write => write.takes_turns()))
  lock: Lock = if write.is_in_a_store() { each(Lock.all) } else { :catalog }
  with_server(() => {
    checkout = set_up("checkout")
    before = read_store(checkout)
    statuses = crowd(write, 20, lock, () => expect read_store(checkout) == before)

    // Some of these can only be done once.
    expect statuses.any(status => status is 200..=204)
    expect statuses.all(status => status is 200..=204 | 404 | 409)
  })
}

// A simulated server always has time to spare, so test/real_size.py tries a busy one.
test "a store is read at once, however many writes wait and however few connections there are" {
  set_time_limit(5m)
  (count, pool_size) = each((700, 16), (20, 1), (20, 4), (20, 5))
  with_settings(["SQL_POOL={pool_size}"], () => {
    _ = set_up("checkout")
    before = read_store(office())
    statuses = crowd(:report_sales, count, :catalog, () => expect read_store(office()) == before)
    expect statuses.all(status => status == 200)
    expect sales_and_pace(1, 1).0 == count
  })
}

test "an account can be removed while writes are waiting" {
  set_time_limit(5m)
  with_server(() => {
    _ = set_up("checkout")
    _ = crowd(:report_sales, 20, :catalog, () => expect Write.remove_account.send(office()) == 204)
  })
}

test "a store and an account are added at once behind 300 reports, though their bodies come late" {
  set_time_limit(5m)
  with_server(() => {
    _ = set_up("checkout")
    statuses = crowd(:report_sales, 300, :catalog, () => {
      _ = read_store(office())
      expect Write.remove_account.send(office()) == 204
      for write in [Write.add_store, Write.add_account] {
        expect write.send(office().with_slow_body(20ms)) == 201
      }
    })

    expect statuses.all(status => status == 200)
    expect sales_and_pace(1, 1).0 == 300
  })
}

test "no write that takes no lock waits, whichever writes its own account has waiting" {
  set_time_limit(5m)
  waiting = each(Write.all.filter(write => write.takes_turns()))
  with_server(() => {
    _ = set_up("checkout")
    _ = crowd(
      waiting,
      300,
      :catalog,
      () => for write in Write.all {
        if not write.takes_turns() {
          expect write.send(office().with_slow_body(20ms)) is 201 | 204
        }
      },
    )
  })
}

test "writes whose bodies are slow to arrive don't keep others waiting" {
  with_server(() => {
    _ = set_up("checkout")
    sent_at = Clock.now() + 5s
    _ = tasks.all(
      () => tasks.map_index(20, _ => Write.report_sales.send(office().with_slow_body(5s))),
      () => {
        scenarios.wait(1s)
        expect Write.pin.send(office()) == 200 and Clock.now() < sent_at
      },
    )
  })
}
