// Callers who act at the same time. A simulation tries them in many orders.
import keys
import tasks
import server/scenarios
import ./greengrocers
import ./scene {
  new_category, new_products, new_store, office, pin_in_place, restock, sell, send_merge, send_pin,
  send_promotion, send_range, with_server,
}
import ./views { drawing_of, sales_and_pace, spot_at_home }

with scenarios
with Keys, keys.KeyChecks = scene.test_keys()

// Stores 1 and 2 sell five of the six fruits, on two pages, and store 1 has pinned the first.
fn set_up() {
  new_products(6, new_category("Fruit"))
  for name in ["North", "South"] { restock(new_store(name), add: [1, 2, 3, 4, 5]) }
  pin_in_place(1, 1)
  sell(1, 1, 7)
}

type Change = restock | merge | promotion

fn Change.make(self) {
  match self {
    :restock => restock(1, [6], [1, 2])
    :merge => expect send_merge(1, into: 4).status() == 200
    :promotion => expect send_promotion(2, slot: 3).body == `{"pinned":[1,2],"skipped":[]}`
  }
}

fn read(path: Str) -> Text {
  reply = office().get(path)
  expect reply.status() == 200
  reply.body
}

// Makes `change` while another caller reads `path` again and again, and returns what that one read.
fn read_during(path: Str, change: concurrent fn()) -> List<Text> {
  simulate(only: [], () => tasks.map_index(2, caller => {
    var bodies = List<Text>()
    if caller == 0 {
      change()
    } else {
      for _ in 0..6 { bodies.push(read(path)) }
    }

    bodies
  }))[1]
}

test "a menu, its taps, its moves or its preview are read as they were before a change, or after it" {
  set_time_limit(5m)
  path = each("/stores/1/menu", "/stores/1/taps", "/stores/1/moves", "/stores/1/refresh")
  change = each(Change.all)
  with_server(() => {
    set_up()
    before = read(path)
    bodies = read_during(path, () => change.make())
    after = read(path)
    expect after != before

    // Once the new one has been seen, the old one isn't seen again.
    old_count = bodies.count(body => body == before)
    expect bodies[old_count..].all(body => body == after)
  })
}

test "sales that are reported during a merge all reach the survivor" {
  set_time_limit(5m)
  with_server(() => {
    set_up()
    _ = simulate(only: [], () => tasks.map_index(3, caller => match caller {
      0 => expect send_merge(1, into: 2).status() == 200
      1 => for _ in 0..3 { sell(1, 1, 100) }
      else => for _ in 0..3 { sell(1, 2, 10) }
    }))

    expect sales_and_pace(1, 2).0 == 337
  })
}

test "a pin that's set during a merge is inherited or refused, and never lost" {
  set_time_limit(5m)
  with_server(() => {
    set_up()
    statuses = simulate(only: [], () => tasks.map_index(2, caller => if caller == 0 {
      send_pin(2, 1).status()
    } else {
      send_merge(1, into: 6).status()
    }))

    expect statuses == [200, 200] or statuses == [409, 200]
    survivor = if statuses[0] == 200 { "6*" } else { "6" }
    expect drawing_of(2) == "Fruit[{survivor} 2 3 More[4 5 . .]] . . ."
  })
}

test "when a manager and a promotion want one slot at once, just one of them gets it" {
  set_time_limit(5m)
  with_server(() => {
    set_up()
    spot = spot_at_home(2, slot: 3)
    (reply, outcome) = simulate(
      only: [],
      () => tasks.all(() => send_pin(2, 3, spot), () => send_promotion(2, slot: 3).body),
    )

    if reply.status() == 200 {
      expect outcome == `{"pinned":[1],"skipped":[{"store_id":2,"code":"slot_is_fixed"}]}`
      expect drawing_of(2) == "Fruit[1 2 4 5] . . 3*"
    } else {
      expect outcome == `{"pinned":[1,2],"skipped":[]}` and reply.text_at("code") == "slot_is_fixed"
      expect drawing_of(2) == "Fruit[1 4 3 5] . . 2*"
    }
  })
}

test "changes to one store that arrive at once are all kept" {
  with_server(() => {
    greengrocers.open_two_fruit_shops()
    expect tasks.map_index(3, i => send_range(1, add: [4 + i]).status()) == [200, 200, 200]
    taps = office().get("/stores/1/taps")
    expect taps.int_at("revision") == 4 and taps.int_at("products.size") == 6
  })
}

test "a product that's removed just as a store adds it leaves no button" {
  with_server(() => {
    greengrocers.open_two_fruit_shops()
    remover = each(0, 1)
    statuses = tasks.map_index(2, i => if i == remover {
      office().delete("/products/4").status()
    } else {
      send_range(1, add: [4]).status()
    })

    expect statuses[remover] == 204 and statuses[1 - remover] is 200 | 422
    expect drawing_of(1) == "Fruit[1 2 3 .] . . ."
  })
}
