import json
import keys
import tasks
import server/scenarios { Reply }
import ./layout/changes { Spot }
import ./scene {
  days_ago, new_account, new_category, new_product, office, pin_in_place, restock, sell,
  with_server,
}
import ./views {
  drawing_of, labels_on, moves_since, revision_of, sales_and_pace, spot_of, summarize_preview,
}

with scenarios
with Keys, keys.KeyChecks = scene.test_keys()

// Ids count up from 1 in this order.
const catalog: List<(Str, Str)> = [
  ("Fruit", "Apples Bananas Cherries Dates Figs Grapes Kiwis"),
  ("Veg", "Kale Leeks"),
  ("Herbs", "Basil Mint"),
  ("Nuts", "Pecans Walnuts"),
]

fn id_of(name: Str) -> Int {
  names = catalog.flat_map(((_, products)) => products.words().list())
  1 + (names.find(name) else panic("it's in the catalog"))
}

fn set_up() {
  for (name, products) in catalog {
    category = new_category(name)
    for product in products.words() { _ = new_product(product, category) }
  }

  expect office().post("/stores", `{"name":"North","slots_per_page":3}`).status() == 201
  restock(1, add: List.filled_by(13, at => at + 1))
  for (name, count) in [
    ("Apples", 5),
    ("Bananas", 50),
    ("Cherries", 16),
    ("Dates", 2),
    ("Figs", 30),
    ("Grapes", 1),
    ("Kale", 3),
    ("Leeks", 1),
    ("Basil", 25),
    ("Mint", 5),
  ] {
    sell(1, id_of(name), count)
  }

  for (name, count, age) in [
    ("Cherries", 4, 27),
    ("Apples", 900, 28),
    ("Kiwis", 500, 336),
    ("Bananas", 10, 337),
    ("Kiwis", 40, 364),
    ("Grapes", 70, 365),
  ] {
    sell(1, id_of(name), count, days_ago(age))
  }
}

// "More" is the first Fruit page's, and "gap" is the slot after Nuts.
fn spot_named(name: Str) -> Spot {
  if name == "More" { return Spot { ..spot_of(1, "Bananas"), slot: 2 } }
  if name == "gap" { return Spot { ..spot_of(1, "Nuts"), slot: 2 } }
  spot_of(1, name)
}

// Each swap is like "Kiwis for Apples".
fn request(revision: Int, chosen: [Str]) -> Text {
  named = chosen.map(each => {
    [forward, _, back] = each.words().list() else panic("a swap has three words")
    Swap { forward: spot_named(forward), back: spot_named(back) }
  })

  json.encode(Refresh { revision, swaps: named })
}

fn send(body: Str) -> Reply { office().post("/stores/1/refresh", body) }

fn previewed(query: Str = "") -> ((Int, Int, Int), List<Text>) {
  summarize_preview(office().get("/stores/1/refresh{query}"))
}

fn expect_refusal(body: Str, code: Str) {
  before = office().get("/stores/1/menu").body
  reply = send(body)
  expect reply.status() == 409 and reply.text_at("code") == code
  expect office().get("/stores/1/menu").body == before
}

test "a store's best sellers are brought forward, and later changes go by pace" {
  with_server(() => {
    set_up()
    expect labels_on(1, "Home") == ["Fruit, Veg, More", "Herbs, Nuts"]
    expect labels_on(1, "Fruit")
      == ["Apples, Bananas, More", "Cherries, Dates, More", "Figs, Grapes, Kiwis"]

    for day in ["{days_ago(-2)}", "2026-02-30"] {
      report = `{"day":"DAY","sales":[{"product_id":1,"count":1}]}`.replace("DAY", day)
      expect office().post("/stores/1/sales", report).status() == 400
    }

    expect ["Apples", "Bananas", "Cherries", "Grapes", "Kiwis"].map(
      name => sales_and_pace(1, id_of(name))
    ) == [(905, 5), (60, 50), (20, 20), (71, 1), (540, 40)]
    expect revision_of(1) == 1

    expect previewed()
      == ((1, 558, 434), ["Kiwis for Apples 70", "Figs for Dates 28", "Herbs for Veg 26"])
    expect previewed("?swaps=1") == ((1, 558, 488), ["Kiwis for Apples 70"])
    for count in ["0", "51", "", "few"] {
      expect office().get("/stores/1/refresh?swaps={count}").status() == 400
    }

    till = new_account("till", "checkout", 1)
    expect till.get("/stores/1/refresh").status() == 403
    expect till.post("/stores/1/refresh", request(1, ["Kiwis for Apples"])).status() == 403

    // Pins are never swapped.
    for name in ["Apples", "Kale"] { pin_in_place(1, id_of(name)) }
    expect previewed() == ((3, 558, 510), ["Kiwis for Dates 38", "Figs for Cherries 10"])
    for swap in ["Kiwis for Apples", "Herbs for Veg"] {
      expect_refusal(request(1, [swap]), "stale_revision")
      expect_refusal(request(3, [swap]), "bad_swap")
    }

    expect office().delete("/stores/1/pins/{id_of("Apples")}").int_at("revision") == 4
    expect office().delete("/stores/1/pins/{id_of("Kale")}").int_at("revision") == 5

    for swap in [
      "Bananas for Apples", "Figs for Kale", "Apples for Kiwis", "Kiwis for More", "gap for Veg",
    ] {
      expect_refusal(request(5, [swap]), "bad_swap")
    }

    expect_refusal(request(5, ["Kiwis for Apples", "Figs for Apples"]), "bad_swap")

    // Two of the three swaps are made.
    chosen = request(5, ["Kiwis for Apples", "Herbs for Veg"])
    expect send(chosen).body == `{"revision":6}`
    expect labels_on(1, "Home") == ["Fruit, Herbs, More", "Veg, Nuts"]
    expect labels_on(1, "Fruit")
      == ["Kiwis, Bananas, More", "Cherries, Dates, More", "Figs, Grapes, Apples"]
    expect Set.of(moves_since(1, 5)) == Set.of([
      "Kiwis moved", "Apples moved", "Herbs moved", "Veg moved",
      "Basil rerouted", "Mint rerouted", "Kale rerouted", "Leeks rerouted",
    ])
    expect_refusal(chosen, "stale_revision")
    expect send(request(6, [])).body == `{"revision":6}`

    // The third no longer saves anything.
    expect previewed() == ((6, 462, 434), ["Figs for Dates 28"])
    sell(1, id_of("Dates"), 28)
    expect_refusal(request(6, ["Figs for Dates"]), "no_saving")

    mangoes = new_product("Mangoes", 1)
    sell(1, mangoes, 45, days_ago(340))
    kiwis_slot = spot_of(1, "Kiwis")
    restock(1, add: [mangoes])
    expect spot_of(1, "Mangoes") == kiwis_slot
    expect labels_on(1, "Fruit")
      == ["Mangoes, Bananas, More", "Kiwis, Dates, More", "Figs, Cherries, More", "Apples, Grapes"]

    merge = json.object().put("into", id_of("Cherries")).finish()
    expect office().post("/products/{id_of("Kiwis")}/merge", merge).status() == 200
    expect sales_and_pace(1, id_of("Cherries")) == (560, 40)
  })
}

test "a manager's preview gives each button's label, pace and place" {
  with_server(() => {
    set_up()
    expect new_account("ann", "manager", 1).get("/stores/1/refresh").json_at("swaps.2")
      == `{"forward":{"label":"Herbs","pace":30,`
        + `"at":{"title":"Home","page_number":2,"page_id":8,"slot":0,"taps":2}},`
        + `"back":{"label":"Veg","pace":4,`
        + `"at":{"title":"Home","page_number":1,"page_id":7,"slot":1,"taps":1}},"taps_saved":26}`
  })
}

test "a preview has five swaps unless it asks for more, and none for an empty range" {
  with_server(() => {
    scene.new_products(14, new_category("Fruit"))
    store = scene.new_store("North")
    expect previewed() == ((0, 0, 0), [])
    restock(store, add: List.filled_by(14, at => at + 1))
    for id in 1..=14 { sell(store, id, id) }
    expect previewed().1.size == 5 and previewed("?swaps=50").1.size == 6
  })
}

test "a refresh has 50 swaps at most, and even an empty one needs the present revision" {
  with_server(() => {
    set_up()
    fifty = request(1, List<Str>.filled(50, "Kiwis for Apples"))
    expect_refusal(fifty, "bad_swap")
    one_more = `"swaps":[{"forward":{"page_id":1,"slot":0},"back":{"page_id":1,"slot":0}},`
    expect send(fifty.replace(`"swaps":[`, one_more)).status() == 400
    expect_refusal(request(0, []), "stale_revision")
  })
}

test "of two refreshes that are sent at once, one is made and the other is stale" {
  set_time_limit(5m)
  with_server(() => {
    set_up()
    bodies = [request(1, ["Kiwis for Apples"]), request(1, ["Figs for Apples"])]
    replies = simulate(only: [], () => tasks.map_index(2, caller => send(bodies[caller])))
    winner = replies.find_where(reply => reply.status() == 200) else panic("one is made")
    expect replies[1 - winner].text_at("code") == "stale_revision"
    expect Set.of(moves_since(1, 1))
      == Set.of(["Apples moved", ["Kiwis moved", "Figs moved"][winner]])
  })
}

test "whatever fails, a refresh makes all of its swaps or none" {
  set_time_limit(5m)
  with_server(() => {
    set_up()
    (before, body) = (drawing_of(1), request(1, ["Kiwis for Apples", "Herbs for Veg"]))
    reply = simulate(() => send(body))
    if drawing_of(1) == before {
      expect reply.end is not :status(200) and moves_since(1, 1).is_empty()
    } else {
      expect reply.end is not :status(503) and moves_since(1, 1).size == 8
      expect labels_on(1, "Home")[1] == "Veg, Nuts"
        and labels_on(1, "Fruit")[0] == "Kiwis, Bananas, More"
    }
  })
}
