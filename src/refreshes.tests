import keys
import tasks
import server/scenarios
import ./layout/pages { Spot }
import ./scene {
  days_ago, new_account, new_catalog, new_category, new_product, new_products, new_store, office,
  pin_in_place, restock, sell, send_refresh, send_unpin, with_server,
}
import ./views { drawing_of, labels_on, moves_since, spot_of, summarize_preview }

with scenarios
with Keys, keys.KeyChecks = scene.test_keys()

const apples = 1
const bananas = 2
const cherries = 3
const dates = 4
const figs = 5
const grapes = 6
const kiwis = 7
const kale = 8
const leeks = 9
const basil = 10
const mint = 11

// Store 1 sells everything, three to a page, and was laid out before it had any sales.
fn set_up() {
  new_catalog([
    ("Fruit", "Apples Bananas Cherries Dates Figs Grapes Kiwis"),
    ("Veg", "Kale Leeks"),
    ("Herbs", "Basil Mint"),
    ("Nuts", "Pecans Walnuts"),
  ])

  restock(new_store("North", slots: 3), add: List.filled_by(13, at => at + 1))
  for (product, count) in [(apples, 5), (bananas, 50), (cherries, 16), (dates, 2), (figs, 30)] {
    sell(1, product, count)
  }

  for (product, count) in [(grapes, 1), (kale, 3), (leeks, 1), (basil, 25), (mint, 5)] {
    sell(1, product, count)
  }

  for (product, count, age) in [
    (cherries, 4, 27),
    (apples, 900, 28),
    (kiwis, 500, 336),
    (bananas, 10, 337),
    (kiwis, 40, 364),
    (grapes, 70, 365),
  ] {
    sell(1, product, count, days_ago(age))
  }
}

// "More" is the first Fruit page's, and "gap" is the slot after Nuts.
fn spot_named(name: Str) -> Spot {
  if name == "More" { return Spot { ..spot_of(1, "Bananas"), slot: 2 } }
  if name == "gap" { return Spot { ..spot_of(1, "Nuts"), slot: 2 } }
  spot_of(1, name)
}

// Each swap is like "Kiwis for Apples".
fn swaps_named(names: [Str]) -> List<Swap> {
  names.map(each => {
    [forward, _, back] = each.words().list() else panic("a swap has three words")
    Swap { forward: spot_named(forward), back: spot_named(back) }
  })
}

fn previewed(query: Str = "") -> ((Int, Int, Int), List<Text>) {
  summarize_preview(office().get("/stores/1/refresh{query}"))
}

fn expect_refusal(revision: Int, chosen: [Swap], code: Str) {
  before = office().get("/stores/1/menu").body
  reply = send_refresh(1, revision, chosen)
  expect reply.status() == 409 and reply.text_at("code") == code
  expect office().get("/stores/1/menu").body == before
}

// ## Previews

test "a preview has the swaps that save the most taps, and moves nothing" {
  with_server(() => {
    set_up()
    expect previewed()
      == ((1, 558, 434), ["Kiwis for Apples 70", "Figs for Dates 28", "Herbs for Veg 26"])
    expect labels_on(1, "Home") == ["Fruit, Veg, More", "Herbs, Nuts"]
    expect labels_on(1, "Fruit")
      == ["Apples, Bananas, More", "Cherries, Dates, More", "Figs, Grapes, Kiwis"]
  })
}

test "a preview can be asked for 1 to 50 swaps" {
  with_server(() => {
    set_up()
    expect previewed("?swaps=1") == ((1, 558, 488), ["Kiwis for Apples 70"])
    for count in ["0", "51", "", "few"] {
      expect office().get("/stores/1/refresh?swaps={count}").status() == 400
    }
  })
}

test "a preview leaves out pins, and the categories that lead to them" {
  with_server(() => {
    set_up()
    for product in [apples, kale] { pin_in_place(1, product) }
    expect previewed() == ((3, 558, 510), ["Kiwis for Dates 38", "Figs for Cherries 10"])
  })
}

test "a manager's preview gives each button's label, pace and place" {
  with_server(() => {
    set_up()
    expect new_account("ann", "manager", 1).get("/stores/1/refresh").json_at("swaps.2")
      == `{"forward":{"label":"Herbs","pace":30,`
        + `"at":{"title":"Home","page_number":2,"page_id":8,"slot":0,"taps":2}},`
        + `"back":{"label":"Veg","pace":4,`
        + `"at":{"title":"Home","page_number":1,"page_id":7,"slot":1,"taps":1}},"taps_saved":26}`
  })
}

test "a preview has five swaps unless it asks for more, and none for an empty range" {
  with_server(() => {
    new_products(14, new_category("Fruit"))
    store = new_store("North")
    expect previewed() == ((0, 0, 0), [])
    restock(store, add: List.filled_by(14, at => at + 1))
    for id in 1..=14 { sell(store, id, id) }
    expect previewed().1.size == 5 and previewed("?swaps=50").1.size == 6
  })
}

// ## Refreshes that are made

// These are two of the three that a preview has.
fn two_swaps() -> List<Swap> { swaps_named(["Kiwis for Apples", "Herbs for Veg"]) }

test "a refresh makes just the swaps that are sent, and saves the taps that its preview gave them" {
  with_server(() => {
    set_up()
    expect send_refresh(1, 1, two_swaps()).body == `{"revision":2}`
    expect labels_on(1, "Home") == ["Fruit, Herbs, More", "Veg, Nuts"]
    expect labels_on(1, "Fruit")
      == ["Kiwis, Bananas, More", "Cherries, Dates, More", "Figs, Grapes, Apples"]
    expect previewed() == ((2, 558 - 70 - 26, 434), ["Figs for Dates 28"])
  })
}

test "attendants are told of each swapped button, and of the products behind one" {
  with_server(() => {
    set_up()
    expect send_refresh(1, 1, two_swaps()).status() == 200
    expect Set.of(moves_since(1, 1)) == Set.of([
      "Kiwis moved", "Apples moved", "Herbs moved", "Veg moved",
      "Basil rerouted", "Mint rerouted", "Kale rerouted", "Leeks rerouted",
    ])
  })
}

test "a refresh with no swaps keeps the revision" {
  with_server(() => {
    set_up()
    expect send_refresh(1, 1, []).body == `{"revision":1}`
  })
}

test "buttons can be swapped once they're unpinned" {
  with_server(() => {
    set_up()
    for product in [apples, kale] { pin_in_place(1, product) }
    expect [apples, kale].map(product => send_unpin(1, product).int_at("revision")) == [4, 5]
    expect send_refresh(1, 5, two_swaps()).body == `{"revision":6}`
  })
}

test "a button that was brought forward is still pushed back by a newcomer with a higher pace" {
  with_server(() => {
    set_up()
    expect send_refresh(1, 1, two_swaps()).status() == 200
    sell(1, dates, 28)
    mangoes = new_product("Mangoes", 1)
    sell(1, mangoes, 45, days_ago(340))
    kiwis_spot = spot_of(1, "Kiwis")
    restock(1, add: [mangoes])
    expect spot_of(1, "Mangoes") == kiwis_spot
    expect labels_on(1, "Fruit")
      == ["Mangoes, Bananas, More", "Kiwis, Dates, More", "Figs, Cherries, More", "Apples, Grapes"]
  })
}

// ## Refreshes that are refused

test "a checkout can neither preview a refresh nor make one" {
  with_server(() => {
    set_up()
    till = new_account("till", "checkout", 1)
    expect till.get("/stores/1/refresh").status() == 403
    expect send_refresh(1, 1, swaps_named(["Kiwis for Apples"]), by: till).status() == 403
  })
}

test "a refresh needs the present revision, even if it's empty or has just been made" {
  with_server(() => {
    set_up()
    expect_refusal(0, [], "stale_revision")
    chosen = two_swaps()
    expect send_refresh(1, 1, chosen).status() == 200
    expect_refusal(1, chosen, "stale_revision")
  })
}

test "a swap can't move a pin or the way to one, though an old revision is the first reason" {
  with_server(() => {
    set_up()
    for product in [apples, kale] { pin_in_place(1, product) }
    for swap in two_swaps() {
      expect_refusal(3, [swap], "bad_swap")
      expect_refusal(1, [swap], "stale_revision")
    }
  })
}

test "a swap needs a deeper button and a nearer one of its section, and neither can be More" {
  with_server(() => {
    set_up()
    for swap in swaps_named([
      "Bananas for Apples", "Figs for Kale", "Apples for Kiwis", "Kiwis for More", "gap for Veg",
    ]) {
      expect_refusal(1, [swap], "bad_swap")
    }
  })
}

test "a button can't be in two swaps" {
  with_server(() => {
    set_up()
    expect_refusal(1, swaps_named(["Kiwis for Apples", "Figs for Apples"]), "bad_swap")
  })
}

test "a swap is refused if sales since its preview leave it nothing to save" {
  with_server(() => {
    set_up()
    expect previewed().1.has("Figs for Dates 28")
    sell(1, dates, 28)
    expect_refusal(1, swaps_named(["Figs for Dates"]), "no_saving")
  })
}

test "a refresh has 50 swaps at most" {
  with_server(() => {
    set_up()
    swap = swaps_named(["Kiwis for Apples"])[0]
    expect_refusal(1, List.filled(50, swap), "bad_swap")
    expect send_refresh(1, 1, List.filled(51, swap)).status() == 400
  })
}

// ## Races and failures

test "of two refreshes that are sent at once, one is made and the other is stale" {
  set_time_limit(5m)
  with_server(() => {
    set_up()
    chosen = swaps_named(["Kiwis for Apples", "Figs for Apples"])
    replies =
      simulate(only: [], () => tasks.map_index(2, caller => send_refresh(1, 1, [chosen[caller]])))
    winner = replies.find_where(reply => reply.status() == 200) else panic("one is made")
    expect replies[1 - winner].text_at("code") == "stale_revision"
    expect Set.of(moves_since(1, 1))
      == Set.of(["Apples moved", ["Kiwis moved", "Figs moved"][winner]])
  })
}

test "whatever fails, a refresh makes all of its swaps or none" {
  set_time_limit(5m)
  with_server(() => {
    set_up()
    (before, chosen) = (drawing_of(1), two_swaps())
    reply = simulate(() => send_refresh(1, 1, chosen))
    if drawing_of(1) == before {
      expect reply.end is not :status(200) and moves_since(1, 1).is_empty()
    } else {
      expect reply.end is not :status(503) and moves_since(1, 1).size == 8
      expect labels_on(1, "Home")[1] == "Veg, Nuts"
        and labels_on(1, "Fruit")[0] == "Kiwis, Bananas, More"
    }
  })
}
