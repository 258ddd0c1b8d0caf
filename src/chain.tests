// Takes a small chain of stores through a long run of random requests. After each, what every
// store's checkouts and attendants are shown has to agree with a model that has no database.
// The model's menus come from src/layout, which seasons.tests holds to the rules.
import json
import keys
import random
import server/scenarios { Reply }
import ./layout/changes
import ./layout/menus { Menu, Stocked }
import ./layout/pages { CategoryId, ProductId, Spot }
import ./layout/requests { Change, Swap }
import ./layout/tours { tour }
import ./layout/trades
import ./scene {
  days_ago, new_category, new_store, office, send_merge, send_pin, send_promotion, send_range,
  send_refresh, send_report, send_unpin, with_server,
}
import ./views

with scenarios
with Keys, keys.KeyChecks = scene.test_keys()

type Store {
  id: Int,
  range: Set<ProductId> = Set(),
  menu: Menu = Menu { slot_count: 4 },
  revision: Int = 0,
}

data Label { name: Text, code: Text, picture: Text? = none }
data Sale { store: Int, product: ProductId, count: Int, days_ago: Int }

type Chain {
  rng: random.Rng,
  stores: List<Store>,
  category_names: Map<CategoryId, Text>,
  catalog: Map<ProductId, CategoryId> = Map(),
  labels: Map<ProductId, Label> = Map(),
  last_id: Int = 0,
  merged_into: Map<ProductId, ProductId> = Map(),
  sales: List<Sale> = [],
}

const category_count = 4

fn Chain.any_category(edit self) -> CategoryId {
  CategoryId(1 + min(@rng.below(category_count), @rng.below(category_count)))
}

// Now and then it's one that has been merged or removed, or was never added.
fn Chain.any_product(edit self) -> ProductId {
  if @rng.below(8) > 0 and @rng.choice(@catalog.keys()) is some(id) { return id }
  ProductId(1 + @rng.below(@last_id + 1))
}

fn Chain.some_products(edit self, most: Int) -> List<ProductId> {
  var ids = List<ProductId>()
  for _ in 0..@rng.below(most + 1) { ids.push(@any_product()) }
  ids
}

// The product that a sale of this one counts for today.
fn Chain.heir_of(self, id: ProductId) -> ProductId? {
  if @catalog.has(id) { id } else { @heir_of(try @merged_into.get(id)) }
}

fn Chain.sold(self, store: Store, id: ProductId, counts: fn(Sale) -> Bool) -> Int {
  @sales.sum(sale => if sale.store == store.id and @heir_of(sale.product) == id and counts(sale) {
    sale.count
  } else {
    0
  })
}

fn Chain.range_of(self, store: Store) -> List<Stocked> {
  store.range.keys().sorted_by(id => Int(id)).map(id => Stocked {
    id,
    category: @catalog[id],
    pace: max(
      @sold(store, id, sale => 0 <= sale.days_ago <= 27),
      @sold(store, id, sale => 337 <= sale.days_ago <= 364),
    ),
  })
}

// Returns the code of the refusal, if there's one.
fn Chain.lay_out(edit self, at: Int, change: Change) -> Text? {
  before = copy @stores[at].menu
  after = changes.apply(before, change, @range_of(@stores[at])) catch refusal { return "{refusal}" }
  if tour(after) != tour(before) or after.pinned != before.pinned { @stores[at].revision += 1 }
  @stores[at].menu = after
  none
}

fn Chain.expect_outcome(self, at: Int, reply: Reply, refusal: Text?) {
  if refusal is some(code) {
    expect reply.text_at("code") == code
  } else {
    expect reply.int_at("revision") == @stores[at].revision
  }
}

fn Chain.add_product(edit self) {
  @last_id += 1
  (id, category) = (ProductId(@last_id), @any_category())
  var store_ids = List<Int>()
  @catalog[id] = category
  @labels[id] = Label { name: "p{id}", code: "{id}" }
  for at in 0..@stores.size {
    if @rng.below(3) == 0 { continue }
    store_ids.push(@stores[at].id)
    @stores[at].range.add(id)
    expect @lay_out(at, :restock) is none
  }

  body = json.object().put("name", "p{id}").put("code", "{id}").put("category_id", category)
  expect office().post("/products", body.put("store_ids", store_ids).finish()).int_at("id")
    == @last_id
}

fn Chain.change_category(edit self) {
  (id, category) = (@any_product(), @any_category())
  reply = office().patch("/products/{id}", json.object().put("category_id", category).finish())
  expect reply.status() == if @catalog.has(id) { 200 } else { 404 }
  if not @catalog.has(id) { return }

  @catalog[id] = category
  for at in 0..@stores.size { expect @lay_out(at, :recategorize(id)) is none }
}

// It sends any of the fields, and often with the value that they already have.
fn Chain.edit_product(edit self) {
  id = @rng.choice(@catalog.keys()) else return
  var label = copy @labels[id], body = json.object()
  if @rng.below(2) == 0 {
    label.name = if @rng.below(2) == 0 { "p{id}" } else { "P{id}" }
    body = body.put("name", label.name)
  }

  if @rng.below(2) == 0 {
    label.code = if @rng.below(2) == 0 { "{id}" } else { "x{id}" }
    body = body.put("code", label.code)
  }

  if @rng.below(2) == 0 {
    label.picture = if @rng.below(2) == 0 { none } else { "{id}.png" }
    body = body.put("picture", label.picture)
  }

  if @rng.below(2) == 0 {
    @catalog[id] = @any_category()
    body = body.put("category_id", @catalog[id])
  }

  expect office().patch("/products/{id}", body.finish()).status() == 200
  for at in 0..@stores.size {
    raised = @stores[at].revision + 1
    expect @lay_out(at, :recategorize(id)) is none
    if label != @labels[id] and @stores[at].range.has(id) { @stores[at].revision = raised }
  }

  @labels[id] = label
}

fn Chain.rename_category(edit self) {
  id = CategoryId(1 + @rng.below(category_count))
  name = if @rng.below(2) == 0 { "c{id}" } else { "C{id}" }
  expect office().put("/categories/{id}", json.object().put("name", name).finish()).status() == 200
  for edit store in @stores {
    if name != @category_names[id] and tour(store.menu).has(:category(id)) { store.revision += 1 }
  }

  @category_names[id] = name
}

fn Chain.remove_product(edit self) {
  id = @any_product()
  expect office().delete("/products/{id}").status() == if @catalog.has(id) { 204 } else { 404 }
  _ = @catalog.swap_remove(id)
  for at in 0..@stores.size {
    if @stores[at].range.swap_remove(id) { expect @lay_out(at, :restock) is none }
  }
}

fn Chain.merge(edit self) {
  (id, into) = (@any_product(), @any_product())
  due = if not @catalog.has(id) {
    404
  } else if id == into {
    400
  } else if not @catalog.has(into) {
    422
  } else {
    200
  }

  expect send_merge(Int(id), Int(into)).status() == due
  if due != 200 { return }

  _ = @catalog.swap_remove(id)
  @merged_into[id] = into
  for at in 0..@stores.size {
    if not @stores[at].range.swap_remove(id) { continue }
    @stores[at].range.add(into)
    expect @lay_out(at, :merge(id, into)) is none
  }
}

// If the store sells one of these under a newer id, a 200 would leave its manager thinking that it
// was dropped or unpinned. So the reply has to say what it's now called.
fn Chain.expect_told_of_merges(self, at: Int, ids: [ProductId], reply: Reply) -> Bool {
  survivors = ids
    .filter(id => not @catalog.has(id))
    .filter_map(id => @heir_of(id))
    .filter(heir => @stores[at].range.has(heir))
  if survivors.is_empty() { return false }
  expect reply.status() == 409 and reply.text_at("code") == "merged_product"
  expect survivors.any(id => reply.text_at("error").contains("into product {id}."))
  true
}

fn Chain.change_range(edit self, at: Int) {
  add = @some_products(4)
  remove = @some_products(3).filter(id => not add.has(id))
  reply = send_range(@stores[at].id, add.map(id => Int(id)), remove.map(id => Int(id)))
  if @expect_told_of_merges(at, remove, reply) { return }
  if add.any(id => not @catalog.has(id)) { return @expect_outcome(at, reply, "unknown_product") }

  @stores[at].range.retain(id => not remove.has(id))
  @stores[at].range.extend(add)
  refusal = @lay_out(at, :restock)
  @expect_outcome(at, reply, refusal)
}

data Line { product_id: ProductId, count: Int }

fn Chain.report_sales(edit self, at: Int) {
  age = [0, @rng.below(30), 320 + @rng.below(50), -1][@rng.below(4)]
  var lines = List<Line>()
  for _ in 0..6 {
    lines.push(Line { product_id: ProductId(1 + @rng.below(@last_id + 1)), count: @rng.below(4) })
  }

  @expect_report(@stores[at], age, lines)
}

// It takes back about as much as an earlier line counted, and usually on that line's day.
fn Chain.correct_sales(edit self, at: Int) {
  store = copy @stores[at]
  earlier =
    @rng.choice(@sales.filter(sale => sale.store == store.id and sale.count > 0)) else return
  age = earlier.days_ago + if @rng.below(4) == 0 { 1 } else { 0 }
  heir = @heir_of(earlier.product) else earlier.product
  lines = [
    Line { product_id: @any_product(), count: @rng.below(3) },
    Line { product_id: earlier.product, count: -earlier.count - @rng.below(2) },
    Line { product_id: heir, count: @rng.below(3) - 1 },
  ]

  @expect_report(store, age, lines)
}

// A product's sales for a day are the sum of its accepted counts, and are never below zero.
fn Chain.expect_report(edit self, store: Store, age: Int, lines: [Line]) {
  day = if age == 0 { none } else { some(days_ago(age)) }
  reply = send_report(store.id, lines.map(line => (Int(line.product_id), line.count)), day)

  accepted = @sales.size
  var unknown = List<ProductId>()
  for line in lines {
    if @heir_of(line.product_id) is none {
      unknown.push_unique(line.product_id)
    } else {
      @sales.push(Sale {
        store: store.id,
        product: line.product_id,
        count: line.count,
        days_ago: age,
      })
    }
  }

  if @catalog.any((id, _) => @sold(store, id, sale => sale.days_ago == age) < 0) {
    @sales.truncate(accepted)
    expect reply.status() == 409 and reply.text_at("code") == "below_zero"
  } else {
    expect reply.json_at("unknown_products") == json.encode(unknown)
  }
}

fn Chain.let_days_pass(edit self) {
  days = if @rng.below(6) == 0 { 337 } else { @rng.below(15) }
  scenarios.move_clock(24h * days)
  for edit sale in @sales { sale.days_ago += days }
}

fn Chain.pin(edit self, at: Int) {
  id = @any_product()
  var spot: Spot? = none
  if @rng.below(2) == 0 and @rng.choice(@stores[at].menu.pages) is some(page) {
    spot = Spot { page_id: page.id, slot: @rng.below(5) }
  }

  refusal = @lay_out(at, :pin(id, spot))
  @expect_outcome(at, send_pin(@stores[at].id, Int(id), spot), refusal)
}

data Skipped is json.Json { store_id: Int, code: Text }

fn Chain.promote(edit self) {
  (id, slot) = (@any_product(), @rng.below(5))
  reply = send_promotion(Int(id), slot)
  expect reply.status() == if @catalog.has(id) { 200 } else { 404 }
  if not @catalog.has(id) { return }

  var pinned = List<Int>(), skipped = List<Skipped>()
  for at in 0..@stores.size {
    if not @stores[at].range.has(id) { continue }
    match @lay_out(at, :promote(id, slot)) {
      none => pinned.push(@stores[at].id)
      some(code) => skipped.push(Skipped { store_id: @stores[at].id, code })
    }
  }

  expect reply.body == json.object().put("pinned", pinned).put("skipped", skipped).finish()
}

fn Chain.unpin(edit self, at: Int) {
  id = @rng.choice(@stores[at].menu.pinned.keys()) else @any_product()
  @unpin_by_id(at, id)
}

fn Chain.unpin_by_id(edit self, at: Int, id: ProductId) {
  reply = send_unpin(@stores[at].id, Int(id))
  if @expect_told_of_merges(at, [id], reply) { return }
  refusal = @lay_out(at, :unpin(id))
  @expect_outcome(at, reply, refusal)
}

fn Chain.preview(self, store: Store) -> List<Swap> {
  range = @range_of(store)
  due = trades.best_swaps(store.menu, range, 5)
  shown = views.read_preview(office().get("/stores/{store.id}/refresh"))
  expect shown.revision == store.revision and shown.swaps == due
  expect shown.taps_now == trades.total_taps(store.menu, range)
  expect shown.taps_after == shown.taps_now - due.sum(each => each.1)
  due.map(each => each.0)
}

fn Chain.refresh(edit self, at: Int) {
  store = copy @stores[at]
  var chosen = @preview(store)
  if @rng.below(3) == 0 {
    chosen = trades.any_swaps(store.menu, @range_of(store), edit @rng)
  }

  refusal = @lay_out(at, :refresh(chosen))
  @expect_outcome(at, send_refresh(store.id, store.revision, chosen), refusal)
}

fn Chain.take_step(edit self) {
  at = @rng.below(@stores.size)
  match @rng.below(35) {
    0..=3 => @add_product()
    4 => @change_category()
    5 => @remove_product()
    6..=8 => @merge()
    9..=11 => @change_range(at)
    12..=14 => @report_sales(at)
    15..=18 => @pin(at)
    19 => @unpin(at)
    20..=22 => @edit_product()
    23 => @let_days_pass()
    24..=26 => @refresh(at)
    27 | 28 => @promote()
    29..=31 => @correct_sales(at)
    32 => if @rng.choice(@merged_into.keys()) is some(id) { @unpin_by_id(at, id) }
    else => @rename_category()
  }
}

fn Chain.expect_shown(self, was: Store, now: Store, sent_menu: Reply) {
  seen = tour(now.menu)
  menu = views.read_menu(sent_menu)
  expect menu.revision == now.revision and menu.pinned == now.menu.pinned and menu.seen == seen

  taps = views.read_taps(office().get("/stores/{now.id}/taps"))
  expect taps.revision == now.revision and taps.pinned == now.menu.pinned
  expect taps.directions == views.directions_to_products(seen)
  expect taps.sales == Map.of(now.range.keys(), id => (id, @sold(now, id, _ => true)))
  expect taps.paces == Map.of(@range_of(now), product => (product.id, product.pace))

  moves = views.read_moves(office().get("/stores/{now.id}/moves?since={was.revision}"))
  expect moves == views.moves_between(tour(was.menu), seen)
}

fn Chain.menus_as_sent(self) -> List<Reply> {
  @stores.map(store => office().get("/stores/{store.id}/menu"))
}

// This needs no model, so it also covers any part of a menu that's added later.
fn expect_new_revision_just_if_changed(was: Reply, now: Reply) {
  (old_revision, revision) = (was.int_at("revision"), now.int_at("revision"))
  but_for_revision = was.body.replace("\"revision\":{old_revision}", "\"revision\":{revision}")
  expect revision == old_revision + if now.body == but_for_revision { 0 } else { 1 }
}

// A run takes two seconds, which is too long for the 200 that a generated seed would get.
test "the menus, pins, taps, moves, sales and previews of a chain agree with a model" {
  set_time_limit(5m)
  seed = u64(each(0..12))
  with_server(() => {
    var category_names = Map<CategoryId, Text>()
    for number in 1..=category_count {
      category_names[CategoryId(new_category("c{number}"))] = "c{number}"
    }

    stores = ["North", "South"].map(name => Store { id: new_store(name) })
    var chain = Chain { rng: random.new(seed), stores, category_names }
    for _ in 0..16 { chain.add_product() }
    var sent = chain.menus_as_sent()
    for _ in 0..175 {
      before = copy chain.stores
      chain.take_step()
      sent_before = replace(edit sent, chain.menus_as_sent())
      for at, store in chain.stores {
        expect_new_revision_just_if_changed(sent_before[at], sent[at])
        chain.expect_shown(before[at], store, sent[at])
      }
    }
  })
}
