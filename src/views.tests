// Reads what checkouts and attendants are sent, for tests. Each reply is only decoded here.
import json { Json }
import server/scenarios { Reply }
import ./layout/pages { Button, CategoryId, PageId, ProductId, Spot }
import ./layout/requests { Swap }
import ./layout/tours { Sighting, Tour }
import ./scene { office }

// ## Menus

data MenuReply is Json { revision: Int, slots_per_page: Size, pages: List<PageReply> }
data PageReply { id: PageId, title: Text, buttons: List<ButtonReply> }

data ButtonReply {
  slot: Int,
  label: Text,
  opens_page: PageId?,
  product_id: ProductId?,
  category_id: CategoryId?,
  is_pinned: Bool = false,
}

fn decode_menu(reply: Reply) -> MenuReply { json.decode<MenuReply>(reply.body) }
fn get_menu(store: Int) -> MenuReply { decode_menu(office().get("/stores/{store}/menu")) }

fn MenuReply.page(self, id: PageId?) -> read PageReply {
  @pages.first_where(page => page.id == id) else panic("a dead link")
}

pub fn revision_of(store: Int) -> Int { get_menu(store).revision }

// Every store's, starting with store 1.
pub fn revisions() -> List<Int> {
  List.filled_by(office().get("/stores").int_at("items.size"), at => revision_of(at + 1))
}

// Follows the menu's links from its first page. In "Fruit[1 2* . .] 3 . ." a number is a product, a
// star is a pin, a dot is a gap, and brackets hold the page that a button opens.
pub fn drawing_of(store: Int) -> Text {
  menu = get_menu(store)
  menu.draw(menu.pages.first() else return "")
}

fn MenuReply.draw(self, page: PageReply) -> Text {
  var slots = List<Text>.filled(@slots_per_page, ".")
  for button in page.buttons {
    expect slots[button.slot] == "."
    slots[button.slot] = if button.product_id is some(id) {
      if button.is_pinned { "{id}*" } else { "{id}" }
    } else {
      "{button.label}[{@draw(@page(button.opens_page))}]"
    }
  }

  slots.join(" ")
}

// Gives each page that has this title as a line like "Apples, Bananas, More".
pub fn labels_on(store: Int, title: Str) -> List<Text> {
  get_menu(store).pages
    .filter(page => page.title == title)
    .map(page => page.buttons.map(button => button.label).join(", "))
}

pub fn spot_of(store: Int, label: Str) -> Spot {
  for page in get_menu(store).pages {
    if page.buttons.first_where(button => button.label == label) is some(button) {
      return Spot { page_id: page.id, slot: button.slot }
    }
  }

  panic("it's on the menu")
}

// This slot of the first home page.
pub fn spot_at_home(store: Int, slot: Int) -> Spot {
  Spot { page_id: get_menu(store).pages[0].id, slot }
}

pub data ShownMenu { revision: Int, pinned: Set<ProductId> = Set(), seen: Tour = Tour() }

// Follows every link from the first page.
pub fn read_menu(reply: Reply) -> ShownMenu {
  menu = decode_menu(reply)
  var shown = ShownMenu { revision: menu.revision }
  if menu.pages.first() is some(home) {
    shown.visit(menu, Sighting { page_id: home.id, slot: 0, section: none, depth: 0, taps: 1 })
  }

  shown
}

fn ShownMenu.visit(edit self, menu: MenuReply, start: Sighting) {
  for button in menu.page(start.page_id).buttons {
    if button_of(button.product_id, button.category_id) is some(found) {
      expect not @seen.has(found)
      @seen[found] = Sighting { ..start, slot: button.slot }
      if button.is_pinned and found is :product(id) { @pinned.add(id) }
    }

    page_id = button.opens_page else continue
    next = Sighting { ..start, page_id, taps: start.taps + 1 }
    @visit(
      menu,
      if button.category_id is some(id) {
        Sighting { ..next, section: id, depth: 0 }
      } else {
        Sighting { ..next, depth: start.depth + 1 }
      },
    )
  }
}

fn button_of(product: ProductId?, category: CategoryId?) -> Button? {
  if product is some(id) { :product(id) } else { :category(try category) }
}

// ## Taps

pub data Directions { page_number: Int, page_id: PageId, slot: Int, taps: Int }

fn directions_to(at: Sighting) -> Directions {
  Directions { page_number: at.depth + 1, page_id: at.page_id, slot: at.slot, taps: at.taps }
}

pub fn directions_to_products(seen: Tour) -> Map<ProductId, Directions> {
  var found = Map<ProductId, Directions>()
  for button, at in seen {
    if button is :product(id) { found[id] = directions_to(at) }
  }

  found
}

data TapsReply is Json { revision: Int, products: List<TapReply> }
data TapReply { product_id: ProductId, sales: Int, pace: Int, is_pinned: Bool, at: Directions }

pub data ShownTaps {
  revision: Int,
  pinned: Set<ProductId>,
  directions: Map<ProductId, Directions>,
  sales: Map<ProductId, Int>,
  paces: Map<ProductId, Int>,
}

pub fn read_taps(reply: Reply) -> ShownTaps {
  taps = json.decode<TapsReply>(reply.body)
  expect Set.of(taps.products.map(line => line.product_id)).size == taps.products.size
  ShownTaps {
    revision: taps.revision,
    pinned: Set.of(taps.products.filter(line => line.is_pinned).map(line => line.product_id)),
    directions: Map.of(taps.products, line => (line.product_id, line.at)),
    sales: Map.of(taps.products, line => (line.product_id, line.sales)),
    paces: Map.of(taps.products, line => (line.product_id, line.pace)),
  }
}

pub fn sales_and_pace(store: Int, product: Int) -> (Int, Int) {
  taps = read_taps(office().get("/stores/{store}/taps"))
  (taps.sales[ProductId(product)], taps.paces[ProductId(product)])
}

// ## Previews

data PreviewReply is Json { revision: Int, taps_now: Int, taps_after: Int, swaps: List<SwapReply> }
data SwapReply { forward: SideReply, back: SideReply, taps_saved: Int }
data SideReply { label: Text, at: Spot }

// Each swap comes with what it saves.
pub data ShownPreview { revision: Int, taps_now: Int, taps_after: Int, swaps: List<(Swap, Int)> }

pub fn read_preview(reply: Reply) -> ShownPreview {
  preview = json.decode<PreviewReply>(reply.body)
  ShownPreview {
    revision: preview.revision,
    taps_now: preview.taps_now,
    taps_after: preview.taps_after,
    swaps: preview.swaps.map(
      each => (Swap { forward: each.forward.at, back: each.back.at }, each.taps_saved)
    ),
  }
}

// Gives its revision and its taps before and after, and then swaps like "Figs for Dates 28".
pub fn summarize_preview(reply: Reply) -> ((Int, Int, Int), List<Text>) {
  preview = json.decode<PreviewReply>(reply.body)
  (
    (preview.revision, preview.taps_now, preview.taps_after),
    preview.swaps.map(swap => "{swap.forward.label} for {swap.back.label} {swap.taps_saved}"),
  )
}

// ## Moves

// Gives each move as a line like "Figs added", newest first.
pub fn summarize_moves(reply: Reply) -> List<Text> {
  List.filled_by(
    reply.int_at("items.size"),
    at => "{reply.text_at("items.{at}.label")} {reply.text_at("items.{at}.kind")}",
  )
}

pub fn moves_since(store: Int, revision: Int) -> List<Text> {
  summarize_moves(office().get("/stores/{store}/moves?since={revision}"))
}

data MovesReply is Json { items: List<ShownMove> }

pub data ShownMove {
  kind: Text,
  product_id: ProductId?,
  category_id: CategoryId?,
  was_at: Directions?,
  now_at: Directions?,
}

pub fn read_moves(reply: Reply) -> Set<ShownMove> {
  items = json.decode<MovesReply>(reply.body).items
  expect Set.of(items).size == items.size
  Set.of(items)
}

// What attendants should be told, if shoppers saw the first menu and now see the second.
pub fn moves_between(before: Tour, after: Tour) -> Set<ShownMove> {
  var moves = Set<ShownMove>()
  for button in before.keys() + after.keys() {
    was_at = before.get(button).map(at => directions_to(at))
    now_at = after.get(button).map(at => directions_to(at))
    if was_at == now_at { continue }
    moves.add(ShownMove {
      kind: kind_of(was_at, now_at),
      product_id: if button is :product(id) { id } else { none },
      category_id: if button is :category(id) { id } else { none },
      was_at,
      now_at,
    })
  }

  moves
}

fn kind_of(was_at: Directions?, now_at: Directions?) -> Text {
  was = was_at else return "added"
  now = now_at else return "removed"
  if was.page_id == now.page_id and was.slot == now.slot { "rerouted" } else { "moved" }
}
