// The menu as a checkout draws it.
import json { Json }
import server/db { Tx }
import server/http
import server/verbs { Verbs }
import ./access { VisibleStore }
import ./labels { Labels }
import ./layout/menus { Menu }
import ./layout/pages { Button, CategoryId, Page, PageId, ProductId }
import ./saved_menus

pub fn add_routes(edit router: http.Router<Text>) {
  router.query("GET /stores/:store_id/menu", show_menu)
}

// Shoppers start at the first page.
data MenuView is Json { revision: Int, slots_per_page: Int, pages: List<PageView> }
data PageView { id: PageId, title: Text, buttons: List<ButtonView> }

type ButtonKind = product | category | more

data ButtonView {
  slot: Int,
  kind: ButtonKind,
  label: Text,
  opens_page: PageId? = none,
  category_id: CategoryId? = none,
  product_id: ProductId? = none,
  code: Text? = none,
  picture: Text? = none,
  is_pinned: Bool? = none,
}

fn show_menu(store: VisibleStore, edit tx: Tx) -> MenuView {
  menu = saved_menus.load(edit tx, store)
  names = labels.load(edit tx, menu.pages)
  MenuView {
    revision: saved_menus.revision_of(edit tx, store).revision,
    slots_per_page: menu.slot_count,
    pages: menu.pages.map(page => page_view(menu, names, page)),
  }
}

fn page_view(menu: Menu, names: Labels, page: Page) -> PageView {
  var buttons = List<ButtonView>()
  for slot, shown in page.slots {
    if shown is some(button) { buttons.push(button_view(menu, names, page, slot, button)) }
  }

  PageView { id: page.id, title: names.title(page.category), buttons }
}

fn button_view(menu: Menu, names: Labels, page: Page, slot: Int, button: Button) -> ButtonView {
  label = names.label(button)
  match button {
    :product(id) => {
      product = names.product(id)
      ButtonView {
        slot,
        kind: :product,
        label,
        product_id: id,
        code: product.code,
        picture: product.picture,
        is_pinned: menu.pinned.has(id),
      }
    }
    :category(id) => ButtonView {
      slot,
      kind: :category,
      label,
      opens_page: first_page(menu.pages, id),
      category_id: id,
    }
    :more => ButtonView { slot, kind: :more, label, opens_page: page_after(menu, page) }
  }
}

fn page_after(menu: Menu, page: Page) -> PageId {
  at = menu.pages.find_where(each => each.id == page.id) else panic("the page is in the menu")
  first_page(menu.pages[at + 1..], page.category)
}

fn first_page(among: [Page], section: CategoryId?) -> PageId {
  (among.first_where(page => page.category == section) else panic("a saved menu is sound")).id
}
