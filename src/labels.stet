// What the catalog calls the things on a menu.
import server/db { Tx }
import ./access { Category, Product }
import ./layout/pages { Button, CategoryId, Page, ProductId }

pub type Labels { products: Map<ProductId, Product>, categories: Map<CategoryId, Text> }

// Reads the labels of the buttons on these pages.
pub fn load(edit tx: Tx, shown: [Page]) -> Labels {
  slots = shown.flat_map(page => copy page.slots)
  product_ids = slots.filter_map(slot => if slot is some(:product(id)) { some(id) } else { none })
  category_ids = slots.filter_map(slot => if slot is some(:category(id)) { some(id) } else { none })
  products = tx.all<Product>("select * from {access.products()} where id = any({product_ids})")
  categories =
    tx.all<Category>("select * from {access.categories()} where id = any({category_ids})")
  Labels {
    products: Map.of(products, product => (ProductId(product.id.value), product)),
    categories: Map.of(categories, category => (CategoryId(category.id.value), category.name)),
  }
}

pub fn Labels.product(self, id: ProductId) -> read Product {
  @products.get(id) else panic("a product outlasts its buttons")
}

pub fn Labels.label(self, button: Button) -> Text {
  match button {
    :product(id) => @product(id).name
    :category(id) => @title(id)
    :more => "More"
  }
}

pub fn Labels.title(self, section: CategoryId?) -> Text {
  id = section else return "Home"
  @categories.get(id) else panic("a category outlasts its buttons")
}
