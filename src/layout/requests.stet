// What can be asked of a menu, and why it may be refused. changes.stet carries these out.
import ./pages { Button, ProductId, Spot }

pub type Change =
  | restock  // The range is different.
  | recategorize(ProductId)
  | pin(ProductId, Spot?)          // With no spot, it's pinned where it is.
  | promote(ProductId, slot: Int)  // Head office pins it on the first home page.
  | unpin(ProductId)
  | merge(merged: ProductId, survivor: ProductId)
  | refresh(List<Swap>)

// `forward` is where the deeper button is.
pub data Swap { forward: Spot, back: Spot }

pub type Refusal =
  | not_in_range
  | no_such_slot
  | wrong_category
  | slot_is_fixed
  | too_many_pins
  | pinned_elsewhere
  | bad_swap
  | no_saving

// The product that may move even if it was pinned, since the store has asked for that.
pub fn Change.released_pin(self) -> ProductId? {
  match self {
    :pin(id, some(_)) | :unpin(id) => id
    :pin(_, none) | :promote(_, _) => none
    :restock | :recategorize(_) | :merge(_, _) | :refresh(_) => none
  }
}

// The product that may be at home only because it was pinned there, was in another category, or has
// taken over a merged product's button. So it isn't the one that stood for its category.
pub fn Change.joiner(self) -> Button? {
  match self {
    :unpin(id) | :recategorize(id) | :merge(_, id) => :product(id)
    :restock | :pin(_, _) | :promote(_, _) | :refresh(_) => none
  }
}
