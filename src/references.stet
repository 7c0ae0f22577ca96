// Tests that a row fits with those already stored, so that a refusal can name the field at fault.
import ./catalog { Item, Product }
import ./refusal
import ./state { State }

pub fn check_item(state: State, item: Item) {
  if not state.categories.has(item.category) { fail refusal.unknown("category") }
}

pub fn check_product(state: State, product: Product) {
  if not state.items.has(product.item) { fail refusal.unknown("item") }
  if not state.suppliers.has(product.supplier) { fail refusal.unknown("supplier") }
}
