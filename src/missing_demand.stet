// The demand that a trial may be missing. A forfeited rebate looks free if nobody has entered the
// demand that it's paid on, so the report says where it found none.
import ./state { State }
import ./trial { Trial }

// `items` are those in a category that an affected contract prices or measures.
pub data MissingDemand { hospitals: List<Text>, items: List<Text> }

pub fn of(state: State, tried: Trial) -> MissingDemand {
  var buying = Set<Size>(), bought_items = Set<Text>()
  for row in state.products.all() {
    orders = tried.bought.before.orders_of(row.key())
    if not orders.is_empty() { bought_items.add(row.value().item) }
    for order in orders { buying.add(order.hospital) }
  }

  var missing = MissingDemand { hospitals: [], items: [] }
  for at, id in tried.hospitals {
    if not buying.has(at) { missing.hospitals.push(id) }
  }

  categories = categories_at_stake(state, tried)
  for row in state.items.all() {
    if categories.has(row.value().category) and not bought_items.has(row.key()) {
      missing.items.push(row.key())
    }
  }

  missing
}

fn categories_at_stake(state: State, tried: Trial) -> Set<Text> {
  var categories = Set<Text>(), products = Set<Text>()
  for repriced in tried.contracts {
    for product in repriced.terms.products() { products.add(product) }
    for condition in repriced.terms.conditions() {
      match condition {
        :volume(volume) => for product in volume.products { products.add(product) }
        :share(share) => categories.add(share.category)
      }
    }
  }

  for id in products {
    product = state.products.get(id) else panic("a product that's in use is kept")
    item = state.items.get(product.item) else panic("an item that's in use is kept")
    categories.add(item.category)
  }

  categories
}
