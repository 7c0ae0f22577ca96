// The demand that a trial may be missing. A forfeited rebate looks free if nobody has entered the
// demand that it's paid on, so the report says where it found none.
import ./purchases { Purchases }
import ./state { State }
import ./trial { Trial }

// `hospitals` need nothing at all, and no hospital needs `items`. `by_hospital` has the items that
// a hospital has no figure for, though another needs them. An item only counts if it's in a
// category that an affected contract prices or measures.
pub data MissingDemand {
  hospitals: List<Text>,
  items: List<Text>,
  by_hospital: Map<Text, MissingItems>,
}

// `items` has those that the group needs most of, and `count` covers them all.
pub data MissingItems { count: Int, items: List<Text> }

const max_listed_items = 20

// The usable units that the whole group needs of an item, and the hospitals that have a figure.
data ItemDemand { item: Text, units: Size, entered_by: Set<Size> }

pub fn of(state: State, tried: Trial) -> MissingDemand {
  var missing = MissingDemand { hospitals: [], items: [], by_hospital: Map() }
  var needed = List<ItemDemand>()
  for item in related_items(state, tried) {
    entered = demand_for(item, state, tried.bought.before)
    if entered.units > 0 { needed.push(entered) } else { missing.items.push(item) }
  }

  needed.sort_by(entered => (-entered.units, entered.item[..]))
  buying = buying_hospitals(state, tried.bought.before)
  for at, id in tried.hospitals {
    if not buying.has(at) {
      missing.hospitals.push(id)
      continue
    }

    items = missing_at(at, needed)
    if items.count > 0 { missing.by_hospital[id] = items }
  }

  missing
}

fn demand_for(item: Str, state: State, bought: Purchases) -> ItemDemand {
  var entered = ItemDemand { item, units: 0, entered_by: Set() }
  for product in state.products.all_with_key(it => it.item, item).keys() {
    for order in bought.orders_of(product) {
      entered.units += order.needed_units
      entered.entered_by.add(order.hospital)
    }
  }

  entered
}

fn missing_at(hospital: Size, needed: [ItemDemand]) -> MissingItems {
  var missing = MissingItems { count: 0, items: [] }
  for entered in needed {
    if entered.entered_by.has(hospital) { continue }
    missing.count += 1
    if missing.items.size < max_listed_items { missing.items.push(entered.item) }
  }

  missing
}

fn buying_hospitals(state: State, bought: Purchases) -> Set<Size> {
  var buying = Set<Size>()
  for row in state.products.all() {
    for order in bought.orders_of(row.key()) {
      if order.packs > 0 { buying.add(order.hospital) }
    }
  }

  buying
}

fn related_items(state: State, tried: Trial) -> List<Text> {
  categories = categories_at_stake(state, tried)
  var related = List<Text>()
  for row in state.items.all() {
    if categories.has(row.value().category) { related.push(row.key()) }
  }

  related
}

fn categories_at_stake(state: State, tried: Trial) -> Set<Text> {
  var categories = Set<Text>(), products = Set<Text>()
  for repriced in tried.contracts {
    for product in repriced.terms.products() { products.add(product) }
    for condition in repriced.terms.conditions() {
      match condition {
        :volume(volume) => for product in volume.products { products.add(product) }
        :share(share) => categories.add(share.category)
      }
    }
  }

  for id in products {
    product = state.products.get(id) else panic("a product that's in use is kept")
    item = state.items.get(product.item) else panic("an item that's in use is kept")
    categories.add(item.category)
  }

  categories
}
