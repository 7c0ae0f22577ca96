// The packs that the group buys to meet its demand.
import ./catalog { Product }
import ./threshold { Volumes }

// The usable units that one hospital needs of each product.
pub type Needs = Map<Text, Size>

// `hospital` counts from 0, in the order that hospitals were added.
pub data Order { hospital: Size, packs: Size }

pub type Purchases {
  pub readonly hospital_count: Size,
  pub readonly volumes: Volumes,
  orders: Map<Text, List<Order>>,
}

pub fn Purchases.new() -> Purchases {
  Purchases { hospital_count: 0, volumes: Volumes {}, orders: Map() }
}

// Hospitals don't share packs, and the spare units in a last pack count toward thresholds too.
pub fn Purchases.add_hospital(
  edit self,
  needs: Needs,
  products: Map<Text, Product>,
  categories_by_item: Map<Text, Text>,
) {
  for id, units in needs {
    if units == 0 { continue }

    product = products.get(id) else panic("demand is only for products in the catalog")
    category = categories_by_item.get(product.item) else panic("an item that's in use is kept")
    packs = product.packs_for(units)
    @orders.get_or_insert(id, []).push(Order { hospital: @hospital_count, packs })
    @volumes.add(id, category, product.supplier, packs * product.usable_units)
  }

  @hospital_count += 1
}

pub fn Purchases.orders_of(self, product: Str) -> [Order] { @orders.get(product) else return [] }

pub fn Purchases.packs_by_hospital(self, product: Str) -> List<Int> {
  var packs = List.filled(@hospital_count, 0)
  for order in @orders_of(product) { packs[order.hospital] = order.packs }
  packs
}
