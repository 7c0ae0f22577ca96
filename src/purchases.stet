// The packs that the group buys to meet its demand.
part proofs/purchases

import ./catalog { Product }
import ./threshold { Volumes }

// The usable units that one hospital needs of each product.
pub type Needs = Map<Text, Size>

// The products that can be bought, and each item's category.
pub data Goods { products: Map<Text, Product>, categories_by_item: Map<Text, Text> }

pub fn Goods.product(self, id: Str) -> read Product {
  @products.get(id) else panic("demand is only for products in the catalog")
}

pub fn Goods.category_of(self, product: Product) -> Str {
  @categories_by_item.get(product.item) else panic("an item that's in use is kept")
}

// `hospital` counts from 0, in the order that hospitals were added. A figure of 0 makes an order
// for no packs, which tells it from a figure that was never entered.
pub data Order { hospital: Size, needed_units: Size, packs: Size }

// `is_member` is in that order, and is false for an affiliate. For proofs, `needs` has each
// hospital's too, and `goods` is what they were met from.
pub type Purchases {
  pub readonly hospital_count: Size,
  pub readonly is_member: List<Bool>,
  pub readonly volumes: Volumes,
  orders: Map<Text, List<Order>>,
  pub readonly needs: ProofOnly<List<Needs>>,
  pub readonly goods: ProofOnly<Goods>,
}
  claim @needs.size == @hospital_count and @is_member.size == @hospital_count

  // Each hospital orders the packs that it needs, and no others.
  claim every product: Text {
    every hospital in 0..@hospital_count {
      packs_in(@orders.get(product) else [], hospital)
        == @goods.packs_for(product, @needs[hospital].get(product) else 0)
    }
  }
  claim every product: Text {
    every order in @orders.get(product) else [] { order.hospital < @hospital_count }
  }

  // Each figure has an order, and each order has a figure.
  claim every product: Text {
    every hospital in 0..@hospital_count {
      if @needs[hospital].has(product) {
        any order in @orders.get(product) else [] { order.hospital == hospital }
      }
    }
  }
  claim every product: Text {
    every order in @orders.get(product) else [] {
      @needs.get(order.hospital)?.get(product) == order.needed_units
    }
  }

  // The volumes are the usable units in those packs.
  claim every scope: Scope {
    volume_of(scope, @volumes)
      == @needs.sum(needs => @goods.units_bought(scope, needs.entry_list()))
  }

// What a volume is added up over.
pub spec type Scope = product(Text) | category(Text) | category_and_supplier(Text, Text)

pub spec fn volume_of(scope: Scope, volumes: Volumes) -> Int {
  match scope {
    :product(id) => volumes.by_product.get(id) else 0
    :category(id) => volumes.by_category.get(id) else 0
    :category_and_supplier(id, supplier) =>
      volumes.by_category_and_supplier.get((id, supplier)) else 0
  }
}

pub spec fn Goods.is_in(self, scope: Scope, id: Text) -> Bool {
  product = @products.get(id) else return false
  category = @categories_by_item.get(product.item) else return false
  match scope {
    :product(wanted) => id == wanted
    :category(wanted) => category == wanted
    :category_and_supplier(wanted, supplier) => category == wanted and product.supplier == supplier
  }
}

// They have the same entries, in any order.
pub spec fn Goods.agrees_with(self, other: Goods) -> Bool {
  every id: Text {
    @products.get(id) == other.products.get(id)
      and @categories_by_item.get(id) == other.categories_by_item.get(id)
  }
}

pub spec fn Goods.pack_units(self, id: Text) -> Int {
  claim result >= 1

  @products.get(id)?.usable_units else 1
}

pub spec fn Goods.packs_for(self, id: Text, units: Int) -> Int {
  opaque

  // They're enough, and one pack fewer wouldn't be.
  claim (result - 1) * @pack_units(id) < units <= result * @pack_units(id)

  units.ceil_div(@pack_units(id))
}

pub spec fn Goods.units_bought(self, scope: Scope, needs: [MapEntry<Text, Size>]) -> Int {
  needs.sum(need => if @is_in(scope, need.key) {
    @packs_for(need.key, need.value) * @pack_units(need.key)
  } else {
    0
  })
}

pub spec fn packs_in(orders: [Order], hospital: Int) -> Int {
  orders.sum(order => if order.hospital == hospital { order.packs } else { 0 })
}

pub spec fn Purchases.has_members(self) -> Bool { @is_member.has(true) }

pub spec fn Purchases.packs(self, product: Text, hospital: Int) -> Int {
  packs_in(@orders.get(product) else [], hospital)
}

// The packs of a product that all of the hospitals need.
pub spec fn Purchases.packs_needed(self, product: Text) -> Int {
  @needs.sum(needs => @goods.packs_for(product, needs.get(product) else 0))
}

pub spec fn Purchases.has_same_packs(self, other: Purchases, product: Text) -> Bool {
  every hospital in 0..@hospital_count {
    @packs(product, hospital) == other.packs(product, hospital)
  }
}

pub fn Purchases.new(goods: Goods) -> Purchases {
  claim result.hospital_count == 0 and identical(result.goods, goods)

  Purchases {
    hospital_count: 0,
    is_member: [],
    volumes: Volumes {},
    orders: Map(),
    needs: proof_only([]),
    goods: proof_only(goods),
  }
}

// Hospitals don't share packs, and the spare units in a last pack count toward thresholds too.
pub fn Purchases.add_hospital(edit self, is_member: Bool, needs: Needs, goods: Goods) {
  proved require identical(goods, @goods)
  claim identical(@needs, old @needs + [needs]) and identical(@goods, old @goods)
  claim @is_member == old @is_member + [is_member]

  order_packs(edit @orders, edit @volumes, @hospital_count, needs, goods)
  @hospital_count += 1
  @is_member.push(is_member)
  @needs = proof_only(@needs + [needs])
}

fn order_packs(
  edit orders: Map<Text, List<Order>>,
  edit volumes: Volumes,
  hospital: Size,
  needs: Needs,
  goods: Goods,
) {
  claim every id: Text {
    is_ordered(
      orders.get(id) else [],
      (old orders).get(id) else [],
      hospital,
      needs.get(id),
      goods.packs_for(id, needs.get(id) else 0),
    )
  }

  claim every scope: Scope {
    volume_of(scope, volumes)
      == volume_of(scope, old volumes) + goods.units_bought(scope, needs.entry_list())
  }

  for id, units in needs {
    spec done = needs.entry_list()[..needs.size - _rest.size()]

    invariant every other: Text {
      is_ordered(
        orders.get(other) else [],
        (old orders).get(other) else [],
        hospital,
        if _rest.has(other) { none } else { needs.get(other) },
        goods.packs_for(other, needs.get(other) else 0),
      )
    }

    invariant every scope: Scope {
      volume_of(scope, volumes) == volume_of(scope, old volumes) + goods.units_bought(scope, done)
    }

    product = goods.product(id)
    category = goods.category_of(product)
    packs = product.packs_for(units)
    prove packs == goods.packs_for(id, units)
    orders.get_or_insert(id, []).push(Order { hospital, needed_units: units, packs })
    if packs > 0 {
      volumes.add(id, category, product.supplier, packs * product.usable_units)
    }
  }
}

// `now` is `was` with the hospital's order added, if it has a figure.
spec fn is_ordered(now: [Order], was: [Order], hospital: Int, figure: Size?, packs: Int) -> Bool {
  units = figure else return now == was
  now.last() is some(last)
    and last.hospital == hospital
    and last.needed_units == units
    and last.packs == packs
    and now == was + [last]
}

pub fn Purchases.orders_of(self, product: Str) -> [Order] { @orders.get(product) else return [] }

pub fn Purchases.total_packs(self, product: Str) -> Int {
  @orders_of(product).sum(order => order.packs)
}

pub fn Purchases.packs_by_hospital(self, product: Str) -> List<Int> {
  claim result.size == @hospital_count
  claim every hospital, packs in result { packs == @packs(product, hospital) }

  var packs = List.filled(@hospital_count, 0)
  for order in @orders_of(product) { packs[order.hospital] += order.packs }
  packs
}
