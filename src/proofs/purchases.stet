// Purchases are built up by hospital. These facts add them up by product instead.
part of purchases

pub proof fn orders_meet_needs(bought: Purchases, product: Text) {
  claim range_list(0, bought.hospital_count).sum(hospital => bought.packs(product, hospital))
    == bought.packs_needed(product)
}

// A sum over a map can be taken over the products in a catalog, if nothing else counts.
pub proof fn sum_over_catalog(counts: Map<Text, Size>, goods: Goods, term: fn(Text, Int) -> Int) {
  require every id, _ in goods.products { term(id, 0) == 0 }
  require every id, count in counts { goods.products.has(id) or term(id, count) == 0 }
  claim counts.entry_list().sum(entry => term(entry.key, entry.value))
    == goods.products.keys().sum(id => term(id, counts.get(id) else 0))

  prove every entry in counts.entry_list() {
    term(entry.key, entry.value) == goods.products.keys()
      .sum(id => if entry.key == id { term(entry.key, entry.value) } else { 0 })
  }

  prove every id in goods.products.keys() {
    term(id, counts.get(id) else 0) == counts.entry_list()
      .sum(entry => if entry.key == id { term(entry.key, entry.value) } else { 0 })
  }

  sum_by_rows_or_columns(
    counts.entry_list(),
    goods.products.keys(),
    (entry, id) => if entry.key == id { term(entry.key, entry.value) } else { 0 },
    entry => term(entry.key, entry.value),
    id => term(id, counts.get(id) else 0),
  )
}

// The usable units that some packs of a product add to a volume.
pub spec fn Goods.units_toward(self, scope: Scope, id: Text, packs: Int) -> Int {
  if @is_in(scope, id) { packs * @pack_units(id) } else { 0 }
}

pub proof fn volume_by_product(bought: Purchases, scope: Scope) {
  claim volume_of(scope, bought.volumes) == bought.goods.products.keys()
    .sum(id => bought.goods.units_toward(scope, id, bought.packs_needed(id)))

  spec goods = bought.goods
  prove every needs in bought.needs {
    goods.units_bought(scope, needs.entry_list()) == goods.products.keys()
      .sum(id => goods.units_toward(scope, id, goods.packs_for(id, needs.get(id) else 0)))
  } by {
    sum_over_catalog(
      needs,
      goods,
      (id, units) => goods.units_toward(scope, id, goods.packs_for(id, units)),
    )
  }

  prove every id in goods.products.keys() {
    goods.units_toward(scope, id, bought.packs_needed(id)) == bought.needs.sum(
      needs => goods.units_toward(scope, id, goods.packs_for(id, needs.get(id) else 0))
    )
  } by {
    sum_scaled(
      bought.needs,
      goods.units_toward(scope, id, 1),
      needs => goods.packs_for(id, needs.get(id) else 0),
      needs => goods.units_toward(scope, id, goods.packs_for(id, needs.get(id) else 0)),
    )
  }

  sum_by_rows_or_columns(
    bought.needs,
    goods.products.keys(),
    (needs, id) => goods.units_toward(scope, id, goods.packs_for(id, needs.get(id) else 0)),
    needs => goods.units_bought(scope, needs.entry_list()),
    id => goods.units_toward(scope, id, bought.packs_needed(id)),
  )
}
