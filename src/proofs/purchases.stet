// Purchases are built up by hospital. These facts add them up by product instead.
part of purchases

pub proof fn orders_meet_needs(bought: Purchases, product: Text) {
  claim range_list(0, bought.hospital_count).sum(hospital => bought.packs(product, hospital))
    == bought.packs_needed(product)
}

// A sum over a map can be taken over the products in a catalog, if nothing else counts.
pub proof fn sum_over_catalog(counts: Map<Text, Size>, goods: Goods, term: fn(Text, Int) -> Int) {
  require every id, _ in goods.products { term(id, 0) == 0 }
  require every id, count in counts { goods.products.has(id) or term(id, count) == 0 }
  claim counts.entry_list().sum(entry => term(entry.key, entry.value))
    == goods.products.keys().sum(id => term(id, counts.get(id) else 0))

  prove every entry in counts.entry_list() {
    term(entry.key, entry.value) == goods.products.keys()
      .sum(id => if entry.key == id { term(entry.key, entry.value) } else { 0 })
  }

  prove every id in goods.products.keys() {
    term(id, counts.get(id) else 0) == counts.entry_list()
      .sum(entry => if entry.key == id { term(entry.key, entry.value) } else { 0 })
  }

  sum_by_rows_or_columns(
    counts.entry_list(),
    goods.products.keys(),
    (entry, id) => if entry.key == id { term(entry.key, entry.value) } else { 0 },
    entry => term(entry.key, entry.value),
    id => term(id, counts.get(id) else 0),
  )
}

// The usable units that some packs of a product add to a volume.
pub spec fn Goods.units_toward(self, scope: Scope, id: Text, packs: Int) -> Int {
  if @is_in(scope, id) { packs * @pack_units(id) } else { 0 }
}

pub proof fn volume_by_product(bought: Purchases, scope: Scope) {
  claim volume_of(scope, bought.volumes) == bought.goods.products.keys()
    .sum(id => bought.goods.units_toward(scope, id, bought.packs_needed(id)))

  spec goods = bought.goods
  prove every needs in bought.needs {
    goods.units_bought(scope, needs.entry_list()) == goods.products.keys()
      .sum(id => goods.units_toward(scope, id, goods.packs_for(id, needs.get(id) else 0)))
  } by {
    sum_over_catalog(
      needs,
      goods,
      (id, units) => goods.units_toward(scope, id, goods.packs_for(id, units)),
    )
  }

  prove every id in goods.products.keys() {
    goods.units_toward(scope, id, bought.packs_needed(id)) == bought.needs.sum(
      needs => goods.units_toward(scope, id, goods.packs_for(id, needs.get(id) else 0))
    )
  } by {
    sum_scaled(
      bought.needs,
      goods.units_toward(scope, id, 1),
      needs => goods.packs_for(id, needs.get(id) else 0),
      needs => goods.units_toward(scope, id, goods.packs_for(id, needs.get(id) else 0)),
    )
  }

  sum_by_rows_or_columns(
    bought.needs,
    goods.products.keys(),
    (needs, id) => goods.units_toward(scope, id, goods.packs_for(id, needs.get(id) else 0)),
    needs => goods.units_bought(scope, needs.entry_list()),
    id => goods.units_toward(scope, id, bought.packs_needed(id)),
  )
}

// They may differ in which hospitals are members.
pub spec fn Purchases.has_same_needs(self, other: Purchases) -> Bool {
  @goods.agrees_with(other.goods)
    and @hospital_count == other.hospital_count
    and every at in 0..@hospital_count {
      every id: Text {
        (@needs[at].get(id) else 0) == (other.needs[at].get(id) else 0)
      }
    }
}

pub proof fn same_needs_take_the_same_packs(ours: Purchases, theirs: Purchases, id: Text) {
  require ours.has_same_needs(theirs)
  claim ours.has_same_packs(theirs, id)

  prove ours.goods.pack_units(id) == theirs.goods.pack_units(id)
}

pub proof fn same_needs_have_the_same_volume(ours: Purchases, theirs: Purchases, scope: Scope) {
  require ours.has_same_needs(theirs)
  claim volume_of(scope, ours.volumes) == volume_of(scope, theirs.volumes)

  spec goods = ours.goods
  prove every at in 0..ours.hospital_count {
    goods.units_bought(scope, ours.needs[at].entry_list())
      == theirs.goods.units_bought(scope, theirs.needs[at].entry_list())
  } by {
    same_needs_buy_the_same(ours.needs[at], theirs.needs[at], goods, theirs.goods, scope)
  }
}

proof fn same_needs_buy_the_same(
  ours: Needs,
  theirs: Needs,
  goods: Goods,
  other: Goods,
  scope: Scope,
) {
  require goods.agrees_with(other)
  require every id: Text { (ours.get(id) else 0) == (theirs.get(id) else 0) }
  claim goods.units_bought(scope, ours.entry_list())
    == other.units_bought(scope, theirs.entry_list())

  prove every entry in theirs.entry_list() {
    goods.packs_for(entry.key, entry.value) == other.packs_for(entry.key, entry.value)
  } by {
    prove goods.pack_units(entry.key) == other.pack_units(entry.key)
  }

  prove other.units_bought(scope, theirs.entry_list())
    == goods.units_bought(scope, theirs.entry_list())

  sum_over_catalog(
    ours,
    goods,
    (id, units) => goods.units_toward(scope, id, goods.packs_for(id, units)),
  )
  sum_over_catalog(
    theirs,
    goods,
    (id, units) => goods.units_toward(scope, id, goods.packs_for(id, units)),
  )
}
