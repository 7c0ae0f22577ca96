// The terms in which the rule on missing demand is claimed.
part of missing_demand

spec fn is_incomplete(hospital: Int, state: State, bought: Purchases, affected: [Text]) -> Bool {
  not needs_anything(hospital, state, bought) or lacks_a_figure(hospital, state, bought, affected)
}

spec fn needs_anything(hospital: Int, state: State, bought: Purchases) -> Bool {
  any product: Text {
    state.products.row(product) is not none
      and (bought.needs.get(hospital)?.get(product) else 0) > 0
  }
}

spec fn is_unneeded(item: Text, state: State, bought: Purchases, affected: [Text]) -> Bool {
  is_related(item, state, affected) and not is_needed(item, state, bought)
}

// Some hospital needs a related item that this one has no figure for.
spec fn lacks_a_figure(hospital: Int, state: State, bought: Purchases, affected: [Text]) -> Bool {
  any item: Text {
    is_related(item, state, affected)
      and is_needed(item, state, bought)
      and not has_figure(hospital, item, state, bought)
  }
}

spec fn ItemDemand.is_right(self, state: State, bought: Purchases) -> Bool {
  (@units > 0) == is_needed(@item, state, bought) and every at in 0..bought.hospital_count {
    @entered_by.has(at) == has_figure(at, @item, state, bought)
  }
}

spec fn has_figure(hospital: Int, item: Text, state: State, bought: Purchases) -> Bool {
  any product: Text {
    state.products.row(product)?.item == item and bought.needs.get(hospital)?.has(product) == true
  }
}

spec fn is_needed(item: Text, state: State, bought: Purchases) -> Bool {
  any product: Text {
    state.products.row(product)?.item == item
      and any needs in bought.needs { (needs.get(product) else 0) > 0 }
  }
}

spec fn is_related(item: Text, state: State, affected: [Text]) -> Bool {
  state.items.row(item) is some(row) and is_at_stake(row.category, state, affected)
}

spec fn is_at_stake(category: Text, state: State, affected: [Text]) -> Bool {
  any id in affected {
    state.contracts.row(id) is some(terms) and prices_or_measures(terms, category, state)
  }
}

spec fn prices_or_measures(terms: Contract, category: Text, state: State) -> Bool {
  mentions.has_category(terms, category) or any product: Text {
    mentions.has_product(terms, product) and is_in(category, product, state)
  }
}

spec fn is_in(category: Text, product: Text, state: State) -> Bool {
  state.products.row(product) is some(row) and state.items.row(row.item)?.category == category
}

// Warnings that are enough for some contracts are enough for fewer, given the same figures.
pub proof fn fewer_contracts_need_no_more(
  missing: MissingDemand,
  state: State,
  hospitals: [Text],
  ours: Purchases,
  all_ids: [Text],
  theirs: Purchases,
  fewer_ids: [Text],
) {
  require missing.warns_of_all(state, hospitals, ours, all_ids)
  require every id in fewer_ids { all_ids.has(id) }
  require ours.needs.size == theirs.needs.size
  require every at, needs in ours.needs {
    every id: Text { needs.get(id) == theirs.needs[at].get(id) }
  }

  claim missing.warns_of_all(state, hospitals, theirs, fewer_ids)

  prove every item: Text {
    is_needed(item, state, ours) == is_needed(item, state, theirs)
  }

  prove every item: Text {
    if is_related(item, state, fewer_ids) { is_related(item, state, all_ids) }
  }

  prove every at: Int {
    every item: Text {
      has_figure(at, item, state, ours) == has_figure(at, item, state, theirs)
    }
  }

  prove every at: Int {
    needs_anything(at, state, ours) == needs_anything(at, state, theirs)
  }
}
