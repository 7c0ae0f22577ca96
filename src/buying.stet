// What the whole group buys before and after a proposal's switches.
part proofs/buying

import ./compared { Compared }
import ./proposal { Proposal }
import ./purchases { Goods, Purchases }
import ./state { State }

// What all of the group's hospitals buy, before and after the proposal's switches.
pub spec fn is_bought_for(bought: Compared<Purchases>, state: State, proposed: Proposal) -> Bool {
  follows_demand(bought, state, state.hospitals.entries().map(row => row.0), proposed)
}

// Both sides buy from the catalog as it stands. The first buys what each hospital expects to use,
// and the second what the switches make of that. On both, the hospitals are marked as they're
// stored.
spec fn follows_demand(
  bought: Compared<Purchases>,
  state: State,
  hospitals: [Text],
  proposed: Proposal,
) -> Bool {
  is_catalog(bought.before.goods, state)
    and identical(bought.after.goods, bought.before.goods)
    and bought.before.needs.size == hospitals.size
    and bought.after.needs.size == hospitals.size
    and bought.before.is_member == hospitals.map(id => state.hospitals.row(id)?.affiliate == false)
    and bought.after.is_member == bought.before.is_member
    and every at, hospital in hospitals {
      proposed.expects(
        hospital,
        state.demands.row(hospital)?.units else Map(),
        bought.before.needs[at],
      ) and proposed.moves(hospital, bought.before.needs[at], bought.after.needs[at])
    }
}

pub spec fn is_catalog(goods: Goods, state: State) -> Bool {
  every id: Text {
    goods.products.get(id) == state.products.row(id)
      and goods.categories_by_item.get(id) == state.items.row(id)?.category
  }
}

pub fn buy(state: State, proposed: Proposal) -> Compared<Purchases> {
  claim is_bought_for(result, state, proposed)

  (hospitals, goods) = (state.hospitals.all().keys(), goods_in(state))
  var before = Purchases(goods), after = Purchases(goods)
  for at, hospital in hospitals {
    invariant follows_demand(Compared { before, after }, state, hospitals[..at], proposed)

    needs = proposed.needs_before(hospital, state.demands.get(hospital)?.units else Map())
    is_member = state.is_member(hospital)
    before.add_hospital(is_member, needs, goods)
    after.add_hospital(is_member, proposed.needs_after(hospital, needs), goods)
  }

  Compared { before, after }
}

pub fn goods_in(state: State) -> Goods {
  claim is_catalog(result, state)

  var categories_by_item = Map<Text, Text>()
  for row in state.items.all() { categories_by_item[row.key()] = row.value().category }
  Goods { products: state.products.all().to_map(), categories_by_item }
}
