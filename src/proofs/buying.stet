// Why a switch changes the orders of no other product.
part of buying

pub proof fn unswitched_stays(
  bought: Compared<Purchases>,
  state: State,
  proposed: Proposal,
  product: Text,
) {
  require is_bought_for(bought, state, proposed)
  require not proposal.is_switched(product, proposed.switches)
  claim bought.before.has_same_packs(bought.after, product)

  spec hospitals = state.hospitals.entries().map(row => row.0)
  prove every at in 0..hospitals.size {
    (bought.after.needs[at].get(product) else 0) == (bought.before.needs[at].get(product) else 0)
  } by {
    proposal.other_demand_stays(product, bought.before.needs[at], proposed.switches, hospitals[at])
  }
}
