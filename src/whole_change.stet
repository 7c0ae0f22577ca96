// What a switch changes under all of the group's contracts, whether or not they seem to be
// affected. Trials and sweeps are both proved against this.
import ./compared { Compared }
import ./contract { Contract, Money }
import ./pricing
import ./purchases { Purchases }
import ./standing { Status }
import ./state { State }

// How much more the group pays under one contract.
pub spec fn cents_under(terms: Contract, bought: Compared<Purchases>) -> Int {
  pricing.net_cents(terms, bought.after) - pricing.net_cents(terms, bought.before)
}

pub spec fn cents(state: State, bought: Compared<Purchases>) -> Int {
  state.contracts.entries().sum(row => cents_under(row.1, bought))
}

// How many tiers and rebates have this status.
pub spec fn count(status: Status, state: State, bought: Compared<Purchases>) -> Int {
  state.contracts.entries().sum(row => status.count_in(row.1, bought))
}

pub spec fn matches(
  net_change: Money,
  gained_count: Int,
  lost_count: Int,
  state: State,
  bought: Compared<Purchases>,
) -> Bool {
  net_change.units == cents(state, bought)
    and gained_count == count(:gained, state, bought)
    and lost_count == count(:lost, state, bought)
}
