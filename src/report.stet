// A trial's result, in the form that a buyer is sent.
import json { Json }
import ./contract { Money }
import ./costs { Costs }
import ./trial { Compared, Repriced, Trial }

// Every amount covers the affected contracts alone. The maps are keyed by id.
pub data Report is Json {
  total: Costs,
  hospitals: Map<Text, Costs>,
  contracts: Map<Text, ContractReport>,
}

pub data ContractReport {
  name: Text,
  costs: Costs,
  tier: Compared<Text>,
  rebates: List<RebateReport>,
}

// `shares` leaves out a hospital that gets nothing either way.
pub data RebateReport { name: Text, amount: Compared<Money>, shares: Map<Text, Compared<Money>> }

pub fn of(tried: Trial) -> Report {
  var hospitals = Map<Text, Costs>(), contracts = Map<Text, ContractReport>()
  for at, id in tried.hospitals { hospitals[id] = costs.of_hospital(tried.contracts, at) }
  for repriced in tried.contracts { contracts[repriced.id] = of_contract(tried, repriced) }

  Report { total: costs.of_group(tried.contracts), hospitals, contracts }
}

fn of_contract(tried: Trial, repriced: Repriced) -> ContractReport {
  Repriced { terms, before, after, .. } = repriced
  ContractReport {
    name: terms.name,
    costs: costs.of_group([repriced]),
    tier: Compared { before: terms.tiers[before.tier].name, after: terms.tiers[after.tier].name },
    rebates: List.filled_by(terms.rebates.size, at => of_rebate(tried, repriced, at)),
  }
}

fn of_rebate(tried: Trial, repriced: Repriced, at: Size) -> RebateReport {
  offer = repriced.terms.rebates[at]
  (before, after) = (repriced.before.payouts[at], repriced.after.payouts[at])
  var shares = Map<Text, Compared<Money>>()
  for hospital, id in tried.hospitals {
    share = Compared { before: before.shares[hospital], after: after.shares[hospital] }
    if share.before != 0 or share.after != 0 { shares[id] = share }
  }

  RebateReport {
    name: offer.name,
    amount: Compared { before: before.amount, after: after.amount },
    shares,
  }
}
