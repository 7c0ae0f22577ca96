// What the group pays under one contract, and what it gets back.
import ./catalog { Code }
import ./contract { Contract, Tier }
import ./purchases { Purchases }
import ./rebate { Payout, Spend }
import ./threshold { Volumes, all_hold }

// `tier` is a position in the contract's tiers. `spends` has an amount for each hospital, and
// `payouts` has one for each of the contract's rebates.
pub data Bill { tier: Size, spends: List<Spend>, payouts: List<Payout> }

pub fn bill(terms: Contract, bought: Purchases) -> Bill {
  claim is_best_earned(result.tier, terms, bought.volumes)
  claim result.payouts.size == terms.rebates.size
  claim every at, payout in result.payouts {
    payout.amount == 0 or all_hold(terms.rebates[at].conditions, terms.supplier, bought.volumes)
  }

  tier = earned_tier(terms, bought.volumes)
  var payouts = List<Payout>()
  for offer in terms.rebates {
    spends = spends_on(offer.products.keys(), terms.tiers[tier], bought)
    payouts.push(rebate.pay(offer, terms.supplier, bought.volumes, spends))
  }

  Bill { tier, spends: spends_on(terms.products(), terms.tiers[tier], bought), payouts }
}

// The first tier has no conditions, which `Contract.check_terms` sees to.
spec fn is_best_earned(tier: Int, terms: Contract, volumes: Volumes) -> Bool {
  0 <= tier < terms.tiers.size
    and (tier == 0 or all_hold(terms.tiers[tier].conditions, terms.supplier, volumes))
    and every later in tier + 1..terms.tiers.size {
      not all_hold(terms.tiers[later].conditions, terms.supplier, volumes)
    }
}

fn earned_tier(terms: Contract, volumes: Volumes) -> Size {
  claim is_best_earned(result, terms, volumes)

  for at in reverse 1..terms.tiers.size {
    if threshold.are_met(terms.tiers[at].conditions, terms.supplier, volumes) { return at }
  }

  0
}

fn spends_on(products: [Code], tier: Tier, bought: Purchases) -> List<Spend> {
  var spends = List.filled(bought.hospital_count, Spend(0))
  for product in products {
    price = tier.prices.get(product) else panic("each tier prices all of a contract's products")
    for order in bought.orders_of(product) { spends[order.hospital] += price * order.packs }
  }

  spends
}
