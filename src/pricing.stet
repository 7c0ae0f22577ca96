// What the group pays under one contract, and what it gets back.
import ./catalog { Code }
import ./contract { Contract, PackPrice, Rebate, Tier }
import ./purchases { Order, Purchases, packs_in }
import ./rebate { Payout, Spend, in_cents }
import ./threshold { Volumes, all_hold }

// `tier` is a position in the contract's tiers. `spends` has an amount for each hospital, and
// `payouts` has one for each of the contract's rebates.
pub data Bill { tier: Size, spends: List<Spend>, payouts: List<Payout> }

pub fn bill(terms: Contract, bought: Purchases) -> Bill {
  spec named_tier = terms.tiers[result.tier]
  claim is_best_earned(result.tier, terms, bought.volumes)
  claim in_cents(result.spends) == cents_spent(terms.products(), named_tier, bought)
  claim result.payouts.size == terms.rebates.size
  claim every at, payout in result.payouts {
    is_paid(payout, terms.rebates[at], terms.supplier, named_tier, bought)
  }

  claim every at, payout in result.payouts {
    payout.amount == 0 or all_hold(terms.rebates[at].conditions, terms.supplier, bought.volumes)
  }

  tier = earned_tier(terms, bought.volumes)
  var payouts = List<Payout>()
  for offer in terms.rebates {
    spends = spends_on(offer.products.keys(), terms.tiers[tier], bought)
    payouts.push(rebate.pay(offer, terms.supplier, bought.volumes, spends))
  }

  Bill { tier, spends: spends_on(terms.products(), terms.tiers[tier], bought), payouts }
}

// What each hospital pays for its packs of these products.
spec fn cents_spent(products: [Code], tier: Tier, bought: Purchases) -> [Int] {
  range_list(0, bought.hospital_count)
    .map(hospital => cents_spent_by(hospital, products, tier, bought))
}

spec fn cents_spent_by(hospital: Int, products: [Code], tier: Tier, bought: Purchases) -> Int {
  products.sum(
    product => (tier.prices.get(product)?.units else 0) * bought.packs(product, hospital)
  )
}

// A rebate is paid on its own products, and shared by what each hospital spends on those.
spec fn is_paid(
  payout: Payout,
  offer: Rebate,
  supplier: Code,
  tier: Tier,
  bought: Purchases,
) -> Bool {
  spent = cents_spent(offer.products.keys(), tier, bought)
  payout.amount.units == rebate.cents_due(offer, supplier, bought.volumes, spent.sum())
    and payout.is_shared_by(spent)
}

// The first tier has no conditions, which `Contract.check_terms` sees to.
spec fn is_best_earned(tier: Int, terms: Contract, volumes: Volumes) -> Bool {
  0 <= tier < terms.tiers.size
    and (tier == 0 or all_hold(terms.tiers[tier].conditions, terms.supplier, volumes))
    and every later in tier + 1..terms.tiers.size {
      not all_hold(terms.tiers[later].conditions, terms.supplier, volumes)
    }
}

fn earned_tier(terms: Contract, volumes: Volumes) -> Size {
  claim is_best_earned(result, terms, volumes)

  for at in reverse 1..terms.tiers.size {
    if threshold.are_met(terms.tiers[at].conditions, terms.supplier, volumes) { return at }
  }

  0
}

fn spends_on(products: [Code], tier: Tier, bought: Purchases) -> List<Spend> {
  claim in_cents(result) == cents_spent(products, tier, bought)

  var spends = List.filled(bought.hospital_count, Spend(0))
  for at, product in products {
    invariant spends.size == bought.hospital_count
    invariant every hospital, spend in spends {
      spend.units == cents_spent_by(hospital, products[..at], tier, bought)
    }

    price = tier.prices.get(product) else panic("each tier prices all of a contract's products")
    add_orders(edit spends, price, bought.orders_of(product))
  }

  spends
}

fn add_orders(edit spends: [Spend], price: PackPrice, orders: [Order]) {
  claim every hospital, spend in spends {
    spend.units == (old spends)[hospital].units + price.units * packs_in(orders, hospital)
  }

  for at, order in orders {
    invariant every hospital, spend in spends {
      spend.units == (old spends)[hospital].units + price.units * packs_in(orders[..at], hospital)
    }

    spends[order.hospital] += price * order.packs
  }
}
