// What the group pays under one contract, and what it gets back.
part proofs/pricing

import ./catalog { Code }
import ./contract { Contract, PackPrice, Rebate, Tier }
import ./purchases { Order, Purchases, packs_in }
import ./rebate { Payout, Spend, in_cents }
import ./threshold { Volumes, all_hold, holds_after_losing }

// `tier` is a position in the contract's tiers. `spends` has an amount for each hospital, and
// `payouts` has one for each of the contract's rebates.
pub type Bill {
  pub readonly tier: Size,
  pub readonly spends: List<Spend>,
  pub readonly payouts: List<Payout>,
}
  claim every payout in @payouts { payout.shares.size == @spends.size }

pub spec fn Bill.net_cents(self) -> Int {
  in_cents(@spends).sum() - @payouts.sum(payout => payout.amount.units)
}

pub spec fn Bill.spend_of(self, hospital: Int) -> Int { @spends.get(hospital)?.units else 0 }

pub spec fn Bill.rebates_of(self, hospital: Int) -> Int {
  @payouts.sum(payout => payout.shares.get(hospital)?.units else 0)
}

pub spec fn Bill.net_cents_of(self, hospital: Int) -> Int {
  @spend_of(hospital) - @rebates_of(hospital)
}

// What a contract costs the group, once its rebates are paid.
pub spec fn net_cents(terms: Contract, bought: Purchases) -> Int {
  opaque
  tier = terms.tiers[best_tier(terms, bought.volumes, terms.tiers.size - 1)]
  cents_spent(terms.products(), tier, bought).sum()
    - terms.rebates.sum(offer => cents_back(offer, terms.supplier, tier, bought))
}

// It names the best tier that's earned, and every amount is at that tier's prices.
pub spec fn Bill.is_right(self, terms: Contract, bought: Purchases) -> Bool {
  if not is_best_earned(@tier, terms, bought.volumes) { return false }
  tier = terms.tiers[@tier]
  in_cents(@spends) == cents_spent(terms.products(), tier, bought)
    and @payouts.size == terms.rebates.size
    and every at, payout in @payouts {
      is_paid(payout, terms.rebates[at], terms.supplier, tier, bought)
    }
}

pub fn bill(terms: Contract, bought: Purchases) -> Bill {
  claim result.is_right(terms, bought)
  claim result.net_cents() == net_cents(terms, bought)
  claim every at, payout in result.payouts {
    payout.amount == 0 or all_hold(terms.rebates[at].conditions, terms.supplier, bought.volumes)
  }

  tier = earned_tier(terms, bought.volumes)
  var payouts = List<Payout>()
  for offer in terms.rebates {
    spends = spends_on(offer.products.keys(), terms.tiers[tier], bought)
    payouts.push(rebate.pay(offer, terms.supplier, bought.volumes, spends, bought.is_member))
  }

  Bill { tier, spends: spends_on(terms.products(), terms.tiers[tier], bought), payouts }
}

// What each hospital pays for its packs of these products.
spec fn cents_spent(products: [Code], tier: Tier, bought: Purchases) -> [Int] {
  range_list(0, bought.hospital_count)
    .map(hospital => cents_spent_by(hospital, products, tier, bought))
}

spec fn cents_spent_by(hospital: Int, products: [Code], tier: Tier, bought: Purchases) -> Int {
  products.sum(
    product => (tier.prices.get(product)?.units else 0) * bought.packs(product, hospital)
  )
}

// A rebate is paid on its own products, and shared by what each member spends on those.
spec fn is_paid(
  payout: Payout,
  offer: Rebate,
  supplier: Code,
  tier: Tier,
  bought: Purchases,
) -> Bool {
  payout.amount.units == cents_back(offer, supplier, tier, bought)
    and payout.is_shared_by(cents_spent(offer.products.keys(), tier, bought), bought.is_member)
}

spec fn cents_back(offer: Rebate, supplier: Code, tier: Tier, bought: Purchases) -> Int {
  spent = cents_spent(offer.products.keys(), tier, bought).sum()
  rebate.cents_due(offer, supplier, bought.volumes, spent, bought.has_members())
}

pub spec fn best_tier(terms: Contract, volumes: Volumes, highest: Int) -> Int {
  require 0 <= highest < terms.tiers.size
  claim 0 <= result <= highest
  claim result == 0 or all_hold(terms.tiers[result].conditions, terms.supplier, volumes)
  claim every later in result + 1..highest + 1 {
    not all_hold(terms.tiers[later].conditions, terms.supplier, volumes)
  }

  if highest == 0 or all_hold(terms.tiers[highest].conditions, terms.supplier, volumes) {
    return highest
  }

  best_tier(terms, volumes, highest - 1)
}

// The first tier has no conditions, which `Contract.check_terms` sees to.
spec fn is_best_earned(tier: Int, terms: Contract, volumes: Volumes) -> Bool {
  0 <= tier < terms.tiers.size
    and (tier == 0 or all_hold(terms.tiers[tier].conditions, terms.supplier, volumes))
    and every later in tier + 1..terms.tiers.size {
      not all_hold(terms.tiers[later].conditions, terms.supplier, volumes)
    }
}

fn earned_tier(terms: Contract, volumes: Volumes) -> Size {
  claim is_best_earned(result, terms, volumes)

  for at in reverse 1..terms.tiers.size {
    if threshold.are_met(terms.tiers[at].conditions, terms.supplier, volumes) { return at }
  }

  0
}

fn spends_on(products: [Code], tier: Tier, bought: Purchases) -> List<Spend> {
  claim in_cents(result) == cents_spent(products, tier, bought)

  var spends = List.filled(bought.hospital_count, Spend(0))
  for at, product in products {
    invariant every hospital, spend in spends {
      spend.units == cents_spent_by(hospital, products[..at], tier, bought)
    }

    price = tier.prices.get(product) else panic("each tier prices all of a contract's products")
    add_orders(edit spends, price, bought.orders_of(product))
  }

  spends
}

fn add_orders(edit spends: [Spend], price: PackPrice, orders: [Order]) {
  claim every hospital, spend in spends {
    spend.units == (old spends)[hospital].units + price.units * packs_in(orders, hospital)
  }

  for at, order in orders {
    invariant every hospital, spend in spends {
      spend.units == (old spends)[hospital].units + price.units * packs_in(orders[..at], hospital)
    }

    spends[order.hospital] += price * order.packs
  }
}
