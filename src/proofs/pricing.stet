// The facts about bills that the proof of the net change rests on.
part of pricing

pub proof fn hospitals_make_up_a_bill(billed: Bill) {
  claim range_list(0, billed.spends.size).sum(hospital => billed.net_cents_of(hospital))
    == billed.net_cents()

  spec hospitals = range_list(0, billed.spends.size)

  sum_by_rows_or_columns(
    billed.payouts,
    hospitals,
    (payout, hospital) => payout.shares.get(hospital)?.units else 0,
    payout => payout.amount.units,
    hospital => billed.payouts.sum(payout => payout.shares.get(hospital)?.units else 0),
  )
}

// The same packs are bought under the contract, and the same conditions hold.
pub spec fn has_same_footing(terms: Contract, before: Purchases, after: Purchases) -> Bool {
  before.hospital_count == after.hospital_count
    and before.has_members() == after.has_members()
    and (every product in terms.products() { before.has_same_packs(after, product) })
    and every condition in terms.conditions() {
      holds_after_losing(condition, terms.supplier, before.volumes, 0)
        == holds_after_losing(condition, terms.supplier, after.volumes, 0)
    }
}

pub proof fn same_footing_costs_the_same(terms: Contract, before: Purchases, after: Purchases) {
  require terms.is_sound(), has_same_footing(terms, before, after)
  claim net_cents(terms, before) == net_cents(terms, after)

  prove every tier in terms.tiers {
    all_hold(tier.conditions, terms.supplier, before.volumes)
      == all_hold(tier.conditions, terms.supplier, after.volumes)
  }

  spec at = best_tier(terms, before.volumes, terms.tiers.size - 1)
  prove at == best_tier(terms, after.volumes, terms.tiers.size - 1)
  spec tier = terms.tiers[at]
  same_packs_cost_the_same(terms.products(), tier, before, after)
  prove every offer in terms.rebates {
    cents_back(offer, terms.supplier, tier, before)
      == cents_back(offer, terms.supplier, tier, after)
  } by {
    prove all_hold(offer.conditions, terms.supplier, before.volumes)
      == all_hold(offer.conditions, terms.supplier, after.volumes)
    same_packs_cost_the_same(offer.products.keys(), tier, before, after)
  }
}

proof fn same_packs_cost_the_same(
  products: [Code],
  tier: Tier,
  before: Purchases,
  after: Purchases,
) {
  require before.hospital_count == after.hospital_count
  require every product in products { before.has_same_packs(after, product) }
  claim cents_spent(products, tier, before) == cents_spent(products, tier, after)

  prove every hospital in 0..before.hospital_count {
    cents_spent_by(hospital, products, tier, before)
      == cents_spent_by(hospital, products, tier, after)
  }
}

// What the group spends depends only on how many packs it buys in all.
pub spec fn group_cents(products: [Code], tier: Tier, bought: Purchases) -> Int {
  products.sum(product => (tier.prices.get(product)?.units else 0) * bought.packs_needed(product))
}

proof fn spends_make_up_the_group(products: [Code], tier: Tier, bought: Purchases) {
  claim cents_spent(products, tier, bought).sum() == group_cents(products, tier, bought)

  spec hospitals = range_list(0, bought.hospital_count)
  prove every product in products {
    (tier.prices.get(product)?.units else 0) * bought.packs_needed(product) == hospitals.sum(
      hospital => (tier.prices.get(product)?.units else 0) * bought.packs(product, hospital)
    )
  } by {
    purchases.orders_meet_needs(bought, product)
  }

  sum_by_rows_or_columns(
    products,
    hospitals,
    (product, hospital) => (tier.prices.get(product)?.units else 0)
      * bought.packs(product, hospital),
    product => (tier.prices.get(product)?.units else 0) * bought.packs_needed(product),
    hospital => cents_spent_by(hospital, products, tier, bought),
  )
}

pub proof fn net_cents_by_product(terms: Contract, bought: Purchases) {
  spec tier = terms.tiers[best_tier(terms, bought.volumes, terms.tiers.size - 1)]
  claim net_cents(terms, bought)
    == group_cents(terms.products(), tier, bought) - terms.rebates.sum(
      offer => rebate.cents_due(
        offer,
        terms.supplier,
        bought.volumes,
        group_cents(offer.products.keys(), tier, bought),
        bought.has_members(),
      )
    )

  spec best = terms.tiers[best_tier(terms, bought.volumes, terms.tiers.size - 1)]
  spends_make_up_the_group(terms.products(), best, bought)
}

pub proof fn affiliate_gets_nothing(
  billed: Bill,
  terms: Contract,
  bought: Purchases,
  hospital: Int,
) {
  require billed.is_right(terms, bought), bought.is_member.get(hospital) == false
  claim billed.rebates_of(hospital) == 0
}

pub proof fn same_orders_spend_the_same(
  terms: Contract,
  was: Bill,
  now: Bill,
  ours: Purchases,
  theirs: Purchases,
) {
  require was.is_right(terms, ours), now.is_right(terms, theirs)
  require ours.hospital_count == theirs.hospital_count
  require every product: Text { ours.has_same_packs(theirs, product) }
  require every tier in terms.tiers {
    all_hold(tier.conditions, terms.supplier, ours.volumes)
      == all_hold(tier.conditions, terms.supplier, theirs.volumes)
  }

  claim was.tier == now.tier and was.spends == now.spends

  same_packs_cost_the_same(terms.products(), terms.tiers[was.tier], ours, theirs)
}
