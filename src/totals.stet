// What the whole group buys, and what that costs under a contract. Leaving out who buys what makes
// this quick enough to work out at every step of a sweep.
part proofs/totals

import ./catalog { Code }
import ./contract { Contract, Money, Tier }
import ./pricing
import ./purchases { Goods, Needs, Purchases, Scope, volume_of }
import ./rebate
import ./threshold { Volumes, all_hold }

// The packs of each product that all of the hospitals buy.
pub type Packs = Map<Text, Size>

pub fn add_hospital(edit packs: Packs, needs: Needs, goods: Goods) {
  claim every id: Text {
    (packs.get(id) else 0)
      == ((old packs).get(id) else 0) + goods.packs_for(id, needs.get(id) else 0)
  }

  for id, units in needs {
    invariant every other: Text {
      (packs.get(other) else 0)
        == ((old packs).get(other) else 0)
          + if _rest.has(other) { 0 } else { goods.packs_for(other, needs.get(other) else 0) }
    }

    count = goods.product(id).packs_for(units)
    prove count == goods.packs_for(id, units)
    packs.get_or_insert(id, 0) += count
  }
}

// Changes the orders of a hospital that was added with these needs. It still rounds up by itself.
pub fn shift_hospital(edit packs: Packs, needs: Needs, shifts: Map<Text, Int>, goods: Goods) {
  claim every id: Text {
    (packs.get(id) else 0)
      == ((old packs).get(id) else 0) + extra_packs(id, needs, shifts.get(id) else 0, goods)
  }

  for id, shift in shifts {
    invariant every other: Text {
      (packs.get(other) else 0)
        == ((old packs).get(other) else 0)
          + if _rest.has(other) {
            0
          } else {
            extra_packs(other, needs, shifts.get(other) else 0, goods)
          }
    }

    (product, units) = (goods.product(id), needs.get(id) else 0)
    extra = product.packs_for(units + shift) - product.packs_for(units)
    prove extra == extra_packs(id, needs, shift, goods)
    packs.get_or_insert(id, 0) += extra
  }
}

pub spec fn extra_packs(id: Text, needs: Needs, shift: Int, goods: Goods) -> Int {
  units = needs.get(id) else 0
  goods.packs_for(id, units + shift) - goods.packs_for(id, units)
}

// Which hospitals are members doesn't change what the group pays, so long as one of them is.
pub type Totals {
  pub readonly has_members: Bool,
  pub readonly packs: Packs,
  volumes: Volumes,
  pub readonly goods: ProofOnly<Goods>,
}
  claim every scope: Scope {
    volume_of(scope, @volumes) == units_in(scope, @packs.entry_list(), @goods)
  }

spec fn units_in(scope: Scope, packs: [MapEntry<Text, Size>], goods: Goods) -> Int {
  packs.sum(entry => if goods.is_in(scope, entry.key) {
    entry.value * goods.pack_units(entry.key)
  } else {
    0
  })
}

// These are the totals of those purchases.
pub spec fn Totals.sums_up(self, bought: Purchases) -> Bool {
  @goods.agrees_with(bought.goods)
    and @has_members == bought.has_members()
    and every id: Text { (@packs.get(id) else 0) == bought.packs_needed(id) }
}

pub fn Totals.new(has_members: Bool, take packs: Packs, goods: Goods) -> Totals {
  claim identical(result.packs, old packs) and identical(result.goods, goods)
  claim result.has_members == has_members

  var volumes = Volumes {}
  for id, count in packs {
    spec done = packs.entry_list()[..packs.size - _rest.size()]

    invariant every scope: Scope { volume_of(scope, volumes) == units_in(scope, done, goods) }

    if count == 0 { continue }
    product = goods.product(id)
    volumes.add(id, goods.category_of(product), product.supplier, count * product.usable_units)
  }

  Totals { has_members, packs, volumes, goods: proof_only(goods) }
}

// Whether the conditions of each of a contract's tiers and rebates hold, and what the group pays
// once it has its rebates.
pub data Outcome { tiers_met: List<Bool>, rebates_met: List<Bool>, cost: Money }

// It's what a trial would find, by pricing each hospital's orders.
pub spec fn Outcome.is_right(self, terms: Contract, bought: Purchases) -> Bool {
  @has_right_terms(terms, bought.volumes) and @cost.units == pricing.net_cents(terms, bought)
}

spec fn Outcome.has_right_terms(self, terms: Contract, volumes: Volumes) -> Bool {
  @tiers_met == terms.tiers.map(tier => all_hold(tier.conditions, terms.supplier, volumes))
    and @rebates_met
      == terms.rebates.map(offer => all_hold(offer.conditions, terms.supplier, volumes))
}

spec fn Totals.spend_on(self, products: [Code], tier: Tier) -> Int {
  products.sum(product => (tier.prices.get(product)?.units else 0) * (@packs.get(product) else 0))
}

spec fn Totals.back_from(self, offer: contract.Rebate, supplier: Code, tier: Tier) -> Int {
  rebate.cents_due(offer, supplier, @volumes, @spend_on(offer.products.keys(), tier), @has_members)
}

spec fn Totals.net_cents(self, terms: Contract) -> Int {
  tier = terms.tiers[pricing.best_tier(terms, @volumes, terms.tiers.size - 1)]
  @spend_on(terms.products(), tier)
    - terms.rebates.sum(offer => @back_from(offer, terms.supplier, tier))
}

pub fn Totals.outcome_of(self, terms: Contract) -> Outcome {
  claim every bought: Purchases {
    if @sums_up(bought) { result.is_right(terms, bought) }
  } by {
    totals_cost_the_same(self, terms, result, bought)
  }

  tiers_met = terms.tiers.map(tier => threshold.are_met(tier.conditions, terms.supplier, @volumes))
  rebates_met =
    terms.rebates.map(offer => threshold.are_met(offer.conditions, terms.supplier, @volumes))

  best = tiers_met.find_last_where(is_met => is_met) else panic("the first tier always applies")
  prove best == pricing.best_tier(terms, @volumes, terms.tiers.size - 1)
  tier = terms.tiers[best]
  var cents = @cents_spent(terms.products(), tier)
  for at, offer in terms.rebates {
    invariant cents
      == @spend_on(terms.products(), tier)
        - terms.rebates[..at].sum(done => @back_from(done, terms.supplier, tier))

    if @has_members and rebates_met[at] {
      cents -= rebate.cents_on(@cents_spent(offer.products.keys(), tier), offer)
    }
  }

  outcome = Outcome { tiers_met, rebates_met, cost: Money.units(cents) }
  prove outcome.has_right_terms(terms, @volumes)
  prove outcome.cost.units == @net_cents(terms)
  outcome
}

fn Totals.cents_spent(self, products: [Code], tier: Tier) -> Int {
  claim result == @spend_on(products, tier)

  products.sum(product => tier.prices[product].units * (@packs.get(product) else 0))
}
