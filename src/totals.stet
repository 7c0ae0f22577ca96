// What the whole group buys, and what that costs under a contract. Leaving out who buys what makes
// this quick enough to work out at every step of a sweep.
import ./catalog { Code }
import ./contract { Contract, Money, Tier }
import ./purchases { Goods, Needs }
import ./rebate
import ./threshold { Volumes }

// The packs of each product that all of the hospitals buy.
pub type Packs = Map<Text, Size>

pub fn add_hospital(edit packs: Packs, needs: Needs, goods: Goods) {
  for id, units in needs {
    packs.get_or_insert(id, 0) += goods.product(id).packs_for(units)
  }
}

// Changes the orders of a hospital that was added with these needs. It still rounds up by itself.
pub fn shift_hospital(edit packs: Packs, needs: Needs, shifts: Map<Text, Int>, goods: Goods) {
  for id, shift in shifts {
    (product, units) = (goods.product(id), needs.get(id) else 0)
    packs.get_or_insert(id, 0) += product.packs_for(units + shift) - product.packs_for(units)
  }
}

pub type Totals { pub readonly packs: Packs, volumes: Volumes }

pub fn Totals.new(take packs: Packs, goods: Goods) -> Totals {
  var volumes = Volumes {}
  for id, count in packs {
    if count == 0 { continue }
    product = goods.product(id)
    volumes.add(id, goods.category_of(product), product.supplier, count * product.usable_units)
  }

  Totals { packs, volumes }
}

// Whether the conditions of each of a contract's tiers and rebates hold, and what the group pays
// once it has its rebates.
pub data Outcome { tiers_met: List<Bool>, rebates_met: List<Bool>, cost: Money }

pub fn Totals.outcome_of(self, terms: Contract) -> Outcome {
  tiers_met = terms.tiers.map(tier => threshold.are_met(tier.conditions, terms.supplier, @volumes))
  rebates_met =
    terms.rebates.map(offer => threshold.are_met(offer.conditions, terms.supplier, @volumes))

  best = tiers_met.find_last_where(is_met => is_met) else panic("the first tier always applies")
  tier = terms.tiers[best]
  var cents = @cents_spent(terms.products(), tier)
  for at, offer in terms.rebates {
    if rebates_met[at] {
      cents -= rebate.cents_on(@cents_spent(offer.products.keys(), tier), offer)
    }
  }

  Outcome { tiers_met, rebates_met, cost: Money.units(cents) }
}

fn Totals.cents_spent(self, products: [Code], tier: Tier) -> Int {
  products.sum(product => tier.prices[product].units * (@packs.get(product) else 0))
}
