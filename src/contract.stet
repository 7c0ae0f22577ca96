// The terms that the group has agreed with one supplier.
import json { Json }
import ./catalog { Code, Name }
import ./refusal

pub type Money = Decimal(2)
pub type PackPrice = Money where 0 <= it <= 1_000_000

pub type Percentage = Decimal(2)
pub type Percent = Percentage where 0 < it <= 100

// The group buys at least this many usable units of these products together. They may be on
// another of the supplier's contracts, which is how one contract is linked to another.
pub data Volume { products: Products, min_units: MinUnits }
pub type MinUnits = Int where 1 <= it <= 1_000_000_000_000
pub type Products = Set<Code> where it.size >= 1, "can't be empty"

// At least this much of the usable units that the group buys in a category are the supplier's.
pub data Share { category: Code, min_percent: Percent }

pub type Condition = volume(Volume) | share(Share)
pub Condition is Json { tag = :member("type") }

pub type Conditions = List<Condition> where it.size <= 10

// `prices` is the price of a pack of each product.
pub data Tier { name: Name, conditions: Conditions, prices: Map<Code, PackPrice> }

// A percentage of what the group spends on `products`, at the prices of its tier.
pub data Rebate { name: Name, conditions: Conditions, percent: Percent, products: Products }

pub type Tiers = List<Tier> where 1 <= it.size <= 10
pub type Rebates = List<Rebate> where it.size <= 10

// The tiers go from dearest to cheapest.
pub data Contract is Json { name: Name, supplier: Code, tiers: Tiers, rebates: Rebates = [] }

pub fn Contract.products(self) -> List<Code> {
  // The pricing and its claims both call this, so only this claim would notice a mistake in it.
  claim is_permutation(result, @tiers[0].prices.keys())

  @tiers[0].prices.keys()
}

pub fn Contract.conditions(self) -> List<Condition> {
  @tiers.flat_map(tier => tier.conditions) + @rebates.flat_map(rebate => rebate.conditions)
}

// What the proofs of pricing rely on: some tier always applies, and a rebate is only paid on the
// contract's own products.
pub spec fn Contract.is_sound(self) -> Bool {
  @tiers[0].conditions.is_empty() and every rebate in @rebates {
    every product in rebate.products { @tiers[0].prices.has(product) }
  }
}

// A report tells a contract's tiers apart by their names, and its rebates too. This isn't a rule of
// the type, since a contract that's already stored with a repeat still has to open.
pub spec fn Contract.has_distinct_names(self) -> Bool {
  are_distinct(@tiers.map(tier => tier.name)) and are_distinct(@rebates.map(rebate => rebate.name))
}

spec fn are_distinct(names: [Name]) -> Bool {
  every at, name in names {
    every earlier in names[..at] { earlier != name }
  }
}

// Fails unless the terms agree with each other. references.stet tests them against the catalog.
pub fn Contract.check_terms(self) {
  claim if succeeds { @is_sound() and @has_distinct_names() }

  check_names(@tiers.map(tier => tier.name), "tiers")
  check_names(@rebates.map(rebate => rebate.name), "rebates")

  base = @tiers[0]
  if not base.conditions.is_empty() {
    fail refusal.at("tiers[0].conditions", "bad_terms", "must be empty, so that some tier applies")
  }

  for at in 1..@tiers.size {
    check_next_tier(@tiers[at - 1], @tiers[at], "tiers[{at}].prices")
  }

  var rebated = Map<Code, Percentage>()
  for at, rebate in @rebates {
    for product in rebate.products {
      field = "rebates[{at}].products.{product}"
      if not base.prices.has(product) { fail refusal.at(field, "bad_terms", "has no price here") }

      edit total = rebated.get_or_insert(product, 0)
      total += rebate.percent
      if total > 100 {
        fail refusal.at(field, "bad_terms", "has rebates of over 100% in all")
      }
    }
  }
}

fn check_names(names: [Name], parent: Str) {
  claim succeeds == are_distinct(names)

  for at, name in names {
    if names[..at].has(name) {
      fail refusal.at("{parent}[{at}].name", "bad_terms", "is the same as an earlier one")
    }
  }
}

fn check_next_tier(previous: Tier, tier: Tier, field: Str) {
  for product, earlier_price in previous.prices {
    price = tier.prices.get(product)
      else fail refusal.at("{field}.{product}", "bad_terms", "is needed in every tier")
    if price > earlier_price {
      fail refusal.at("{field}.{product}", "bad_terms", "can't be higher than in the tier before")
    }
  }

  for product, _ in tier.prices {
    if not previous.prices.has(product) {
      fail refusal.at("{field}.{product}", "bad_terms", "isn't in the tier before")
    }
  }
}
