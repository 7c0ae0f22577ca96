// Why the group's totals give the same outcome as each hospital's orders do.
part of totals

proof fn totals_have_the_same_volume(summed: Totals, bought: Purchases, scope: Scope) {
  require summed.sums_up(bought)
  claim volume_of(scope, summed.volumes) == volume_of(scope, bought.volumes)

  spec goods = bought.goods
  purchases.volume_by_product(bought, scope)
  prove units_in(scope, summed.packs.entry_list(), summed.goods)
    == summed.packs.entry_list().sum(entry => goods.units_toward(scope, entry.key, entry.value))
  purchases.sum_over_catalog(
    summed.packs,
    goods,
    (id, count) => goods.units_toward(scope, id, count),
  )
}

proof fn totals_meet_the_same(
  summed: Totals,
  bought: Purchases,
  conditions: [contract.Condition],
  supplier: Code,
) {
  require summed.sums_up(bought)
  claim all_hold(conditions, supplier, summed.volumes)
    == all_hold(conditions, supplier, bought.volumes)

  prove every condition in conditions {
    threshold.holds_after_losing(condition, supplier, summed.volumes, 0)
      == threshold.holds_after_losing(condition, supplier, bought.volumes, 0)
  } by {
    match condition {
      :volume(volume) => prove every id in volume.products.keys() {
        (summed.volumes.by_product.get(id) else 0) == (bought.volumes.by_product.get(id) else 0)
      } by {
        totals_have_the_same_volume(summed, bought, :product(id))
      }
      :share(share) => {
        totals_have_the_same_volume(summed, bought, :category(share.category))
        totals_have_the_same_volume(
          summed,
          bought,
          :category_and_supplier(share.category, supplier),
        )
      }
    }
  }
}

proof fn totals_cost_the_same(
  summed: Totals,
  terms: Contract,
  outcome: Outcome,
  bought: Purchases,
) {
  require summed.sums_up(bought)
  require outcome.has_right_terms(terms, summed.volumes)
    and outcome.cost.units == summed.net_cents(terms)
  claim outcome.is_right(terms, bought)

  prove every tier in terms.tiers {
    all_hold(tier.conditions, terms.supplier, summed.volumes)
      == all_hold(tier.conditions, terms.supplier, bought.volumes)
  } by {
    totals_meet_the_same(summed, bought, tier.conditions, terms.supplier)
  }

  prove outcome.has_right_terms(terms, bought.volumes)

  spec at = pricing.best_tier(terms, bought.volumes, terms.tiers.size - 1)
  spec tier = terms.tiers[at]
  prove summed.spend_on(terms.products(), tier)
    == pricing.group_cents(terms.products(), tier, bought)
  prove every offer in terms.rebates {
    summed.back_from(offer, terms.supplier, tier) == rebate.cents_due(
      offer,
      terms.supplier,
      bought.volumes,
      pricing.group_cents(offer.products.keys(), tier, bought),
      bought.has_members(),
    )
  }

  pricing.net_cents_by_product(terms, bought)
}
