// Why a contract on the same footing gains and loses nothing.
part of standing

import ../pricing

pub proof fn same_footing_keeps_its_terms(terms: Contract, bought: Compared<Purchases>) {
  require pricing.has_same_footing(terms, bought.before, bought.after)
  claim Status.gained.count_in(terms, bought) == 0 and Status.lost.count_in(terms, bought) == 0

  prove every tier in terms.tiers {
    all_hold(tier.conditions, terms.supplier, bought.before.volumes)
      == all_hold(tier.conditions, terms.supplier, bought.after.volumes)
  }

  prove every offer in terms.rebates {
    all_hold(offer.conditions, terms.supplier, bought.before.volumes)
      == all_hold(offer.conditions, terms.supplier, bought.after.volumes)
  }
}
