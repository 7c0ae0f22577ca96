// Why the contracts that are left out change nothing, in a trial or at any step of a sweep.
part of affected_contracts

import ../buying
import ../pricing
import ../standing { Status }
import ../whole_change

pub proof fn unaffected_changes_nothing(
  terms: Contract,
  state: State,
  proposed: Proposal,
  bought: Compared<Purchases>,
) {
  require buying.is_bought_for(bought, state, proposed)
  require not is_affected(terms, proposed.switches, bought)
  claim if terms.is_sound() { whole_change.cents_under(terms, bought) == 0 } by {
    pricing.same_footing_costs_the_same(terms, bought.before, bought.after)
  }

  claim Status.gained.count_in(terms, bought) == 0 and Status.lost.count_in(terms, bought) == 0

  prove every id in terms.products() { bought.before.has_same_packs(bought.after, id) } by {
    buying.unswitched_stays(bought, state, proposed, id)
  }

  standing.same_footing_keeps_its_terms(terms, bought)
}

pub proof fn affected_make_the_whole_change(
  affected: [(Text, Contract)],
  state: State,
  proposed: Proposal,
  bought: Compared<Purchases>,
) {
  require buying.is_bought_for(bought, state, proposed)
  require identical(
    affected,
    state.contracts.entries().filter(row => is_affected(row.1, proposed.switches, bought)),
  )
  claim if state.has_sound_contracts() {
    affected.sum(row => whole_change.cents_under(row.1, bought))
      == whole_change.cents(state, bought)
  }

  claim every status: Status {
    if status is :gained | :lost {
      affected.sum(row => status.count_in(row.1, bought))
        == whole_change.count(status, state, bought)
    }
  }

  prove every row in state.contracts.entries() {
    if not is_affected(row.1, proposed.switches, bought) {
      (not state.has_sound_contracts() or whole_change.cents_under(row.1, bought) == 0)
        and Status.gained.count_in(row.1, bought) == 0
        and Status.lost.count_in(row.1, bought) == 0
    }
  } by {
    unaffected_changes_nothing(row.1, state, proposed, bought)
  }
}

// A step has the proposal's switches, at any percents.
pub proof fn step_affects_no_other(
  terms: Contract,
  state: State,
  proposed: Proposal,
  goods: Goods,
  step: Proposal,
  bought: Compared<Purchases>,
) {
  require buying.is_catalog(goods, state)
  require step.is_like(proposed), buying.is_bought_for(bought, state, step)
  require not could_be_affected(terms, proposed.switches, goods)
  claim not is_affected(terms, step.switches, bought)

  prove every id: Text {
    if is_switched(id, step.switches) { is_switched(id, proposed.switches) }
  }

  prove every condition in terms.conditions() {
    match condition {
      :volume(volume) => every id in volume.products { mentions.has_product(terms, id) }
      :share(share) => mentions.has_category(terms, share.category)
    }
  }

  prove every condition in terms.conditions() {
    threshold.is_unmoved(condition, terms.supplier, bought.before.volumes, bought.after.volumes)
  } by {
    match condition {
      :volume(volume) => prove every id in volume.products.keys() {
        (bought.before.volumes.by_product.get(id) else 0)
          == (bought.after.volumes.by_product.get(id) else 0)
      } by {
        other_volume_stays(:product(id), state, step, bought)
      }
      :share(share) => {
        other_volume_stays(:category(share.category), state, step, bought)
        other_volume_stays(
          :category_and_supplier(share.category, terms.supplier),
          state,
          step,
          bought,
        )
      }
    }
  }
}

// A volume stays the same unless a switched product counts toward it.
proof fn other_volume_stays(
  scope: purchases.Scope,
  state: State,
  step: Proposal,
  bought: Compared<Purchases>,
) {
  require buying.is_bought_for(bought, state, step)
  require every id: Text {
    not (bought.before.goods.is_in(scope, id) and is_switched(id, step.switches))
  }

  claim purchases.volume_of(scope, bought.before.volumes)
    == purchases.volume_of(scope, bought.after.volumes)

  purchases.volume_by_product(bought.before, scope)
  purchases.volume_by_product(bought.after, scope)
  prove every id: Text {
    if bought.before.goods.is_in(scope, id) {
      bought.before.packs_needed(id) == bought.after.packs_needed(id)
    }
  } by {
    buying.unswitched_stays(bought, state, step, id)
    purchases.orders_meet_needs(bought.before, id)
    purchases.orders_meet_needs(bought.after, id)
  }
}
