// Why a step that's worked out from the baseline has the same effect as its trial.
part of baseline

proof fn buys_what_a_trial_does(
  start: Baseline,
  step: Proposal,
  summed: Totals,
  bought: Compared<Purchases>,
) {
  require step.is_like(start.proposed), start.is_shifted(summed, step)
  require buying.is_bought_for(bought, start.state, step)
  claim start.before.sums_up(bought.before) and summed.sums_up(bought.after)

  prove every id: Text {
    packs_before(id, start.hospitals, start.goods) == bought.before.packs_needed(id)
      and packs_before(id, start.hospitals, start.goods)
          + extra_packs(id, start.hospitals, step, start.goods)
        == bought.after.packs_needed(id)
  } by {
    buys_the_same_of(id, start, step, bought)
  }
}

proof fn buys_the_same_of(id: Text, start: Baseline, step: Proposal, bought: Compared<Purchases>) {
  require step.is_like(start.proposed), buying.is_bought_for(bought, start.state, step)
  claim packs_before(id, start.hospitals, start.goods) == bought.before.packs_needed(id)
  claim packs_before(id, start.hospitals, start.goods)
      + extra_packs(id, start.hospitals, step, start.goods)
    == bought.after.packs_needed(id)

  spec goods = start.goods
  prove every units: Int {
    goods.packs_for(id, units) == bought.before.goods.packs_for(id, units)
  }

  prove every at, hospital in start.hospitals {
    every product: Text {
      hospital.needs.get(product) == bought.before.needs[at].get(product)
    }
  }

  prove every at, hospital in start.hospitals {
    (bought.after.needs[at].get(id) else 0)
      == (hospital.needs.get(id) else 0)
        + proposal.shift_of(id, step.switches, hospital.id, hospital.needs)
  } by {
    proposal.same_needs_shift_alike(
      id,
      step.switches,
      hospital.id,
      hospital.needs,
      bought.before.needs[at],
    )
  }

  prove start.hospitals.map(
    hospital => goods.packs_for(id, hospital.needs.get(id) else 0)
      + hospital.extra_packs(id, step, goods)
  ) == bought.after.needs.map(needs => bought.after.goods.packs_for(id, needs.get(id) else 0))
}

proof fn its_contracts_are_enough(start: Baseline, step: Proposal, bought: Compared<Purchases>) {
  require step.is_like(start.proposed), buying.is_bought_for(bought, start.state, step)
  require start.state.has_sound_contracts()
  claim start.contracts.sum(row => whole_change.cents_under(row.1, bought))
    == whole_change.cents(start.state, bought)
  claim start.contracts.sum(row => Status.gained.count_in(row.1, bought))
    == whole_change.count(:gained, start.state, bought)
  claim start.contracts.sum(row => Status.lost.count_in(row.1, bought))
    == whole_change.count(:lost, start.state, bought)

  prove every row in start.state.contracts.entries() {
    if not could_be_affected(row.1, start.proposed.switches, start.goods) {
      whole_change.cents_under(row.1, bought) == 0
        and Status.gained.count_in(row.1, bought) == 0
        and Status.lost.count_in(row.1, bought) == 0
    }
  } by {
    affected_contracts.step_affects_no_other(
      row.1, start.state, start.proposed, start.goods, step, bought,
    )
    affected_contracts.unaffected_changes_nothing(row.1, start.state, step, bought)
  }
}

// Whatever a step's percents, the baseline has each contract that it affects.
pub proof fn has_what_a_step_affects(
  start: Baseline,
  step: Proposal,
  bought: Compared<Purchases>,
  id: Text,
) {
  require step.is_like(start.proposed), buying.is_bought_for(bought, start.state, step)
  require start.state.contracts.row(id) is some(terms)
    and affected_contracts.is_affected(terms, step.switches, bought)
  claim start.has_contract(id)

  if start.state.contracts.row(id) is some(terms) {
    if not could_be_affected(terms, start.proposed.switches, start.goods) {
      affected_contracts.step_affects_no_other(
        terms, start.state, start.proposed, start.goods, step, bought,
      )
    }
  }
}
