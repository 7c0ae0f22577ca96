// Why warnings for the contracts that a sweep could affect are enough for the trial at any step.
part of sweep

// These are the group's hospitals, and what they buy before any switch.
spec fn is_expected(
  hospitals: [Text],
  bought: Purchases,
  state: State,
  proposed: Proposal,
) -> Bool {
  hospitals == state.hospitals.entries().map(row => row.0)
    and bought.needs.size == hospitals.size
    and every at, id in hospitals {
      proposed.expects(id, state.demands.row(id)?.units else Map(), bought.needs[at])
    }
}

spec fn are_affected(
  ids: [Text],
  state: State,
  step: Proposal,
  bought: Compared<Purchases>,
) -> Bool {
  every id in ids {
    state.contracts.row(id) is some(terms)
      and affected_contracts.is_affected(terms, step.switches, bought)
  }
}

spec fn warns_for(
  missing: MissingDemand,
  state: State,
  step: Proposal,
  bought: Compared<Purchases>,
) -> Bool {
  every affected: List<Text> {
    if are_affected(affected, state, step, bought) {
      missing.warns_of_all(
        state,
        state.hospitals.entries().map(row => row.0),
        bought.before,
        affected,
      )
    }
  }
}

spec fn warns_for_every_step(missing: MissingDemand, state: State, proposed: Proposal) -> Bool {
  every step: Proposal {
    every bought: Compared<Purchases> {
      if step.is_like(proposed) and buying.is_bought_for(bought, state, step) {
        warns_for(missing, state, step, bought)
      }
    }
  }
}

proof fn baseline_warns_for_every_step(
  missing: MissingDemand,
  start: Baseline,
  hospitals: [Text],
  expected: Purchases,
  ids: [Text],
) {
  require is_expected(hospitals, expected, start.state, start.proposed)
  require every id: Text {
    if start.has_contract(id) { ids.has(id) }
  }

  require missing.warns_of_all(start.state, hospitals, expected, ids)
  claim warns_for_every_step(missing, start.state, start.proposed)

  prove every step: Proposal {
    every bought: Compared<Purchases> {
      if step.is_like(start.proposed) and buying.is_bought_for(bought, start.state, step) {
        warns_for(missing, start.state, step, bought)
      }
    }
  } by {
    prove every affected: List<Text> {
      if are_affected(affected, start.state, step, bought) {
        missing.warns_of_all(start.state, hospitals, bought.before, affected)
      }
    } by {
      prove every id in affected { ids.has(id) } by {
        baseline.has_what_a_step_affects(start, step, bought, id)
      }

      missing_demand.fewer_contracts_need_no_more(
        missing, start.state, hospitals, expected, ids, bought.before, affected,
      )
    }
  }
}
