// Why a sweep agrees with the trial at each step, and warns of all that any of them does.
part of sweep

import ../standing { Status }
import ../trial

// Each step has the net change of the trial at its percent, and as many gains and losses.
pub proof fn each_step_is_its_trial(state: State, proposed: Proposal, percent: WholePercent) {
  require state.has_sound_contracts()
  claim if run(state, proposed) returns swept {
    if trial.run(state, proposed.at_percent(percent)) returns tried {
      if report.in_short(state, tried) returns found {
        swept.steps[percent].net_change == found.total.net_change
          and swept.steps[percent].gained_count == found.gained.size
          and swept.steps[percent].lost_count == found.lost.size
      }
    }
  }
}

// Up to `safe_percent`, no contract of the group's loses a tier or a rebate.
pub proof fn safe_steps_lose_nothing(state: State, proposed: Proposal, percent: WholePercent) {
  require state.has_sound_contracts()
  claim if run(state, proposed) returns swept {
    if trial.run(state, proposed.at_percent(percent)) returns tried {
      if swept.safe_percent is some(safe) and percent <= safe {
        every row in state.contracts.entries() { Status.lost.count_in(row.1, tried.bought) == 0 }
      }
    }
  }

  if run(state, proposed) returns swept {
    if trial.run(state, proposed.at_percent(percent)) returns tried {
      if swept.safe_percent is some(safe) and percent <= safe {
        prove swept.steps[percent].is_right(state, proposed)
        prove every row in state.contracts.entries() {
          Status.lost.count_in(row.1, tried.bought) >= 0
        }
      }
    }
  }
}

// If the trial at any step warns about a hospital, or about an item that nobody needs, so does the
// sweep.
pub proof fn warns_of_all_that_a_step_does(
  state: State,
  proposed: Proposal,
  percent: WholePercent,
) {
  claim if run(state, proposed) returns swept {
    if trial.run(state, proposed.at_percent(percent)) returns tried {
      if report.in_short(state, tried) returns found {
        swept.missing_demand.includes(found.missing_demand)
      }
    }
  }
}

proof fn baseline_warns_for_every_step(
  missing: MissingDemand,
  start: Baseline,
  hospitals: [Text],
  expected: Purchases,
  ids: [Text],
) {
  require is_expected(hospitals, expected, start.state, start.proposed)
  require every id: Text {
    if start.has_contract(id) { ids.has(id) }
  }

  require missing.warns_of_all(start.state, hospitals, expected, ids)
  claim warns_for_every_step(missing, start.state, start.proposed)

  prove every step: Proposal {
    every bought: Compared<Purchases> {
      if step.is_like(start.proposed) and buying.is_bought_for(bought, start.state, step) {
        warns_for(missing, start.state, step, bought)
      }
    }
  } by {
    prove every affected: List<Text> {
      if are_affected(affected, start.state, step, bought) {
        missing.warns_of_all(start.state, hospitals, bought.before, affected)
      }
    } by {
      prove every id in affected { ids.has(id) } by {
        baseline.has_what_a_step_affects(start, step, bought, id)
      }

      missing_demand.fewer_contracts_need_no_more(
        missing, start.state, hospitals, expected, ids, bought.before, affected,
      )
    }
  }
}
