// Tries a proposal at every whole percent, to find how much of the demand to move.
part proofs/sweep

import json { Json }
import ./affected_contracts
import ./baseline { Baseline }
import ./buying
import ./compared { Compared }
import ./contract { Money }
import ./missing_demand { MissingDemand }
import ./proposal { Proposal, WholePercent }
import ./purchases { Purchases }
import ./refusal
import ./report { Term }
import ./state { State }
import ./whole_change

pub data Step { percent: WholePercent, net_change: Money, gained_count: Size, lost_count: Size }

// A step's position in `steps` is its percent.
pub data Sweep {
  steps: List<Step>,
  cheapest_percent: Int,
  safe_percent: Int?,
  first_lost: List<Term>,
  missing_demand: MissingDemand,
}

pub Sweep is Json { writes_null = true }

// It's what the switches change at its percent, under all of the group's contracts.
spec fn Step.is_right(self, state: State, proposed: Proposal) -> Bool {
  every bought: Compared<Purchases> {
    if buying.is_bought_for(bought, state, proposed.at_percent(@percent)) {
      whole_change.matches(@net_change, @gained_count, @lost_count, state, bought)
    }
  }
}

spec fn are_affected(
  ids: [Text],
  state: State,
  step: Proposal,
  bought: Compared<Purchases>,
) -> Bool {
  every id in ids {
    state.contracts.row(id) is some(terms)
      and affected_contracts.is_affected(terms, step.switches, bought)
  }
}

spec fn warns_for(
  missing: MissingDemand,
  state: State,
  step: Proposal,
  bought: Compared<Purchases>,
) -> Bool {
  every affected: List<Text> {
    if are_affected(affected, state, step, bought) {
      missing.warns_of_all(
        state,
        state.hospitals.entries().map(row => row.0),
        bought.before,
        affected,
      )
    }
  }
}

spec fn warns_for_every_step(missing: MissingDemand, state: State, proposed: Proposal) -> Bool {
  every step: Proposal {
    every bought: Compared<Purchases> {
      if step.is_like(proposed) and buying.is_bought_for(bought, state, step) {
        warns_for(missing, state, step, bought)
      }
    }
  }
}

pub fn run(state: State, proposed: Proposal) -> Sweep {
  claim if succeeds {
    result.steps.size == 101 and every at, step in result.steps { step.percent == at }
  }

  claim if succeeds and state.has_sound_contracts() {
    every step in result.steps { step.is_right(state, proposed) }
  }

  claim if succeeds {
    is_cheapest(result.cheapest_percent, result.steps)
      and is_last_safe(result.safe_percent, result.steps)
  }

  claim if succeeds { warns_for_every_step(result.missing_demand, state, proposed) }
  claim if succeeds {
    missing_demand.lists_empty_categories(result.missing_demand.categories, state)
  }

  (hospitals, bought) = check_as_trial(state, proposed)
  if proposed.switches.all(switch => switch.percent is not none) {
    fail refusal.at("switches", "nothing_to_vary", "must include one that has no percent")
  }

  start = Baseline(state, proposed)
  contract_ids = start.contract_ids()
  missing = missing_demand.of(state, hospitals, bought, contract_ids)
  proof baseline_warns_for_every_step(missing, start, hospitals, bought, contract_ids)
  var steps = List<Step>(), first_lost = List<Term>()
  for percent in 0..101 {
    effect = start.effect_of(proposed.at_percent(percent))
    steps.push(Step {
      percent,
      net_change: effect.net_change,
      gained_count: effect.gained.size,
      lost_count: effect.lost.size,
    })

    if first_lost.is_empty() { first_lost = effect.lost }
  }

  Sweep {
    cheapest_percent: cheapest(steps),
    safe_percent: last_safe(steps),
    steps,
    first_lost,
    missing_demand: missing,
  }
}

// These are the group's hospitals, and what they buy before any switch.
spec fn is_expected(
  hospitals: [Text],
  bought: Purchases,
  state: State,
  proposed: Proposal,
) -> Bool {
  hospitals == state.hospitals.entries().map(row => row.0)
    and bought.needs.size == hospitals.size
    and every at, id in hospitals {
      proposed.expects(id, state.demands.row(id)?.units else Map(), bought.needs[at])
    }
}

// Fails as a trial with the same body would. It returns just the hospitals and what they buy before
// any switch, since the whole trial may not fit in memory beside the baseline.
fn check_as_trial(state: State, proposed: Proposal) -> (List<Text>, Purchases) {
  claim if succeeds { is_expected(result.0, result.1, state, proposed) }
  claim if succeeds {
    every at, id in result.0 { not result.0[..at].has(id) }
  }

  checked = report.checked_trial(state, proposed)
  (checked.tried.hospitals, checked.tried.bought.before)
}

// No step is cheaper, and each lower one is dearer.
spec fn is_cheapest(percent: Int, steps: [Step]) -> Bool {
  0 <= percent < steps.size and every at, step in steps {
    step.net_change > steps[percent].net_change
      or (step.net_change == steps[percent].net_change and at >= percent)
  }
}

fn cheapest(steps: [Step]) -> Int {
  claim is_cheapest(result, steps)

  steps.find_min_by(step => step.net_change) else panic("a sweep has 101 steps")
}

// No step up to it loses anything, and the next one does.
spec fn is_last_safe(percent: Int?, steps: [Step]) -> Bool {
  next = (percent else -1) + 1
  0 <= next <= steps.size
    and percent != -1
    and (every step in steps[..next] { step.lost_count == 0 })
    and (next == steps.size or steps[next].lost_count > 0)
}

// A later step may lose nothing again, since packs round up, but it isn't safe to aim for.
fn last_safe(steps: [Step]) -> Int? {
  claim is_last_safe(result, steps)

  safe_count = steps.find_where(step => step.lost_count > 0) else steps.size
  if safe_count == 0 { none } else { safe_count - 1 }
}
