// Tries a proposal at every whole percent, to find how much of the demand to move.
import json { Json }
import ./baseline { Baseline }
import ./contract { Money }
import ./missing_demand { MissingDemand }
import ./proposal { Proposal }
import ./refusal
import ./report { Term }
import ./report_size
import ./state { State }
import ./trial

pub data Step { percent: Int, net_change: Money, gained_count: Int, lost_count: Int }

// A step's position in `steps` is its percent.
pub data Sweep {
  steps: List<Step>,
  cheapest_percent: Int,
  safe_percent: Int?,
  first_lost: List<Term>,
  missing_demand: MissingDemand,
}

pub Sweep is Json { writes_null = true }

pub fn run(state: State, proposed: Proposal) -> Sweep {
  missing = check_as_trial(state, proposed)
  if proposed.switches.all(switch => switch.percent is not none) {
    fail refusal.at("switches", "nothing_to_vary", "must include one that has no percent")
  }

  start = Baseline(state, proposed)
  var steps = List<Step>(), first_lost = List<Term>()
  for percent in 0..101 {
    effect = start.effect_of(proposed.at_percent(percent))
    steps.push(Step {
      percent,
      net_change: effect.net_change,
      gained_count: effect.gained.size,
      lost_count: effect.lost.size,
    })

    if first_lost.is_empty() { first_lost = effect.lost }
  }

  Sweep {
    cheapest_percent: cheapest(steps),
    safe_percent: last_safe(steps),
    steps,
    first_lost,
    missing_demand: missing,
  }
}

// Fails as a trial with the same body would. That trial is step 100, so its warnings are the
// sweep's.
fn check_as_trial(state: State, proposed: Proposal) -> MissingDemand {
  tried = trial.run(state, proposed)
  report_size.check_lines(report.line_count(tried))
  missing_demand.of(state, tried)
}

fn cheapest(steps: [Step]) -> Int {
  steps.find_min_by(step => step.net_change) else panic("a sweep has 101 steps")
}

// A later step may lose nothing again, since packs round up, but it isn't safe to aim for.
fn last_safe(steps: [Step]) -> Int? {
  safe_count = steps.find_where(step => step.lost_count > 0) else steps.size
  if safe_count == 0 { none } else { safe_count - 1 }
}
