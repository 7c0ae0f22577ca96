import error
import random
import ./contract { Percentage }
import ./demand { Demand }
import ./random_group
import ./sample

fn report_at(percent: Int, group: State, proposed: Proposal) -> report.Report {
  var step = proposed
  for edit switch in step.switches {
    if switch.percent is none { switch.percent = Percentage(percent) }
  }

  report.in_short(group, trial.run(group, step))
}

test "a sweep agrees with the trial at each percent" (seed: Int) {
  set_time_limit(120s)
  var rng = random.new(seed)
  group = random_group.group(edit rng)
  var proposed = random_group.proposal(edit rng)
  while proposed.switches.all(switch => switch.percent is not none) {
    proposed = random_group.proposal(edit rng)
  }

  reports = List.filled_by(101, percent => report_at(percent, group, proposed))
  var expected = Sweep {
    steps: [],
    cheapest_percent: 0,
    safe_percent: none,
    first_lost: reports.first_where(found => not found.lost.is_empty())?.lost else [],
    missing_demand: reports[100].missing_demand,
  }

  for percent, found in reports {
    net_change = found.total.net_change
    expected.steps.push(Step {
      percent,
      net_change,
      gained_count: found.gained.size,
      lost_count: found.lost.size,
    })

    if net_change < reports[expected.cheapest_percent].total.net_change {
      expected.cheapest_percent = percent
    }

    if reports[..percent + 1].all(lower => lower.lost.is_empty()) {
      expected.safe_percent = percent
    }
  }

  expect run(group, proposed) == expected
}

// 1,000,001 packs cost just under a trillion, but dividing the demand takes one pack more.
test "a sweep is refused if any step's spend is too large to report" {
  var group = sample.group()
  group.demands.clear()
  group.demands.put("south", json.decode<Demand>(`{"units":{"acme-glove":100000100}}`))
  expect group.products.update("bolt-glove", product => product.usable_units = 100)
  for (id, product) in [("acme-gloves", "acme-glove"), ("bolt-gloves", "bolt-glove")] {
    expect group.contracts.update(id, terms => terms.tiers[0].prices[product] = 999_999)
  }

  proposed = json.decode<Proposal>(sample.south_to_bolt)
  _ = trial.run(group, proposed)
  expect run(group, proposed) fails error.Error { status: 422, code: "too_large", .. }
}
