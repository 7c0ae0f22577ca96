import error
import random
import ./contract { Percentage }
import ./demand { Demand }
import ./model
import ./random_group
import ./sample

fn report_at(percent: Int, group: State, proposed: Proposal) -> report.Report {
  var step = proposed
  for edit switch in step.switches {
    if switch.percent is none { switch.percent = Percentage(percent) }
  }

  report.in_short(group, trial.run(group, step))
}

fn proposal_that_varies(edit rng: random.Rng) -> Proposal {
  loop {
    proposed = random_group.proposal(edit rng)
    if proposed.switches.any(switch => switch.percent is none) { return proposed }
  }
}

// What the plain model says that a sweep should warn of.
fn expected_warnings(group: State, proposed: Proposal) -> MissingDemand {
  found = model.warnings(group, proposed, model.contracts_a_sweep_could_affect(group, proposed))
  MissingDemand {
    hospitals: found.hospitals,
    items: found.items,
    by_hospital: Map.of_pairs(
      found.by_hospital.map(
        (id, gap) => (copy id, missing_demand.MissingItems { count: gap.count, items: gap.items })
      )
    ),
    categories: found.categories,
  }
}

test "a sweep agrees with the trial at each percent" (seed: Int) {
  set_time_limit(120s)
  var rng = random.new(seed)
  group = random_group.group(edit rng)
  proposed = proposal_that_varies(edit rng)
  reports = List.filled_by(101, percent => report_at(percent, group, proposed))
  var expected = Sweep {
    steps: [],
    cheapest_percent: 0,
    safe_percent: none,
    first_lost: reports.first_where(found => not found.lost.is_empty())?.lost else [],
    missing_demand: expected_warnings(group, proposed),
  }

  for percent, found in reports {
    net_change = found.total.net_change
    expected.steps.push(Step {
      percent,
      net_change,
      gained_count: found.gained.size,
      lost_count: found.lost.size,
    })

    if net_change < reports[expected.cheapest_percent].total.net_change {
      expected.cheapest_percent = percent
    }

    if reports[..percent + 1].all(lower => lower.lost.is_empty()) {
      expected.safe_percent = percent
    }
  }

  expect run(group, proposed) == expected
}

test "a sweep warns of all that the trial at any step does" (seed: Int) {
  set_time_limit(120s)
  var rng = random.new(seed)
  for _ in 0..3 {
    var group = random_group.group(edit rng), proposed = proposal_that_varies(edit rng)
    random_group.add_linked_contracts(edit rng, edit group, edit proposed)
    random_group.move_items(edit rng, edit group)

    warned = run(group, proposed).missing_demand
    for percent in [0, 1 + rng.below(99), 100] {
      at_step = report_at(percent, group, proposed).missing_demand
      expect at_step.hospitals == warned.hospitals and at_step.categories == warned.categories
      expect at_step.items.all(id => warned.items.has(id))
      expect at_step.by_hospital.all((id, _) => warned.by_hospital.has(id))
    }

    expect warned == expected_warnings(group, proposed)
  }
}

// 1,000,001 packs cost just under a trillion, but dividing the demand takes one pack more.
test "a sweep is refused if any step's spend is too large to report" {
  var group = sample.group()
  group.demands.clear()
  group.demands.put("south", json.decode<Demand>(`{"units":{"acme-glove":100000100}}`))
  expect group.products.update("bolt-glove", product => product.usable_units = 100)
  for (id, product) in [("acme-gloves", "acme-glove"), ("bolt-gloves", "bolt-glove")] {
    expect group.contracts.update(id, terms => terms.tiers[0].prices[product] = 999_999)
  }

  proposed = json.decode<Proposal>(sample.south_to_bolt)
  _ = trial.run(group, proposed)
  expect run(group, proposed) fails error.Error { status: 422, code: "too_large", .. }
}
