import random
import ./random_group
import ./report
import ./trial

test "switches have the same effect on a baseline as in a trial" (seed: Int) {
  var rng = random.new(seed)
  for _ in 0..10 {
    (group, proposed) = (random_group.group(edit rng), random_group.proposal(edit rng))
    found = report.in_short(group, trial.run(group, proposed))
    expect Baseline(group, proposed).effect_of(proposed)
      == Effect { net_change: found.total.net_change, gained: found.gained, lost: found.lost }
  }
}
