import random
import ./buying
import ./model
import ./proposal
import ./random_group

test "the group's totals price every contract as the plain model does" (seed: Int) {
  var rng = random.new(seed)
  for _ in 0..10 {
    (group, proposed) = (random_group.group(edit rng), random_group.proposal(edit rng))
    goods = buying.goods_in(group)
    var packs: Packs = Map()
    for id in group.hospitals.all().keys() {
      needs = proposed.needs_before(id, group.demands.get(id)?.units else Map())
      add_hospital(edit packs, needs, goods)
      shifts = proposal.shifts_at(proposed.switches, id, proposed.which_switches_apply(id), needs)
      shift_hospital(edit packs, needs, shifts, goods)
    }

    bought = Totals(group.hospitals.all().values().any(row => not row.affiliate), packs, goods)
    year = model.year(group, proposed, is_switched: true)
    for (id, terms) in group.contracts.all().to_list() {
      expect bought.outcome_of(terms) == Outcome {
        tiers_met: terms.tiers.map(tier => year.earned.has("{id} {tier.name}")),
        rebates_met: terms.rebates.map(offer => year.earned.has("{id} {offer.name}")),
        cost: Money.units(year.accounts[id].cost()),
      }
    }
  }
}
