// What all of a sweep's steps share, so that a step only works out what its switches change.
part proofs/baseline

import ./affected_contracts { could_be_affected }
import ./buying
import ./compared { Compared }
import ./contract { Contract, Money }
import ./proposal { Proposal }
import ./purchases { Goods, Needs, Purchases }
import ./report { Term, TermKind }
import ./size_limits
import ./standing { Status }
import ./state { State }
import ./totals { Outcome, Packs, Totals }
import ./whole_change

// A hospital's needs before any switch, and which of the proposal's switches apply to it.
data HospitalNeeds { id: Text, needs: Needs, applies: List<Bool> }

// `before` is what the group buys before any switch. `contracts` has each one that the sweep could
// affect, and `outcomes` is how each of those stands before any switch.
pub type Baseline {
  goods: Goods,
  hospitals: List<HospitalNeeds>,
  before: Totals,
  contracts: List<(Text, Contract)>,
  outcomes: List<Outcome>,
  pub readonly state: ProofOnly<State>,
  pub readonly proposed: ProofOnly<Proposal>,
}
  claim buying.is_catalog(@goods, @state)
  claim are_hospitals_of(@hospitals, @state, @proposed)
  claim identical(@before.goods, @goods) and @before.has_members == @state.has_members()
  claim every id: Text {
    (@before.packs.get(id) else 0) == packs_before(id, @hospitals, @goods)
  }
  claim identical(
    @contracts,
    @state.contracts.entries().filter(row => could_be_affected(row.1, @proposed.switches, @goods)),
  )
  claim every bought: Purchases {
    if @before.sums_up(bought) { are_outcomes_of(@outcomes, @contracts, bought) }
  }

spec fn are_hospitals_of(hospitals: [HospitalNeeds], state: State, proposed: Proposal) -> Bool {
  hospitals.size == state.hospitals.entries().size and every at, hospital in hospitals {
    hospital.id == state.hospitals.entries()[at].0
      and proposed.expects(
        hospital.id,
        state.demands.row(hospital.id)?.units else Map(),
        hospital.needs,
      )
      and proposal.says_which_apply(hospital.applies, proposed.switches, hospital.id)
  }
}

spec fn packs_before(id: Text, hospitals: [HospitalNeeds], goods: Goods) -> Int {
  hospitals.sum(hospital => goods.packs_for(id, hospital.needs.get(id) else 0))
}

spec fn are_outcomes_of(
  outcomes: [Outcome],
  contracts: [(Text, Contract)],
  bought: Purchases,
) -> Bool {
  outcomes.size == contracts.size
    and every at, outcome in outcomes { outcome.is_right(contracts[at].1, bought) }
}

pub fn Baseline.new(state: State, proposed: Proposal) -> Baseline {
  claim if succeeds {
    identical(result.state, state) and identical(result.proposed, proposed)
  }

  (hospitals, goods) = (hospitals_in(state, proposed), buying.goods_in(state))
  var packs: Packs = Map()
  for hospital in hospitals { totals.add_hospital(edit packs, hospital.needs, goods) }

  before = Totals(hospitals.any(hospital => state.is_member(hospital.id)), packs, goods)
  contracts = affected_contracts.of_sweep(state, proposed, goods)
  outcomes = outcomes_of(contracts, before)
  Baseline {
    goods,
    hospitals,
    before,
    contracts,
    outcomes,
    state: proof_only(state),
    proposed: proof_only(proposed),
  }
}

pub spec fn Baseline.has_contract(self, id: Text) -> Bool {
  any row in @contracts { row.0 == id }
}

pub fn Baseline.contract_ids(self) -> List<Text> {
  claim every id: Text {
    if @has_contract(id) { result.has(id) }
  }

  @contracts.map(row => row.0)
}

fn hospitals_in(state: State, proposed: Proposal) -> List<HospitalNeeds> {
  claim are_hospitals_of(result, state, proposed)

  state.hospitals.all().keys().map(id => HospitalNeeds {
    id,
    needs: proposed.needs_before(id, state.demands.get(id)?.units else Map()),
    applies: proposed.which_switches_apply(id),
  })
}

fn outcomes_of(contracts: [(Text, Contract)], summed: Totals) -> List<Outcome> {
  claim if succeeds {
    every bought: Purchases {
      if summed.sums_up(bought) { are_outcomes_of(result, contracts, bought) }
    }
  }

  size_limits.check_spend(contracts, product => summed.packs.get(product) else 0)
  contracts.map(((_, terms)) => summed.outcome_of(terms))
}

// What some switches change for the whole group, as a trial would report it.
pub data Effect { net_change: Money = 0, gained: List<Term> = [], lost: List<Term> = [] }

// The step's percents can't be higher than the proposal's, which are the ones that were checked.
pub fn Baseline.effect_of(self, step: Proposal) -> Effect {
  proved require step.is_like(@proposed)
  claim if succeeds and @state.has_sound_contracts() {
    every bought: Compared<Purchases> {
      if buying.is_bought_for(bought, @state, step) {
        whole_change.matches(
          result.net_change, result.gained.size, result.lost.size, @state, bought,
        )
      }
    }
  }

  summed = @totals_after(step)
  after = outcomes_of(@contracts, summed)
  effect = difference(@contracts, @outcomes, after)
  prove every bought: Compared<Purchases> {
    if @state.has_sound_contracts() and buying.is_bought_for(bought, @state, step) {
      whole_change.matches(effect.net_change, effect.gained.size, effect.lost.size, @state, bought)
    }
  } by {
    buys_what_a_trial_does(self, step, summed, bought)
    its_contracts_are_enough(self, step, bought)
  }

  effect
}

spec fn Effect.covers(self, contracts: [(Text, Contract)], bought: Compared<Purchases>) -> Bool {
  @net_change.units == contracts.sum(row => whole_change.cents_under(row.1, bought))
    and @gained.size == contracts.sum(row => Status.gained.count_in(row.1, bought))
    and @lost.size == contracts.sum(row => Status.lost.count_in(row.1, bought))
}

fn difference(contracts: [(Text, Contract)], before: [Outcome], after: [Outcome]) -> Effect {
  claim every bought: Compared<Purchases> {
    if are_outcomes_of(before, contracts, bought.before)
        and are_outcomes_of(after, contracts, bought.after) {
      result.covers(contracts, bought)
    }
  }

  var effect = Effect {}
  for at, (id, terms) in contracts {
    invariant every bought: Compared<Purchases> {
      if are_outcomes_of(before, contracts, bought.before)
          and are_outcomes_of(after, contracts, bought.after) {
        effect.covers(contracts[..at], bought)
      }
    }

    effect.add_contract(id, terms, before[at], after[at])
  }

  effect
}

spec fn HospitalNeeds.extra_packs(self, id: Text, step: Proposal, goods: Goods) -> Int {
  totals.extra_packs(id, @needs, proposal.shift_of(id, step.switches, @id, @needs), goods)
}

spec fn extra_packs(id: Text, hospitals: [HospitalNeeds], step: Proposal, goods: Goods) -> Int {
  hospitals.sum(hospital => hospital.extra_packs(id, step, goods))
}

spec fn Baseline.is_shifted(self, summed: Totals, step: Proposal) -> Bool {
  identical(summed.goods, @goods) and summed.has_members == @before.has_members and every id: Text {
    (summed.packs.get(id) else 0)
      == (@before.packs.get(id) else 0) + extra_packs(id, @hospitals, step, @goods)
  }
}

fn Baseline.totals_after(self, step: Proposal) -> Totals {
  proved require step.is_like(@proposed)
  claim @is_shifted(result, step)

  var packs = @before.packs
  for at, hospital in @hospitals {
    invariant every id: Text {
      (packs.get(id) else 0)
        == (@before.packs.get(id) else 0) + extra_packs(id, @hospitals[..at], step, @goods)
    }

    shifts = proposal.shifts_at(step.switches, hospital.id, hospital.applies, hospital.needs)
    totals.shift_hospital(edit packs, hospital.needs, shifts, @goods)
  }

  Totals(@before.has_members, packs, @goods)
}

fn Effect.add_contract(edit self, id: Str, terms: Contract, before: Outcome, after: Outcome) {
  claim every bought: Compared<Purchases> {
    if before.is_right(terms, bought.before) and after.is_right(terms, bought.after) {
      @net_change.units == old @net_change.units + whole_change.cents_under(terms, bought)
        and @gained.size == old @gained.size + Status.gained.count_in(terms, bought)
        and @lost.size == old @lost.size + Status.lost.count_in(terms, bought)
    }
  }

  @net_change += after.cost - before.cost
  for at, tier in terms.tiers {
    invariant every bought: Compared<Purchases> {
      if before.is_right(terms, bought.before) and after.is_right(terms, bought.after) {
        @gained.size
            == old @gained.size + terms.tiers[..at].count(
              done => Status.gained.is_right(done.conditions, terms.supplier, bought)
            )
          and @lost.size
            == old @lost.size + terms.tiers[..at].count(
              done => Status.lost.is_right(done.conditions, terms.supplier, bought)
            )
      }
    }

    @add_term(id, :tier, tier.name, before.tiers_met[at], after.tiers_met[at])
  }

  spec (gained_count, lost_count) = (@gained.size, @lost.size)
  for at, offer in terms.rebates {
    invariant every bought: Compared<Purchases> {
      if before.is_right(terms, bought.before) and after.is_right(terms, bought.after) {
        @gained.size
            == gained_count + terms.rebates[..at].count(
              done => Status.gained.is_right(done.conditions, terms.supplier, bought)
            )
          and @lost.size
            == lost_count + terms.rebates[..at].count(
              done => Status.lost.is_right(done.conditions, terms.supplier, bought)
            )
      }
    }

    @add_term(id, :rebate, offer.name, before.rebates_met[at], after.rebates_met[at])
  }
}

fn Effect.add_term(
  edit self,
  contract: Str,
  kind: TermKind,
  name: Str,
  was_met: Bool,
  is_met: Bool,
) {
  if is_met and not was_met { @gained.push(Term { contract, kind, name }) }
  if was_met and not is_met { @lost.push(Term { contract, kind, name }) }
}
