// What all of a sweep's steps share, so that a step only works out what its switches change.
import ./contract { Condition, Contract, Money }
import ./proposal { Proposal }
import ./purchases { Goods, Needs }
import ./refusal
import ./report { Term, TermKind }
import ./report_size
import ./state { State }
import ./totals { Outcome, Packs, Totals }
import ./trial

// A hospital's needs before any switch, and which of the proposal's switches name it.
data Hospital { id: Text, needs: Needs, is_named: List<Bool> }

// `packs` is what the hospitals buy before any switch. `contracts` has each one that some step
// might affect, and `outcomes` is how each of those stands before any switch.
pub type Baseline {
  goods: Goods,
  hospitals: List<Hospital>,
  packs: Packs,
  contracts: List<(Text, Contract)>,
  outcomes: List<Outcome>,
  pub readonly proposed: ProofOnly<Proposal>,
}
  claim every hospital in @hospitals {
    proposal.marks(hospital.is_named, @proposed.switches, hospital.id)
  }

pub fn Baseline.new(state: State, proposed: Proposal) -> Baseline {
  claim if succeeds { identical(result.proposed, proposed) }

  hospitals = state.hospitals.all().keys().map(id => Hospital {
    id,
    needs: proposed.needs_before(id, state.demands.get(id)?.units else Map()),
    is_named: proposed.switches_naming(id),
  })

  goods = trial.goods_in(state)
  var packs: Packs = Map()
  for hospital in hospitals { totals.add_hospital(edit packs, hospital.needs, goods) }

  contracts = contracts_in_reach(state, proposed.switched_products(), goods)
  outcomes = outcomes_of(contracts, Totals(packs, goods))
  Baseline { goods, hospitals, packs, contracts, outcomes, proposed: proof_only(proposed) }
}

// Every step tests each of these lines again, which takes several seconds in all.
const max_lines = 1_000_000

// The trial at 100 percent can't say which these are. Packs round up differently at each step, so a
// share may move at one step and not at the last.
fn contracts_in_reach(state: State, switched: Set<Text>, goods: Goods) -> List<(Text, Contract)> {
  var categories = Set<Text>()
  for id in switched { categories.add(goods.category_of(goods.product(id))) }

  var reached = List<(Text, Contract)>(), line_count = 0
  for id in state.contracts.all().keys() {
    terms = state.contracts.get(id) else panic("the id came from this table")
    if not is_in_reach(terms, switched, categories) { continue }

    line_count += report_size.lines_of(terms)
    if line_count > max_lines {
      fail refusal.at("switches", "too_large", "could affect over {max_lines} lines of contracts")
    }

    reached.push((id, terms))
  }

  reached
}

fn is_in_reach(terms: Contract, products: Set<Text>, categories: Set<Text>) -> Bool {
  terms.products().any(id => products.has(id)) or terms.conditions().any(condition => {
    match condition {
      :volume(volume) => volume.products.any(id => products.has(id))
      :share(share) => categories.has(share.category)
    }
  })
}

fn outcomes_of(contracts: [(Text, Contract)], bought: Totals) -> List<Outcome> {
  trial.check_spend(contracts, product => bought.packs.get(product) else 0)
  contracts.map(((_, terms)) => bought.outcome_of(terms))
}

// What some switches change for the whole group, as a trial would report it.
pub data Effect { net_change: Money = 0, gained: List<Term> = [], lost: List<Term> = [] }

// The step's percents can't be higher than the proposal's, which are the ones that were checked.
pub fn Baseline.effect_of(self, step: Proposal) -> Effect {
  proved require step.is_like(@proposed)

  after = outcomes_of(@contracts, @totals_after(step))
  var effect = Effect {}
  for at, (id, terms) in @contracts { effect.add_contract(id, terms, @outcomes[at], after[at]) }
  effect
}

fn Baseline.totals_after(self, step: Proposal) -> Totals {
  proved require step.is_like(@proposed)

  var packs = @packs
  for hospital in @hospitals {
    shifts = proposal.shifts_at(step.switches, hospital.id, hospital.is_named, hospital.needs)
    totals.shift_hospital(edit packs, hospital.needs, shifts, @goods)
  }

  Totals(packs, @goods)
}

fn Effect.add_contract(edit self, id: Str, terms: Contract, before: Outcome, after: Outcome) {
  @net_change += after.cost - before.cost
  for at, tier in terms.tiers {
    @add_term(id, :tier, tier.name, before.tiers_met[at], after.tiers_met[at])
  }

  for at, offer in terms.rebates {
    @add_term(id, :rebate, offer.name, before.rebates_met[at], after.rebates_met[at])
  }
}

fn Effect.add_term(
  edit self,
  contract: Str,
  kind: TermKind,
  name: Str,
  was_met: Bool,
  is_met: Bool,
) {
  if is_met and not was_met { @gained.push(Term { contract, kind, name }) }
  if was_met and not is_met { @lost.push(Term { contract, kind, name }) }
}
