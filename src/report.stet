// A trial's result, in the form that a buyer is sent.
part proofs/report

import format { Flat }
import json { Json, RawJson }
import ./compared { Compared }
import ./contract { Money }
import ./costs { Costs }
import ./missing_demand { MissingDemand }
import ./proposal { Proposal }
import ./purchases { Purchases }
import ./rebate { Payout }
import ./size_limits
import ./standing { Standing, Status }
import ./state { State }
import ./trial { Repriced, Trial }
import ./whole_change

// Every amount covers the affected contracts alone. The maps are keyed by id.
pub data Report is Json {
  shortened: Bool,
  total: Costs,
  gained: List<Term>,
  lost: List<Term>,
  missing_demand: MissingDemand,
  hospitals: Map<Text, Costs>,
  contracts: Map<Text, ContractReport>,
}

pub type TermKind = tier | rebate
pub data Term { contract: Text, kind: TermKind, name: Text }

// `tier` names the one whose prices apply. A shortened report leaves out the last three fields.
pub data ContractReport {
  name: Text,
  costs: Costs,
  tier: Compared<Text>,
  tiers: List<Standing>? = none,
  rebates: List<RebateReport>? = none,
  changed_orders: List<ChangedOrder>? = none,
}

pub data ChangedOrder { hospital: Text, product: Text, packs: Compared<Int> }

// `shares` leaves out a hospital that gets nothing either way.
pub data RebateReport {
  standing: Flat<Standing>,
  amount: Compared<Money>,
  shares: Map<Text, Compared<Money>>,
}

// The hospitals' shares add up to the group's rebate, before the switch and after it.
spec fn RebateReport.adds_up(self) -> Bool {
  @shares.values().sum(share => share.before.units) == @amount.before.units
    and @shares.values().sum(share => share.after.units) == @amount.after.units
}

// A trial that isn't too large to report. `line_count` is the length of its full report.
pub type CheckedTrial { pub readonly tried: Trial, line_count: Int }

// Every refusal of a trial's body comes from here, so a sweep calls it too.
pub fn checked_trial(state: State, proposed: Proposal) -> CheckedTrial {
  tried = trial.run(state, proposed)
  line_count = tried.contracts.sum(repriced => lines_in_report(tried, repriced))
  size_limits.check_report_lines(line_count)
  CheckedTrial { tried, line_count }
}

// The report is already JSON, so that other writers don't wait for it to be encoded.
pub data Answer { net_change: Money, report: RawJson }

pub fn answer_to(state: State, proposed: Proposal) -> Answer {
  // The figure that a buyer acts on is the change under every one of the group's contracts.
  claim if succeeds and state.has_sound_contracts() {
    if trial.run(state, proposed) returns priced {
      result.net_change.units == whole_change.cents(state, priced.bought)
    }
  }

  checked = checked_trial(state, proposed)
  short = in_short(state, checked.tried)
  Answer { net_change: short.total.net_change, report: longest_that_fits(short, checked) }
}

pub fn in_short(state: State, tried: Trial) -> Report {
  claim result.total.net_change.units == tried.contracts.sum(repriced => repriced.change_cents())
  claim result.total.net_change.units
    == result.hospitals.values().sum(paid => paid.net_change.units)
  claim has_own_costs(result.hospitals, tried.hospitals, tried.contracts)
  claim every repriced in tried.contracts {
    result.contracts.has(repriced.id)
      and has_all_with(:gained, result.gained, repriced, tried.bought)
      and has_all_with(:lost, result.lost, repriced, tried.bought)
  }

  claim result.missing_demand.warns_of_no_other(
    state,
    tried.hospitals,
    tried.bought.before,
    tried.contracts.map(repriced => repriced.id),
  )
  claim missing_demand.lists_empty_categories(result.missing_demand.categories, state)
  claim result.gained.size == count_with(:gained, tried)
    and result.lost.size == count_with(:lost, tried)

  var contracts = Map<Text, ContractReport>()
  for repriced in tried.contracts { contracts[repriced.id] = of_contract(repriced) }

  Report {
    shortened: true,
    total: costs.of_group(tried.contracts),
    gained: terms_with(:gained, tried),
    lost: terms_with(:lost, tried),
    missing_demand: missing_demand.of(
      state,
      tried.hospitals,
      tried.bought.before,
      tried.contracts.map(repriced => repriced.id),
    ),
    hospitals: costs_by_hospital(tried),
    contracts,
  }
}

fn longest_that_fits(short: Report, checked: CheckedTrial) -> RawJson {
  if checked.line_count <= size_limits.max_full_lines {
    full = json.encode_raw(in_full(short, checked.tried))
    if full.text().size <= size_limits.max_full_bytes { return full }
  }

  json.encode_raw(short)
}

// They differ only in `shortened` and in each contract's details.
spec fn Report.agrees_with(self, other: Report) -> Bool {
  identical(self, Report { ..other, shortened: @shortened, contracts: @contracts })
    and every id: Text {
      (ours, theirs) = (@contracts.get(id), other.contracts.get(id))
      ours?.name == theirs?.name and ours?.costs == theirs?.costs and ours?.tier == theirs?.tier
    }
}

fn in_full(short: Report, tried: Trial) -> Report {
  claim result.agrees_with(short)

  var full = Report { ..short, shortened: false }
  for repriced in tried.contracts {
    add_details(edit full.contracts[repriced.id], tried, repriced)
  }

  full
}

// Each hospital's costs are under its own id.
spec fn has_own_costs(by_id: Map<Text, Costs>, hospitals: [Text], contracts: [Repriced]) -> Bool {
  every at, id in hospitals {
    by_id.get(id) is some(paid) and paid.is_right_for(at, contracts)
  }
}

fn costs_by_hospital(tried: Trial) -> Map<Text, Costs> {
  claim has_own_costs(result, tried.hospitals, tried.contracts)
  claim result.values().sum(paid => paid.net_change.units)
      == tried.contracts.sum(repriced => repriced.change_cents()) by {
    costs.hospitals_make_up_the_group(tried.contracts, tried.hospitals.size)
  }

  var hospitals = Map<Text, Costs>()
  for at, id in tried.hospitals {
    invariant every key, _ in hospitals { tried.hospitals[..at].has(key) }
    invariant has_own_costs(hospitals, tried.hospitals[..at], tried.contracts)
    invariant hospitals.values().sum(paid => paid.net_change.units)
      == range_list(0, at).sum(hospital => costs.change_cents_of(hospital, tried.contracts))

    hospitals[id] = costs.of_hospital(tried.contracts, at)
  }

  hospitals
}

fn lines_in_report(tried: Trial, repriced: Repriced) -> Int {
  terms = repriced.terms
  size_limits.lines_in_terms(terms)
    + List.filled_by(terms.rebates.size, at => shares_of(tried, repriced, at).size).sum()
    + terms.products().sum(product => changed_orders(tried, product).size)
}

// `listed` has each of the contract's tiers and rebates that has this status.
spec fn has_all_with(
  status: Status,
  listed: [Term],
  repriced: Repriced,
  bought: Compared<Purchases>,
) -> Bool {
  Repriced { id, terms, .. } = repriced
  has_tiers = every tier in terms.tiers {
    if status.is_right(tier.conditions, terms.supplier, bought) {
      listed.has(Term { contract: id, kind: :tier, name: tier.name })
    }
  }

  has_tiers and every offer in terms.rebates {
    if status.is_right(offer.conditions, terms.supplier, bought) {
      listed.has(Term { contract: id, kind: :rebate, name: offer.name })
    }
  }
}

spec fn count_with(status: Status, tried: Trial) -> Int {
  tried.contracts.sum(repriced => status.count_in(repriced.terms, tried.bought))
}

fn terms_with(status: Status, tried: Trial) -> List<Term> {
  claim result.size == count_with(status, tried)
  claim every repriced in tried.contracts { has_all_with(status, result, repriced, tried.bought) }

  tried.contracts.flat_map(repriced => own_terms_with(status, repriced, tried.bought))
}

fn own_terms_with(status: Status, repriced: Repriced, bought: Compared<Purchases>) -> List<Term> {
  claim has_all_with(status, result, repriced, bought)
  claim result.size == status.count_in(repriced.terms, bought)

  Repriced { id, terms, .. } = repriced
  var found = List<Term>()
  for tier in terms.tiers {
    if standing.status_of(tier.conditions, terms.supplier, bought) == status {
      found.push(Term { contract: id, kind: :tier, name: tier.name })
    }
  }

  for offer in terms.rebates {
    if standing.status_of(offer.conditions, terms.supplier, bought) == status {
      found.push(Term { contract: id, kind: :rebate, name: offer.name })
    }
  }

  found
}

fn of_contract(repriced: Repriced) -> ContractReport {
  claim result.costs.net_change.units == repriced.change_cents()

  Repriced { terms, before, after, .. } = repriced
  ContractReport {
    name: terms.name,
    costs: costs.of_group([repriced]),
    tier: Compared { before: terms.tiers[before.tier].name, after: terms.tiers[after.tier].name },
  }
}

fn add_details(edit part: ContractReport, tried: Trial, repriced: Repriced) {
  claim if repriced.is_for(tried.hospitals.size) {
    part.rebates is some(offers) and every offer in offers { offer.adds_up() }
  }

  terms = repriced.terms
  part.tiers =
    terms.tiers.map(tier => standing.of(tier.name, tier.conditions, terms.supplier, tried.bought))
  part.rebates = List.filled_by(terms.rebates.size, at => of_rebate(tried, repriced, at))
  part.changed_orders = terms.products().flat_map(product => changed_orders(tried, product))
}

fn of_rebate(tried: Trial, repriced: Repriced, at: Size) -> RebateReport {
  claim if repriced.is_for(tried.hospitals.size) { result.adds_up() }

  offer = repriced.terms.rebates[at]
  (before, after) = (repriced.before.payouts[at], repriced.after.payouts[at])
  RebateReport {
    standing: Flat(
      standing.of(offer.name, offer.conditions, repriced.terms.supplier, tried.bought)
    ),
    amount: Compared { before: before.amount, after: after.amount },
    shares: shares_of(tried, repriced, at),
  }
}

// Each hospital's share is under its own id.
spec fn has_own_shares(
  by_id: Map<Text, Compared<Money>>,
  hospitals: [Text],
  before: Payout,
  after: Payout,
) -> Bool {
  every at, id in hospitals {
    before.shares.get(at) == (by_id.get(id)?.before else 0)
      and after.shares.get(at) == (by_id.get(id)?.after else 0)
  }
}

fn shares_of(tried: Trial, repriced: Repriced, at: Size) -> Map<Text, Compared<Money>> {
  spec was = repriced.before.payouts[at]
  spec now = repriced.after.payouts[at]
  claim has_own_shares(result, tried.hospitals, was, now)
  claim if repriced.is_for(tried.hospitals.size) {
    result.values().sum(share => share.before.units) == was.amount.units
      and result.values().sum(share => share.after.units) == now.amount.units
  }

  (before, after) = (repriced.before.payouts[at], repriced.after.payouts[at])
  var shares = Map<Text, Compared<Money>>()
  for hospital, id in tried.hospitals {
    invariant every key, _ in shares { tried.hospitals[..hospital].has(key) }
    invariant has_own_shares(shares, tried.hospitals[..hospital], before, after)
    invariant shares.values().sum(share => share.before.units)
      == before.shares[..hospital].sum(share => share.units)
    invariant shares.values().sum(share => share.after.units)
      == after.shares[..hospital].sum(share => share.units)

    share = Compared { before: before.shares[hospital], after: after.shares[hospital] }
    if share.before != 0 or share.after != 0 { shares[id] = share }
  }

  shares
}

fn changed_orders(tried: Trial, product: Str) -> List<ChangedOrder> {
  before = tried.bought.before.packs_by_hospital(product)
  after = tried.bought.after.packs_by_hospital(product)
  var changed = List<ChangedOrder>()
  for at, hospital in tried.hospitals {
    if before[at] == after[at] { continue }
    changed.push(ChangedOrder {
      hospital,
      product,
      packs: Compared { before: before[at], after: after[at] },
    })
  }

  changed
}
