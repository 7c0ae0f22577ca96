// Works out what the whole group buys before and after a switch, and reprices the contracts that
// the difference affects.
part proofs/trial

import ./buying
import ./compared { Compared }
import ./contract { Contract }
import ./pricing { Bill }
import ./proposal { Proposal, Switch }
import ./purchases { Purchases }
import ./references
import ./refusal
import ./size_limits
import ./standing { Status }
import ./state { State }
import ./threshold
import ./whole_change

pub data Repriced { id: Text, terms: Contract, before: Bill, after: Bill }

// Orders and bills refer to a hospital by its position in `hospitals`.
pub type Trial {
  pub readonly hospitals: List<Text>,
  pub readonly bought: Compared<Purchases>,
  pub readonly contracts: List<Repriced>,
}
  claim every at, id in @hospitals { not @hospitals[..at].has(id) }
  claim @bought.before.hospital_count == @hospitals.size
  claim every repriced in @contracts { repriced.is_for(@hospitals.size) }
  claim every repriced in @contracts { repriced.is_right(@bought) }

spec fn Repriced.is_right(self, bought: Compared<Purchases>) -> Bool {
  @before.is_right(@terms, bought.before) and @after.is_right(@terms, bought.after)
}

pub spec fn Repriced.is_for(self, hospital_count: Int) -> Bool {
  @before.spends.size == hospital_count and @after.spends.size == hospital_count
}

pub spec fn Repriced.change_cents_of(self, hospital: Int) -> Int {
  @after.net_cents_of(hospital) - @before.net_cents_of(hospital)
}

pub spec fn Repriced.change_cents(self) -> Int { @after.net_cents() - @before.net_cents() }

// The contract prices a switched product, or the switches move one of its conditions.
pub spec fn is_touched(
  id: Text,
  state: State,
  proposed: Proposal,
  bought: Compared<Purchases>,
) -> Bool {
  terms = state.contracts.row(id) else return false
  has_moved_condition(terms, bought)
    or any product in terms.products() { proposal.is_switched(product, proposed.switches) }
}

pub spec fn has_moved_condition(terms: Contract, bought: Compared<Purchases>) -> Bool {
  any condition in terms.conditions() {
    not threshold.is_unmoved(condition, terms.supplier, bought.before.volumes, bought.after.volumes)
  }
}

pub fn run(state: State, proposed: Proposal) -> Trial {
  claim if succeeds {
    result.hospitals == state.hospitals.entries().map(row => row.0)
  }

  claim if succeeds { references.are_sound(proposed.switches, state) }
  claim if succeeds { buying.is_bought_for(result.bought, state, proposed) }
  claim if succeeds {
    every repriced in result.contracts {
      identical(state.contracts.row(repriced.id), some(repriced.terms))
        and is_touched(repriced.id, state, proposed, result.bought)
    }
  }

  // The contracts that are repriced account for the change under all of the group's contracts.
  claim if succeeds and state.has_sound_contracts() {
    result.contracts.sum(repriced => repriced.change_cents())
      == whole_change.cents(state, result.bought)
  }

  // They also account for every tier and rebate that's gained or lost.
  claim if succeeds {
    every status: Status {
      if status is :gained | :lost {
        result.contracts.sum(repriced => status.count_in(repriced.terms, result.bought))
          == whole_change.count(status, state, result.bought)
      }
    }
  }

  references.check_proposal(state, proposed)
  hospitals = state.hospitals.all().keys()
  bought = buying.buy(state, proposed)
  for at, switch in proposed.switches {
    if not bought.before.orders_of(switch.from)
        .any(order => order.packs > 0 and switch.hospitals.has(hospitals[order.hospital])) {
      fail refusal.at("switches[{at}].from", "no_demand", "isn't needed by any of these hospitals")
    }
  }

  switched = proposed.switched_products()
  prove every product: Text {
    if not switched.has(product) { bought.before.has_same_packs(bought.after, product) }
  } by {
    buying.unswitched_stays(bought, state, proposed, product)
  }

  affected = affected_contracts(state, switched, bought)
  size_limits.check_spend(affected, product => bought.before.total_packs(product))
  size_limits.check_spend(affected, product => bought.after.total_packs(product))
  Trial { hospitals, bought, contracts: affected.map(((id, terms)) => reprice(id, terms, bought)) }
}

fn reprice(id: Str, terms: Contract, bought: Compared<Purchases>) -> Repriced {
  claim result.id == id and identical(result.terms, terms) and result.is_right(bought)
  claim result.change_cents() == whole_change.cents_under(terms, bought)
  claim result.before.spends.size == bought.before.hospital_count
  claim result.after.spends.size == bought.after.hospital_count

  Repriced {
    id,
    terms,
    before: pricing.bill(terms, bought.before),
    after: pricing.bill(terms, bought.after),
  }
}

spec fn differs_only_in(switched: Set<Text>, bought: Compared<Purchases>) -> Bool {
  bought.before.is_member == bought.after.is_member and every product: Text {
    switched.has(product) or bought.before.has_same_packs(bought.after, product)
  }
}

fn affected_contracts(
  state: State,
  switched: Set<Text>,
  bought: Compared<Purchases>,
) -> List<(Text, Contract)> {
  proved require differs_only_in(switched, bought)
  claim if succeeds {
    every (id, terms) in result { identical(state.contracts.row(id), some(terms)) }
  }

  claim if succeeds {
    every (_, terms) in result {
      (any id in terms.products() { switched.has(id) }) or has_moved_condition(terms, bought)
    }
  }

  claim if succeeds and state.has_sound_contracts() {
    result.sum(row => whole_change.cents_under(row.1, bought)) == whole_change.cents(state, bought)
  }

  claim if succeeds {
    every status: Status {
      if status is :gained | :lost {
        result.sum(row => status.count_in(row.1, bought))
          == whole_change.count(status, state, bought)
      }
    }
  }

  var affected = List<(Text, Contract)>(), line_count = 0
  for at, id in state.contracts.all().keys() {
    invariant if state.has_sound_contracts() {
      affected.sum(row => whole_change.cents_under(row.1, bought))
        == state.contracts.entries()[..at].sum(row => whole_change.cents_under(row.1, bought))
    }

    invariant every status: Status {
      if status is :gained | :lost {
        affected.sum(row => status.count_in(row.1, bought))
          == state.contracts.entries()[..at].sum(row => status.count_in(row.1, bought))
      }
    }

    terms = state.contracts.get(id) else panic("the id came from this table")
    if not is_affected(terms, switched, bought) { continue }

    // The limit is tested as they're found, since copies of them all may not fit in memory.
    line_count += size_limits.lines_in_terms(terms)
    size_limits.check_report_lines(line_count)
    affected.push((id, terms))
  }

  affected
}

// Comparing the readings also catches a switch between two rivals that changes this supplier's
// share, as it does when their packs round up differently.
fn is_affected(terms: Contract, switched: Set<Text>, bought: Compared<Purchases>) -> Bool {
  proved require differs_only_in(switched, bought)
  claim if result {
    (any id in terms.products() { switched.has(id) }) or has_moved_condition(terms, bought)
  }

  claim if not result and terms.is_sound() { whole_change.cents_under(terms, bought) == 0 } by {
    pricing.untouched_costs_the_same(terms, bought.before, bought.after)
  }

  claim if not result {
    Status.gained.count_in(terms, bought) == 0 and Status.lost.count_in(terms, bought) == 0
  } by {
    standing.untouched_keeps_its_terms(terms, bought)
  }

  terms.products().any(product => switched.has(product)) or terms.conditions().any(condition => {
    threshold.measure(condition, terms.supplier, bought.before.volumes)
      != threshold.measure(condition, terms.supplier, bought.after.volumes)
  })
}
