// Tries a proposal, by repricing each contract that it affects.
part proofs/trial

import ./affected_contracts { is_affected }
import ./buying
import ./compared { Compared }
import ./contract { Contract }
import ./pricing { Bill }
import ./proposal { Proposal }
import ./purchases { Purchases }
import ./references
import ./refusal
import ./size_limits
import ./standing { Status }
import ./state { State }
import ./whole_change

pub data Repriced { id: Text, terms: Contract, before: Bill, after: Bill }

// Orders and bills refer to a hospital by its position in `hospitals`.
pub type Trial {
  pub readonly hospitals: List<Text>,
  pub readonly bought: Compared<Purchases>,
  pub readonly contracts: List<Repriced>,
}
  claim every at, id in @hospitals { not @hospitals[..at].has(id) }
  claim @bought.before.hospital_count == @hospitals.size
  claim every repriced in @contracts { repriced.is_for(@hospitals.size) }
  claim every repriced in @contracts { repriced.is_right(@bought) }

spec fn Repriced.is_right(self, bought: Compared<Purchases>) -> Bool {
  @before.is_right(@terms, bought.before) and @after.is_right(@terms, bought.after)
}

pub spec fn Repriced.is_for(self, hospital_count: Int) -> Bool {
  @before.spends.size == hospital_count and @after.spends.size == hospital_count
}

pub spec fn Repriced.change_cents_of(self, hospital: Int) -> Int {
  @after.net_cents_of(hospital) - @before.net_cents_of(hospital)
}

pub spec fn Repriced.change_cents(self) -> Int { @after.net_cents() - @before.net_cents() }

pub fn run(state: State, proposed: Proposal) -> Trial {
  claim if succeeds {
    result.hospitals == state.hospitals.entries().map(row => row.0)
  }

  claim if succeeds { references.are_sound(proposed.switches, state) }
  claim if succeeds { buying.is_bought_for(result.bought, state, proposed) }
  claim if succeeds {
    every repriced in result.contracts {
      identical(state.contracts.row(repriced.id), some(repriced.terms))
        and is_affected(repriced.terms, proposed.switches, result.bought)
    }
  }

  claim if succeeds {
    every (id, terms) in state.contracts.entries() {
      if is_affected(terms, proposed.switches, result.bought) {
        any repriced in result.contracts { repriced.id == id }
      }
    }
  }

  // The contracts that are repriced account for the change under all of the group's contracts.
  claim if succeeds and state.has_sound_contracts() {
    result.contracts.sum(repriced => repriced.change_cents())
      == whole_change.cents(state, result.bought)
  }

  // They also account for every tier and rebate that's gained or lost.
  claim if succeeds {
    every status: Status {
      if status is :gained | :lost {
        result.contracts.sum(repriced => status.count_in(repriced.terms, result.bought))
          == whole_change.count(status, state, result.bought)
      }
    }
  }

  references.check_proposal(state, proposed)
  hospitals = state.hospitals.all().keys()
  bought = buying.buy(state, proposed)
  for at, switch in proposed.switches {
    if not bought.before.orders_of(switch.from)
        .any(order => order.packs > 0 and switch.hospitals.has(hospitals[order.hospital])) {
      fail refusal.at("switches[{at}].from", "no_demand", "isn't needed by any of these hospitals")
    }
  }

  affected = affected_contracts.of_trial(state, proposed, bought)
  proof affected_contracts.affected_make_the_whole_change(affected, state, proposed, bought)
  size_limits.check_spend(affected, product => bought.before.total_packs(product))
  size_limits.check_spend(affected, product => bought.after.total_packs(product))
  contracts = affected.map(((id, terms)) => reprice(id, terms, bought))
  prove contracts.sum(repriced => repriced.change_cents())
    == affected.sum(row => whole_change.cents_under(row.1, bought))
  prove every status: Status {
    contracts.sum(repriced => status.count_in(repriced.terms, bought))
      == affected.sum(row => status.count_in(row.1, bought))
  }

  Trial { hospitals, bought, contracts }
}

fn reprice(id: Str, terms: Contract, bought: Compared<Purchases>) -> Repriced {
  claim result.id == id and identical(result.terms, terms) and result.is_right(bought)
  claim result.change_cents() == whole_change.cents_under(terms, bought)
  claim result.before.spends.size == bought.before.hospital_count
  claim result.after.spends.size == bought.after.hospital_count

  Repriced {
    id,
    terms,
    before: pricing.bill(terms, bought.before),
    after: pricing.bill(terms, bought.after),
  }
}
