// Why marking hospitals as affiliates changes nothing in a trial but the rebates.
part of trial

import ../catalog { Code }
import ../contract { Condition }
import ../threshold

// Each hospital orders the same packs. Any contract then has the same tier and the same spend at
// each hospital, and any condition has the same margin.
spec fn differ_only_in_rebates(ours: Purchases, theirs: Purchases) -> Bool {
  has_same_packs = every product: Text { ours.has_same_packs(theirs, product) }
  has_same_bills = every terms: Contract {
    every bills: Compared<Bill> {
      if bills.before.is_right(terms, ours) and bills.after.is_right(terms, theirs) {
        bills.before.tier == bills.after.tier and bills.before.spends == bills.after.spends
      }
    }
  }

  has_same_packs and has_same_bills and every condition: Condition {
    every supplier: Code {
      every lost: Int {
        threshold.holds_after_losing(condition, supplier, ours.volumes, lost)
          == threshold.holds_after_losing(condition, supplier, theirs.volumes, lost)
      }
    }
  }
}

// The two groups have the same hospitals, which may be marked in any way.
pub proof fn marks_change_only_rebates(state: State, marked: State, proposed: Proposal) {
  require identical(marked, State { ..state, hospitals: marked.hospitals })
  require marked.hospitals.entries().map(row => row.0)
    == state.hospitals.entries().map(row => row.0)
  claim if run(state, proposed) returns was {
    if run(marked, proposed) returns now {
      differ_only_in_rebates(was.bought.before, now.bought.before)
        and differ_only_in_rebates(was.bought.after, now.bought.after)
    }
  }

  if run(state, proposed) returns was {
    if run(marked, proposed) returns now {
      marks_change_no_needs(was.bought, now.bought, state, marked, proposed)
      same_needs_differ_only_in_rebates(was.bought.before, now.bought.before)

      // The same goes for what's bought after the switches.
      same_needs_differ_only_in_rebates(was.bought.after, now.bought.after)
    }
  }
}

proof fn marks_change_no_needs(
  was: Compared<Purchases>,
  now: Compared<Purchases>,
  state: State,
  marked: State,
  proposed: Proposal,
) {
  require identical(marked, State { ..state, hospitals: marked.hospitals })
  require marked.hospitals.entries().map(row => row.0)
    == state.hospitals.entries().map(row => row.0)
  require buying.is_bought_for(was, state, proposed), buying.is_bought_for(now, marked, proposed)
  claim was.before.has_same_needs(now.before) and was.after.has_same_needs(now.after)

  spec hospitals = state.hospitals.entries().map(row => row.0)
  prove every at in 0..hospitals.size {
    every id: Text { was.before.needs[at].get(id) == now.before.needs[at].get(id) }
  }

  prove every at in 0..hospitals.size {
    every id: Text {
      (was.after.needs[at].get(id) else 0) == (now.after.needs[at].get(id) else 0)
    }
  } by {
    proposal.same_needs_shift_alike(
      id,
      proposed.switches,
      hospitals[at],
      was.before.needs[at],
      now.before.needs[at],
    )
  }
}

proof fn same_needs_differ_only_in_rebates(ours: Purchases, theirs: Purchases) {
  require ours.has_same_needs(theirs)
  claim differ_only_in_rebates(ours, theirs)

  prove every product: Text { ours.has_same_packs(theirs, product) } by {
    purchases.same_needs_take_the_same_packs(ours, theirs, product)
  }

  prove every condition: Condition {
    every supplier: Code {
      every lost: Int {
        threshold.holds_after_losing(condition, supplier, ours.volumes, lost)
          == threshold.holds_after_losing(condition, supplier, theirs.volumes, lost)
      }
    }
  } by {
    match condition {
      :volume(volume) => prove every id in volume.products.keys() {
        (ours.volumes.by_product.get(id) else 0) == (theirs.volumes.by_product.get(id) else 0)
      } by {
        purchases.same_needs_have_the_same_volume(ours, theirs, :product(id))
      }
      :share(share) => {
        purchases.same_needs_have_the_same_volume(ours, theirs, :category(share.category))
        purchases.same_needs_have_the_same_volume(
          ours,
          theirs,
          :category_and_supplier(share.category, supplier),
        )
      }
    }
  }

  prove every terms: Contract {
    every bills: Compared<Bill> {
      if bills.before.is_right(terms, ours) and bills.after.is_right(terms, theirs) {
        bills.before.tier == bills.after.tier and bills.before.spends == bills.after.spends
      }
    }
  } by {
    pricing.same_orders_spend_the_same(terms, bills.before, bills.after, ours, theirs)
  }
}
