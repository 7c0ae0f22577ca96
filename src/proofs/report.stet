// Why a report gives an affiliate nothing from a rebate.
part of report

import ../pricing

// An affiliate has no rebates before or after, so its net change is just the change in its spend.
pub proof fn affiliates_get_no_rebates(state: State, proposed: Proposal, id: Text) {
  require state.hospitals.row(id) is some(hospital) and hospital.affiliate
  claim if trial.run(state, proposed) returns tried {
    if in_short(state, tried) returns found {
      found.hospitals.get(id) is some(paid) and paid.has_no_rebates()
    }
  }

  if trial.run(state, proposed) returns tried {
    spec at = tried.hospitals.find(id) else 0
    prove tried.hospitals[at] == id and not tried.bought.before.is_member[at]
    prove every repriced in tried.contracts {
      repriced.before.rebates_of(at) == 0 and repriced.after.rebates_of(at) == 0
    } by {
      pricing.affiliate_gets_nothing(repriced.before, repriced.terms, tried.bought.before, at)
      pricing.affiliate_gets_nothing(repriced.after, repriced.terms, tried.bought.after, at)
    }
  }
}

// Nor does it have a cent in the shares of any one rebate.
pub proof fn affiliates_get_no_share(state: State, proposed: Proposal, id: Text) {
  require state.hospitals.row(id) is some(hospital) and hospital.affiliate
  claim if trial.run(state, proposed) returns tried {
    every repriced in tried.contracts {
      every at in 0..repriced.terms.rebates.size {
        if shares_of(tried, repriced, at) returns shares {
          (shares.get(id)?.before else 0) == 0 and (shares.get(id)?.after else 0) == 0
        }
      }
    }
  }

  if trial.run(state, proposed) returns tried {
    spec hospital = tried.hospitals.find(id) else 0
    prove tried.hospitals[hospital] == id and not tried.bought.before.is_member[hospital]
    prove every repriced in tried.contracts {
      every at in 0..repriced.terms.rebates.size {
        repriced.before.payouts[at].shares[hospital] == 0
          and repriced.after.payouts[at].shares[hospital] == 0
      }
    }
  }
}
