// What's paid and what comes back, before and after a switch.
part proofs/costs

import ./compared { Compared }
import ./contract { Money }
import ./pricing { Bill }
import ./trial { Repriced }

// `net_change` is above 0 if the switch costs money.
pub data Costs { spend: Compared<Money>, rebates: Compared<Money>, net_change: Money }

pub fn of_group(contracts: [Repriced]) -> Costs {
  claim result.net_change.units == contracts.sum(repriced => repriced.change_cents())

  net(
    spend: add_up(contracts, bill => bill.spends.sum(spend => Money(spend))),
    rebates: add_up(contracts, bill => bill.payouts.sum(payout => payout.amount)),
  )
}

pub spec fn change_cents_of(hospital: Int, contracts: [Repriced]) -> Int {
  contracts.sum(repriced => repriced.change_cents_of(hospital))
}

pub spec fn Costs.is_right_for(self, hospital: Int, contracts: [Repriced]) -> Bool {
  @net_change.units == change_cents_of(hospital, contracts)
    and @net_change.units
      == (@spend.after.units - @rebates.after.units) - (@spend.before.units - @rebates.before.units)
    and @spend.before.units == contracts.sum(repriced => repriced.before.spend_of(hospital))
    and @spend.after.units == contracts.sum(repriced => repriced.after.spend_of(hospital))
    and @rebates.before.units == contracts.sum(repriced => repriced.before.rebates_of(hospital))
    and @rebates.after.units == contracts.sum(repriced => repriced.after.rebates_of(hospital))
}

pub spec fn Costs.has_no_rebates(self) -> Bool {
  @rebates.before == 0
    and @rebates.after == 0
    and @net_change.units == @spend.after.units - @spend.before.units
}

pub fn of_hospital(contracts: [Repriced], hospital: Size) -> Costs {
  claim result.is_right_for(hospital, contracts)

  net(
    spend: add_up(contracts, bill => bill.spends[hospital]),
    rebates: add_up(contracts, bill => bill.payouts.sum(payout => payout.shares[hospital])),
  )
}

fn add_up(contracts: [Repriced], amount: fn(Bill) -> Money) -> Compared<Money> {
  Compared {
    before: contracts.sum(repriced => amount(repriced.before)),
    after: contracts.sum(repriced => amount(repriced.after)),
  }
}

fn net(spend: Compared<Money>, rebates: Compared<Money>) -> Costs {
  net_change = (spend.after - rebates.after) - (spend.before - rebates.before)
  Costs { spend, rebates, net_change }
}
