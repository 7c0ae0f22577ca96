// What's paid and what comes back, before and after a switch.
import ./contract { Money }
import ./pricing { Bill }
import ./trial { Compared, Repriced }

// `net_change` is above 0 if the switch costs money.
pub data Costs { spend: Compared<Money>, rebates: Compared<Money>, net_change: Money }

pub fn of_group(contracts: [Repriced]) -> Costs {
  net(
    spend: add_up(contracts, bill => bill.spends.sum(spend => Money(spend))),
    rebates: add_up(contracts, bill => bill.payouts.sum(payout => payout.amount)),
  )
}

pub fn of_hospital(contracts: [Repriced], hospital: Size) -> Costs {
  net(
    spend: add_up(contracts, bill => bill.spends[hospital]),
    rebates: add_up(contracts, bill => bill.payouts.sum(payout => payout.shares[hospital])),
  )
}

fn add_up(contracts: [Repriced], amount: fn(Bill) -> Money) -> Compared<Money> {
  Compared {
    before: contracts.sum(repriced => amount(repriced.before)),
    after: contracts.sum(repriced => amount(repriced.after)),
  }
}

fn net(spend: Compared<Money>, rebates: Compared<Money>) -> Costs {
  net_change = (spend.after - rebates.after) - (spend.before - rebates.before)
  Costs { spend, rebates, net_change }
}
