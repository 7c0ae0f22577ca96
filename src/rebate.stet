// What a rebate pays the group, and each hospital's share of that.
import ./catalog { Code }
import ./contract { Money, Rebate }
import ./threshold { Volumes }

pub type Spend = Money where it >= 0

// `shares` has an amount for each hospital.
pub type Payout { pub readonly amount: Money, pub readonly shares: List<Money> }
  claim @shares.sum(share => share.units) == @amount.units

// What a rebate pays on a spend, in cents. Half a cent is rounded up.
pub spec fn cents_due(terms: Rebate, supplier: Code, volumes: Volumes, spent_cents: Int) -> Int {
  if not threshold.all_hold(terms.conditions, supplier, volumes) { return 0 }
  (spent_cents * terms.percent.units + 5_000).floor_div(10_000)
}

pub spec fn in_cents(spends: [Spend]) -> [Int] { spends.map(spend => spend.units) }

// Each share is less than a cent from its exact proportion. No hospital pays toward a rebate, or
// shares in one on products that it doesn't buy.
pub spec fn Payout.is_shared_by(self, spent_cents: [Int]) -> Bool {
  total = spent_cents.sum()
  @shares.size == spent_cents.size and every at, share in @shares {
    if @amount == 0 or spent_cents[at] == 0 {
      share == 0
    } else {
      share >= 0 and -total < share.units * total - @amount.units * spent_cents[at] < total
    }
  }
}

// `spends` is what each hospital spends on the rebate's products. The rebate is rounded once, for
// the whole group, as the supplier would pay it.
pub fn pay(terms: Rebate, supplier: Code, volumes: Volumes, spends: [Spend]) -> Payout {
  spec is_earned = threshold.all_hold(terms.conditions, supplier, volumes)
  spec spent_cents = in_cents(spends).sum()
  claim result.amount.units == cents_due(terms, supplier, volumes, spent_cents)
  claim result.is_shared_by(in_cents(spends))
  claim if not is_earned { result.amount == 0 }
  claim if is_earned {
    -5_000 < result.amount.units * 10_000 - spent_cents * terms.percent.units <= 5_000
  }

  // No one rebate is more than the spend that it's paid on.
  claim 0 <= result.amount.units <= spent_cents

  if not threshold.are_met(terms.conditions, supplier, volumes) { return share_out(0, spends) }

  share_out(Money.units(cents_on(spends.sum(spend => spend.units), terms)), spends)
}

// What a rebate pays on the group's spend, once it's earned.
pub fn cents_on(spent_cents: Int, terms: Rebate) -> Int {
  spent_cents.mul_div(terms.percent.units, 10_000, :half_up)
    else panic("a rebate is no more than the spend")
}

fn share_out(amount: Spend, spends: [Spend]) -> Payout {
  claim result.amount == amount and result.is_shared_by(in_cents(spends))

  if amount == 0 {
    return Payout { amount, shares: List.filled(spends.size, Money(0)) }
  }

  shares = Money(amount).split_by_weights(spends.map(spend => spend.units))
    else panic("there's no rebate unless something was spent")
  Payout { amount, shares }
}
