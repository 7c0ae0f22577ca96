// What a rebate pays the group, and each hospital's share of that.
import ./catalog { Code }
import ./contract { Money, Rebate }
import ./threshold { Volumes }

pub type Spend = Money where it >= 0

// `shares` has an amount for each hospital.
pub type Payout { pub readonly amount: Money, pub readonly shares: List<Money> }
  claim @shares.sum(share => share.units) == @amount.units

// What a rebate pays on a spend, in cents. Half a cent is rounded up. A group with no members has
// nobody to pay it to.
pub spec fn cents_due(
  terms: Rebate,
  supplier: Code,
  volumes: Volumes,
  spent_cents: Int,
  has_members: Bool,
) -> Int {
  if not has_members or not threshold.all_hold(terms.conditions, supplier, volumes) { return 0 }
  (spent_cents * terms.percent.units + 5_000).floor_div(10_000)
}

pub spec fn in_cents(spends: [Spend]) -> [Int] { spends.map(spend => spend.units) }

// The members share it by what they spend, or equally if none of them spends anything.
pub spec fn Payout.is_shared_by(self, spent_cents: [Int], is_member: [Bool]) -> Bool {
  by_members = range_list(0, spent_cents.size)
    .map(at => if is_member.get(at) == true { spent_cents[at] } else { 0 })
  if any cents in by_members { cents > 0 } { return @follows(by_members) }
  @follows(is_member.map(counts => if counts { 1 } else { 0 }))
}

// Each share is less than a cent from its exact proportion. No hospital pays toward a rebate, or
// shares in one if it has no weight.
spec fn Payout.follows(self, weights: [Int]) -> Bool {
  total = weights.sum()
  @shares.size == weights.size and every at, share in @shares {
    if @amount == 0 or weights[at] == 0 {
      share == 0
    } else {
      share >= 0 and -total < share.units * total - @amount.units * weights[at] < total
    }
  }
}

// `spends` is what each hospital spends on the rebate's products, whether or not it's a member. The
// rebate is rounded once, for the whole group, as the supplier would pay it.
pub fn pay(
  terms: Rebate,
  supplier: Code,
  volumes: Volumes,
  spends: [Spend],
  is_member: [Bool],
) -> Payout {
  require is_member.size == spends.size

  spec is_earned = threshold.all_hold(terms.conditions, supplier, volumes)
  spec spent_cents = in_cents(spends).sum()
  claim result.amount.units == cents_due(terms, supplier, volumes, spent_cents, is_member.has(true))
  claim result.is_shared_by(in_cents(spends), is_member)
  claim if not is_earned { result.amount == 0 }
  claim if is_earned and is_member.has(true) {
    -5_000 < result.amount.units * 10_000 - spent_cents * terms.percent.units <= 5_000
  }

  // No one rebate is more than the spend that it's paid on.
  claim 0 <= result.amount.units <= spent_cents

  is_paid = is_member.has(true) and threshold.are_met(terms.conditions, supplier, volumes)
  cents = if is_paid { cents_on(spends.sum(spend => spend.units), terms) } else { 0 }
  share_out(Money.units(cents), spends, is_member)
}

// What a rebate pays on the group's spend, once it's earned.
pub fn cents_on(spent_cents: Int, terms: Rebate) -> Int {
  spent_cents.mul_div(terms.percent.units, 10_000, :half_up)
    else panic("a rebate is no more than the spend")
}

fn share_out(amount: Spend, spends: [Spend], is_member: [Bool]) -> Payout {
  require is_member.size == spends.size
  claim result.amount == amount and result.is_shared_by(in_cents(spends), is_member)

  if amount == 0 {
    return Payout { amount, shares: List.filled(spends.size, Money(0)) }
  }

  shares = Money(amount).split_by_weights(weights_of(spends, is_member))
    else panic("there's no rebate unless the group has a member")
  Payout { amount, shares }
}

// A rebate may be earned on what affiliates alone spend. It's still the members', in equal parts.
fn weights_of(spends: [Spend], is_member: [Bool]) -> List<Int> {
  spent = List.filled_by(spends.size, at => if is_member[at] { spends[at].units } else { 0 })
  if spent.any(cents => cents > 0) { return spent }
  is_member.map(counts => if counts { 1 } else { 0 })
}
