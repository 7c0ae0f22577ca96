// Where the group stands against a tier's or a rebate's conditions, before and after a switch.
part proofs/standing

import ./catalog { Code }
import ./compared { Compared }
import ./contract { Condition, Contract, Percentage }
import ./purchases { Purchases }
import ./threshold { Volumes, all_hold, holds_after_losing }

pub type Status = kept | gained | lost | unmet

pub spec fn Status.is_right(
  self,
  conditions: [Condition],
  supplier: Code,
  bought: Compared<Purchases>,
) -> Bool {
  (self is :kept | :lost) == all_hold(conditions, supplier, bought.before.volumes)
    and (self is :kept | :gained) == all_hold(conditions, supplier, bought.after.volumes)
}

// How many of a contract's tiers and rebates have this status.
pub spec fn Status.count_in(self, terms: Contract, bought: Compared<Purchases>) -> Int {
  terms.tiers.count(tier => @is_right(tier.conditions, terms.supplier, bought))
    + terms.rebates.count(offer => @is_right(offer.conditions, terms.supplier, bought))
}

pub data Standing { name: Text, status: Status, thresholds: List<Threshold> }
pub data Threshold { condition: Condition, before: Position, after: Position }

// `share_percent` is rounded down, so that a share that falls short never looks enough. It's none
// for a volume, or if nothing is bought in the category.
pub data Position { units: Int, needed_units: Int, margin_units: Int, share_percent: Percentage? }

pub fn of(
  name: Str,
  conditions: [Condition],
  supplier: Code,
  bought: Compared<Purchases>,
) -> Standing {
  claim result.status.is_right(conditions, supplier, bought)

  thresholds = conditions.map(condition => Threshold {
    condition,
    before: position(condition, supplier, bought.before.volumes),
    after: position(condition, supplier, bought.after.volumes),
  })

  Standing { name, status: status_of(conditions, supplier, bought), thresholds }
}

pub fn status_of(conditions: [Condition], supplier: Code, bought: Compared<Purchases>) -> Status {
  claim result.is_right(conditions, supplier, bought)

  was_met = threshold.are_met(conditions, supplier, bought.before.volumes)
  is_met = threshold.are_met(conditions, supplier, bought.after.volumes)
  status_for(was_met, is_met)
}

table status_for(was_met: Bool, is_met: Bool) -> Status {
  true  | true  => :kept
  false | true  => :gained
  true  | false => :lost
  false | false => :unmet
}

fn position(condition: Condition, supplier: Code, volumes: Volumes) -> Position {
  claim holds_after_losing(condition, supplier, volumes, result.margin_units)
  claim not holds_after_losing(condition, supplier, volumes, result.margin_units + 1)

  reading = threshold.measure(condition, supplier, volumes)
  Position {
    units: reading.units,
    needed_units: reading.needed_units,
    margin_units: reading.margin(),
    share_percent: share_percent(condition, reading.units, volumes),
  }
}

fn share_percent(condition: Condition, units: Size, volumes: Volumes) -> Percentage? {
  :share(share) = condition else return none
  total = try volumes.by_category.get(share.category)
  Percentage(100).mul_div(units, total, :down)
}
