// Where the group stands against a tier's or a rebate's conditions, before and after a switch.
import ./catalog { Code }
import ./compared { Compared }
import ./contract { Condition, Contract, Percentage }
import ./pricing
import ./purchases { Purchases }
import ./threshold { Volumes, all_hold, holds_after_losing }

pub type Status = kept | gained | lost | unmet

pub spec fn Status.is_right(
  self,
  conditions: [Condition],
  supplier: Code,
  bought: Compared<Purchases>,
) -> Bool {
  (self is :kept | :lost) == all_hold(conditions, supplier, bought.before.volumes)
    and (self is :kept | :gained) == all_hold(conditions, supplier, bought.after.volumes)
}

// How many of a contract's tiers and rebates have this status.
pub spec fn Status.count_in(self, terms: Contract, bought: Compared<Purchases>) -> Int {
  terms.tiers.count(tier => @is_right(tier.conditions, terms.supplier, bought))
    + terms.rebates.count(offer => @is_right(offer.conditions, terms.supplier, bought))
}

pub data Standing { name: Text, status: Status, thresholds: List<Threshold> }
pub data Threshold { condition: Condition, before: Position, after: Position }

// `share_percent` is rounded down, so that a share that falls short never looks enough. It's none
// for a volume, or if nothing is bought in the category.
pub data Position { units: Int, needed_units: Int, margin_units: Int, share_percent: Percentage? }

pub fn of(
  name: Str,
  conditions: [Condition],
  supplier: Code,
  bought: Compared<Purchases>,
) -> Standing {
  claim result.status.is_right(conditions, supplier, bought)

  thresholds = conditions.map(condition => Threshold {
    condition,
    before: position(condition, supplier, bought.before.volumes),
    after: position(condition, supplier, bought.after.volumes),
  })

  Standing { name, status: status_of(conditions, supplier, bought), thresholds }
}

pub fn status_of(conditions: [Condition], supplier: Code, bought: Compared<Purchases>) -> Status {
  claim result.is_right(conditions, supplier, bought)

  was_met = threshold.are_met(conditions, supplier, bought.before.volumes)
  is_met = threshold.are_met(conditions, supplier, bought.after.volumes)
  status_for(was_met, is_met)
}

table status_for(was_met: Bool, is_met: Bool) -> Status {
  true  | true  => :kept
  false | true  => :gained
  true  | false => :lost
  false | false => :unmet
}

fn position(condition: Condition, supplier: Code, volumes: Volumes) -> Position {
  claim holds_after_losing(condition, supplier, volumes, result.margin_units)
  claim not holds_after_losing(condition, supplier, volumes, result.margin_units + 1)

  reading = threshold.measure(condition, supplier, volumes)
  Position {
    units: reading.units,
    needed_units: reading.needed_units,
    margin_units: reading.margin(),
    share_percent: share_percent(condition, reading.units, volumes),
  }
}

fn share_percent(condition: Condition, units: Size, volumes: Volumes) -> Percentage? {
  :share(share) = condition else return none
  total = try volumes.by_category.get(share.category)
  Percentage(100).mul_div(units, total, :down)
}

pub proof fn same_footing_keeps_its_terms(terms: Contract, bought: Compared<Purchases>) {
  require pricing.has_same_footing(terms, bought.before, bought.after)
  claim Status.gained.count_in(terms, bought) == 0 and Status.lost.count_in(terms, bought) == 0

  prove every tier in terms.tiers {
    all_hold(tier.conditions, terms.supplier, bought.before.volumes)
      == all_hold(tier.conditions, terms.supplier, bought.after.volumes)
  }

  prove every offer in terms.rebates {
    all_hold(offer.conditions, terms.supplier, bought.before.volumes)
      == all_hold(offer.conditions, terms.supplier, bought.after.volumes)
  }
}
