// A switch of suppliers that a buyer wants to try.
part proofs/proposal

import json { Json }
import ./catalog { Code, Name }
import ./contract { Percentage }
import ./demand { UnitsByProduct }
import ./purchases { Needs }

pub type Hospitals = Set<Code> where it.size >= 1, "can't be empty"

pub type Portion = Percentage where 0 <= it <= 100

// These hospitals buy `to` in place of `from`, for `percent` of their demand or else for all of it.
pub data Switch { hospitals: Hospitals, from: Code, to: Code, percent: Portion? = none }
pub Switch is Json { null_is_none = false }

pub spec fn Switch.hundredths(self) -> Int { @percent?.units else 10_000 }

pub fn Switch.portion(self) -> Portion { @percent else 100 }

pub type Switches = List<Switch> where it.size >= 1, "can't be empty"

// `demand` is by hospital. It replaces the stored figure for each product that it names, both
// before and after the switch, and only in this trial.
pub data Proposal is Json {
  name: Name,
  demand: Map<Code, UnitsByProduct> = Map(),
  switches: Switches,
}

// `needs` has each figure that was submitted for the hospital, and otherwise the stored one.
pub spec fn Proposal.expects(self, hospital: Str, stored: UnitsByProduct, needs: Needs) -> Bool {
  every product: Text {
    needs.get(product) == (@demand.get(hospital)?.get(product) else stored.get(product))
  }
}

pub fn Proposal.needs_before(self, hospital: Str, stored: UnitsByProduct) -> Needs {
  claim @expects(hospital, stored, result)

  var needs: Needs = Map()
  set_each(edit needs, stored)
  if @demand.get(hospital) is some(submitted) { set_each(edit needs, submitted) }
  needs
}

fn set_each(edit needs: Needs, figures: UnitsByProduct) {
  claim every product: Text {
    needs.get(product) == (figures.get(product) else (old needs).get(product))
  }

  for product, units in figures { needs[product] = units }
}

// How much of a hospital's demand for a product these switches move, in hundredths of a percent.
pub spec fn hundredths_switched(switches: [Switch], hospital: Str, product: Text) -> Int {
  switches.sum(switch => if switch.hospitals.has(hospital) and switch.from == product {
    switch.hundredths()
  } else {
    0
  })
}

// Together they move the demand times the sum of their percents, rounded down.
spec fn units_leaving(product: Text, switches: [Switch], hospital: Str, before: Needs) -> Int {
  spec units = before.get(product) else 0
  spec hundredths = hundredths_switched(switches, hospital, product)
  claim if hundredths == 10_000 { result == units }
  claim if hundredths <= 10_000 { 0 <= result <= units }

  exact = (before.get(product) else 0) * hundredths_switched(switches, hospital, product)
  exact.floor_div(10_000)
}

// A switch moves what it adds to the switches before it.
spec fn units_moved(switch: Switch, earlier: [Switch], hospital: Str, before: Needs) -> Int {
  // That's less than one unit from its exact percentage, and nothing at any other hospital.
  claim if switch.hospitals.has(hospital) {
    result >= 0
      and -10_000
        < result * 10_000 - (before.get(switch.from) else 0) * switch.hundredths()
        < 10_000
  } else {
    result == 0
  }

  units_leaving(switch.from, earlier + [switch], hospital, before)
    - units_leaving(switch.from, earlier, hospital, before)
}

spec fn units_arriving(product: Text, switches: [Switch], hospital: Str, before: Needs) -> Int {
  claim result >= 0

  last = switches.last() else return 0
  earlier = switches[..switches.size - 1]
  units_arriving(product, earlier, hospital, before)
    + if last.to == product { units_moved(last, earlier, hospital, before) } else { 0 }
}

// Switches happen at once, so demand that one moves to a product isn't moved on by another.
pub spec fn shift_of(product: Text, switches: [Switch], hospital: Str, before: Needs) -> Int {
  units_arriving(product, switches, hospital, before)
    - units_leaving(product, switches, hospital, before)
}

// `after` is what the switches make of the hospital's needs.
pub spec fn Proposal.moves(self, hospital: Str, before: Needs, after: Needs) -> Bool {
  every product: Text {
    (after.get(product) else 0)
      == (before.get(product) else 0) + shift_of(product, @switches, hospital, before)
  }
}

// `references.check_proposal` sees that the switches move no more than there is.
pub fn Proposal.needs_after(self, hospital: Str, before: Needs) -> Needs {
  claim @moves(hospital, before, result)
  claim result.values().sum() == before.values().sum()

  shifts = shifts_at(@switches, hospital, @which_switches_apply(hospital), before)
  var after = before
  for product, units in shifts {
    spec done = shifts.entry_list()[..shifts.size - _rest.size()]

    invariant after.values().sum() == before.values().sum() + done.sum(shift => shift.value)
    invariant every other: Text {
      (after.get(other) else 0)
        == (before.get(other) else 0) + if _rest.has(other) { 0 } else { shifts.get(other) else 0 }
    }

    after.get_or_insert(product, 0) += units
  }

  after
}

// `applies` says which of the switches apply to the hospital.
pub spec fn says_which_apply(applies: [Bool], switches: [Switch], hospital: Str) -> Bool {
  applies.size == switches.size
    and every at, switch in switches { applies[at] == switch.hospitals.has(hospital) }
}

pub fn Proposal.which_switches_apply(self, hospital: Str) -> List<Bool> {
  claim says_which_apply(result, @switches, hospital)

  @switches.map(switch => switch.hospitals.has(hospital))
}

// How many more units a hospital needs of each product that it switches, or if below 0, how many
// fewer. It's given `applies` so that a sweep needn't search every switch again at each step.
pub fn shifts_at(
  switches: [Switch],
  hospital: Str,
  applies: [Bool],
  before: Needs,
) -> Map<Text, Int> {
  proved require says_which_apply(applies, switches, hospital)
  claim every product: Text {
    (result.get(product) else 0) == shift_of(product, switches, hospital, before)
  }

  claim result.values().sum() == 0

  var shifts = Map<Text, Int>(), switched = Map<Text, Percentage>()
  for at, switch in switches {
    spec done = switches[..at]

    invariant shifts.values().sum() == 0
    invariant every product: Text {
      (switched.get(product)?.units else 0) == hundredths_switched(done, hospital, product)
    }

    invariant every product: Text {
      (shifts.get(product) else 0) == shift_of(product, done, hospital, before)
    }

    proof one_more_switch(switches, at, hospital, before)
    if not applies[at] { continue }

    needed = before.get(switch.from) else 0
    edit so_far = switched.get_or_insert(switch.from, 0)
    units = part_of(needed, so_far + switch.portion()) - part_of(needed, so_far)
    prove units == units_moved(switch, switches[..at], hospital, before)
    so_far += switch.portion()
    shifts.get_or_insert(switch.from, 0) -= units
    shifts.get_or_insert(switch.to, 0) += units
  }

  shifts
}

fn part_of(units: Size, percent: Percentage) -> Int { (units * percent.units).floor_div(10_000) }

// They differ at most in their switches' percents.
pub spec fn Proposal.is_like(self, other: Proposal) -> Bool {
  identical(@demand, other.demand)
    and @switches.size == other.switches.size
    and every at, switch in @switches {
      identical(switch, Switch { ..other.switches[at], percent: switch.percent })
    }
}

pub type WholePercent = Int where 0 <= it <= 100

// The trial at one step of a sweep. Switches that have a percent keep it.
pub fn Proposal.at_percent(self, percent: WholePercent) -> Proposal {
  claim result.is_like(self)
  claim every at, switch in result.switches {
    switch.hundredths() == (@switches[at].percent?.units else (100 * percent))
  }

  switches =
    @switches.map(switch => Switch { ..switch, percent: switch.percent else Portion(percent) })
  Proposal { name: @name, demand: @demand, switches }
}

pub spec fn is_switched(product: Text, switches: [Switch]) -> Bool {
  any switch in switches { switch.from == product or switch.to == product }
}

pub fn Proposal.switched_products(self) -> Set<Text> {
  claim every switch in @switches { result.has(switch.from) and result.has(switch.to) }
  claim every product in result { is_switched(product, @switches) }

  var products = Set<Text>()
  for switch in @switches {
    products.add(switch.from)
    products.add(switch.to)
  }

  products
}
