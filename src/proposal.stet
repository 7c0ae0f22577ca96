// A switch of suppliers that a buyer wants to try.
import json { Json }
import ./catalog { Code, Name }
import ./demand { UnitsByProduct }
import ./purchases { Needs }

pub type Hospitals = Set<Code> where it.size >= 1, "can't be empty"

// These hospitals buy `to` in place of `from`.
pub data Switch { hospitals: Hospitals, from: Code, to: Code }
pub type Switches = List<Switch> where it.size >= 1, "can't be empty"

// `demand` is by hospital. It replaces the stored figure for each product that it names, both
// before and after the switch, and only in this trial.
pub data Proposal is Json {
  name: Name,
  demand: Map<Code, UnitsByProduct> = Map(),
  switches: Switches,
}

// `needs` has each figure that was submitted for the hospital, and otherwise the stored one.
pub spec fn Proposal.expects(self, hospital: Str, stored: UnitsByProduct, needs: Needs) -> Bool {
  every product: Text {
    needs.get(product) == (@demand.get(hospital)?.get(product) else stored.get(product))
  }
}

pub fn Proposal.needs_before(self, hospital: Str, stored: UnitsByProduct) -> Needs {
  claim @expects(hospital, stored, result)

  var needs: Needs = Map()
  set_each(edit needs, stored)
  if @demand.get(hospital) is some(submitted) { set_each(edit needs, submitted) }
  needs
}

fn set_each(edit needs: Needs, figures: UnitsByProduct) {
  claim every product: Text {
    needs.get(product) == (figures.get(product) else (old needs).get(product))
  }

  for product, units in figures { needs[product] = units }
}

// The product that a hospital buys in place of this one, which is the same one unless a switch
// names them both. `references.check_proposal` sees that no two switches do.
pub spec fn replacement(switches: [Switch], hospital: Str, product: Text) -> Text {
  claim result == product or any switch in switches {
    switch.hospitals.has(hospital) and switch.from == product and switch.to == result
  }

  last = switches.last() else return product
  if last.hospitals.has(hospital) and last.from == product { return last.to }
  replacement(switches[..switches.size - 1], hospital, product)
}

// How many of these units end up as demand for `product`.
pub spec fn units_ending_at(
  product: Text,
  needs: [MapEntry<Text, Size>],
  switches: [Switch],
  hospital: Str,
) -> Int {
  needs.sum(need => if replacement(switches, hospital, need.key) == product {
    need.value
  } else {
    0
  })
}

// `after` is what the switches make of the hospital's needs. They happen at once, so demand that
// one moves to a product isn't moved on by another.
pub spec fn Proposal.moves(self, hospital: Str, before: Needs, after: Needs) -> Bool {
  every product: Text {
    (after.get(product) else 0)
      == units_ending_at(product, before.entry_list(), @switches, hospital)
  }
}

pub fn Proposal.needs_after(self, hospital: Str, before: Needs) -> Needs {
  claim @moves(hospital, before, result)
  claim result.values().sum() == before.values().sum()

  replacements = @replacements_at(hospital)
  var after: Needs = Map()
  for product, units in before {
    spec done = before.entry_list()[..before.size - _rest.size()]

    invariant after.values().sum() == done.sum(need => need.value)
    invariant every other: Text {
      (after.get(other) else 0) == units_ending_at(other, done, @switches, hospital)
    }

    after.get_or_insert(replacements.get(product) else product, 0) += units
  }

  after
}

fn Proposal.replacements_at(self, hospital: Str) -> Map<Text, Text> {
  claim every product: Text {
    (result.get(product) else product) == replacement(@switches, hospital, product)
  }

  var replacements = Map<Text, Text>()
  for at, switch in @switches {
    invariant every product: Text {
      (replacements.get(product) else product) == replacement(@switches[..at], hospital, product)
    }

    if switch.hospitals.has(hospital) { replacements[switch.from] = switch.to }
  }

  replacements
}

// A hospital's demand for a product stays as it is, unless a switch names both.
pub proof fn other_demand_stays(product: Text, needs: Needs, switches: [Switch], hospital: Str) {
  require every switch in switches {
    not switch.hospitals.has(hospital) or (switch.from != product and switch.to != product)
  }

  claim units_ending_at(product, needs.entry_list(), switches, hospital)
    == (needs.get(product) else 0)
}

pub fn Proposal.switched_products(self) -> Set<Text> {
  claim every switch in @switches { result.has(switch.from) and result.has(switch.to) }

  var products = Set<Text>()
  for switch in @switches {
    products.add(switch.from)
    products.add(switch.to)
  }

  products
}
