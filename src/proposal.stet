// A switch of suppliers that a buyer wants to try.
import json { Json }
import ./catalog { Code, Name }
import ./demand { UnitsByProduct }
import ./purchases { Needs }

pub type Hospitals = Set<Code> where it.size >= 1, "can't be empty"

// These hospitals buy `to` in place of `from`.
pub data Switch { hospitals: Hospitals, from: Code, to: Code }
pub type Switches = List<Switch> where it.size >= 1, "can't be empty"

// `demand` is by hospital. It replaces the stored figure for each product that it names, both
// before and after the switch, and only in this trial.
pub data Proposal is Json {
  name: Name,
  demand: Map<Code, UnitsByProduct> = Map(),
  switches: Switches,
}

pub fn Proposal.needs_before(self, hospital: Str, stored: UnitsByProduct) -> Needs {
  var needs: Needs = Map()
  for product, units in stored { needs[product] = units }
  if @demand.get(hospital) is some(submitted) {
    for product, units in submitted { needs[product] = units }
  }

  needs
}

// The switches happen at once, so demand that one moves to a product isn't moved on by another.
pub fn Proposal.needs_after(self, hospital: Str, before: Needs) -> Needs {
  claim result.values().sum() == before.values().sum()

  var replacements = Map<Text, Text>()
  for switch in @switches {
    if switch.hospitals.has(hospital) { replacements[switch.from] = switch.to }
  }

  var after: Needs = Map()
  for product, units in before {
    after.get_or_insert(replacements.get(product) else product, 0) += units
  }

  after
}

pub fn Proposal.switched_products(self) -> Set<Text> {
  var products = Set<Text>()
  for switch in @switches {
    products.add(switch.from)
    products.add(switch.to)
  }

  products
}
