// A slow, plain way to price all of a group's contracts, from the words of SPEC.md and NOTES.md. It
// calls none of the service's functions, and has no idea of an affected contract.
import ./contract { Condition, Contract }
import ./proposal { Proposal }
import ./state { State }

data Line { hospital: Text, product: Text, supplier: Text, category: Text, packs: Int, units: Int }

// Amounts are in cents, and `earned` has the contract and name of each tier and rebate.
pub data Year {
  spend_by_hospital: Map<Text, Int> = Map(),
  rebates: Int = 0,
  earned: Set<Text> = Set(),
}

pub fn Year.cost(self) -> Int { @spend_by_hospital.values().sum() - @rebates }

pub fn year(state: State, proposed: Proposal, is_switched: Bool) -> Year {
  lines = lines_bought(state, proposed, is_switched)
  var found = Year {}
  for (id, terms) in state.contracts.all().to_list() {
    tiers = terms.tiers.filter(tier => tier.conditions.all(c => holds(c, terms, lines)))
    for tier in tiers { found.earned.add("{id} {tier.name}") }

    prices = tiers[tiers.size - 1].prices
    for line in lines {
      cents = prices.get(line.product)?.units else 0
      found.spend_by_hospital.get_or_insert(line.hospital, 0) += cents * line.packs
    }

    for rebate in terms.rebates {
      if not rebate.conditions.all(c => holds(c, terms, lines)) { continue }
      found.earned.add("{id} {rebate.name}")
      rebated = lines.filter(line => rebate.products.has(line.product))
      spend = rebated.sum(line => (prices.get(line.product)?.units else 0) * line.packs)
      found.rebates += (spend * rebate.percent.units + 5_000) / 10_000
    }
  }

  found
}

fn holds(condition: Condition, terms: Contract, lines: [Line]) -> Bool {
  match condition {
    :volume(volume) => {
      counted = lines.filter(line => volume.products.has(line.product))
      counted.sum(line => line.units) >= volume.min_units
    }
    :share(share) => {
      in_category = lines.filter(line => line.category == share.category)
      total = in_category.sum(line => line.units)
      own = in_category.filter(line => line.supplier == terms.supplier).sum(line => line.units)
      total > 0 and own * 10_000 / total >= share.min_percent.units
    }
  }
}

fn lines_bought(state: State, proposed: Proposal, is_switched: Bool) -> List<Line> {
  var lines = List<Line>()
  products = state.products.all().to_list()
  for hospital in state.hospitals.all().keys() {
    for (id, product) in products {
      var needed = 0, packs = 0
      for (original, _) in products {
        switch = proposed.switches.first_where(
          s => is_switched and s.from == original and s.hospitals.has(hospital)
        )
        ends_here = if switch is some(s) { s.to == id } else { original == id }
        if ends_here {
          needed += expected_units(state, proposed, hospital, original)
        }
      }

      while packs * product.usable_units < needed { packs += 1 }
      category = state.items.get(product.item)?.category else panic("the item is missing")
      units = packs * product.usable_units
      lines.push(Line { hospital, product: id, supplier: product.supplier, category, packs, units })
    }
  }

  lines
}

fn expected_units(state: State, proposed: Proposal, hospital: Str, product: Str) -> Int {
  if proposed.demand.get(hospital) is some(sent) and sent.get(product) is some(n) { return n }
  if state.demands.get(hospital) is some(saved) and saved.units.get(product) is some(n) { return n }
  0
}
