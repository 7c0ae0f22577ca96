// What switches do to one hospital's demand.
part of proposal

// A switch takes from its `from` what it gives to its `to`, and changes nothing else.
proof fn one_more_switch(switches: [Switch], at: Size, hospital: Str, before: Needs) {
  require at < switches.size

  spec switch = switches[at]
  spec units = units_moved(switch, switches[..at], hospital, before)
  claim every product: Text {
    shift_of(product, switches[..at + 1], hospital, before)
      == shift_of(product, switches[..at], hospital, before)
        + (if product == switch.to { units } else { 0 })
        - (if product == switch.from { units } else { 0 })
  }
}

// A hospital's demand for a product stays as it is, unless a switch names both.
pub proof fn other_demand_stays(product: Text, needs: Needs, switches: [Switch], hospital: Str) {
  require every switch in switches {
    not switch.hospitals.has(hospital) or (switch.from != product and switch.to != product)
  }

  claim shift_of(product, switches, hospital, needs) == 0
}

// Only the figures matter, and not the order that they're in.
pub proof fn same_needs_shift_alike(
  product: Text,
  switches: [Switch],
  hospital: Str,
  ours: Needs,
  theirs: Needs,
) {
  require every id: Text { ours.get(id) == theirs.get(id) }
  claim shift_of(product, switches, hospital, ours) == shift_of(product, switches, hospital, theirs)

  prove every count in 0..=switches.size {
    units_arriving(product, switches[..count], hospital, ours)
      == units_arriving(product, switches[..count], hospital, theirs)
  }
}
