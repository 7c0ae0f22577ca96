// Whether the group's purchases meet a contract's conditions, and by how much.
import ./catalog { Code }
import ./contract { Condition, Percent }

// The usable units that the whole group buys. What it doesn't buy has no entry.
pub data Volumes {
  by_product: Map<Text, Size> = Map(),
  by_category: Map<Text, Size> = Map(),
  by_category_and_supplier: Map<(Text, Text), Size> = Map(),
}

pub fn Volumes.add(edit self, product: Str, category: Str, supplier: Str, units: Size) {
  @by_product.get_or_insert(product, 0) += units
  @by_category.get_or_insert(category, 0) += units
  @by_category_and_supplier.get_or_insert((category, supplier), 0) += units
}

// What a condition means, if `lost` of the units that count toward it went to another supplier.
// Nobody has a share of a category in which the group buys nothing.
pub spec fn holds_after_losing(
  condition: Condition,
  supplier: Code,
  volumes: Volumes,
  lost: Int,
) -> Bool {
  match condition {
    :volume(volume) => {
      units = volume.products.keys().sum(product => volumes.by_product.get(product) else 0)
      units - lost >= volume.min_units
    }
    :share(share) => {
      own = volumes.by_category_and_supplier.get((share.category, supplier)) else 0
      total = volumes.by_category.get(share.category) else 0
      own - lost > 0 and (own - lost) * 10_000 >= share.min_percent.units * total
    }
  }
}

pub spec fn all_hold(conditions: [Condition], supplier: Code, volumes: Volumes) -> Bool {
  every condition in conditions { holds_after_losing(condition, supplier, volumes, 0) }
}

// As many units count toward the condition after the switch, and it has the same margin.
pub spec fn is_unmoved(
  condition: Condition,
  supplier: Code,
  before: Volumes,
  after: Volumes,
) -> Bool {
  units_toward(condition, supplier, before) == units_toward(condition, supplier, after)
    and every lost: Int {
      holds_after_losing(condition, supplier, before, lost)
        == holds_after_losing(condition, supplier, after, lost)
    }
}

spec fn units_toward(condition: Condition, supplier: Code, volumes: Volumes) -> Int {
  match condition {
    :volume(volume) => volume.products.keys().sum(product => volumes.by_product.get(product) else 0)
    :share(share) => volumes.by_category_and_supplier.get((share.category, supplier)) else 0
  }
}

// The usable units that count toward a condition, and the fewest that would meet it.
pub data Reading { units: Size, needed_units: Size }

// How many units can be lost. Below 0, it's how many more are needed.
pub fn Reading.margin(self) -> Int { @units - @needed_units }

pub fn Reading.is_met(self) -> Bool { @units >= @needed_units }

pub fn measure(condition: Condition, supplier: Code, volumes: Volumes) -> Reading {
  claim result.is_met() == holds_after_losing(condition, supplier, volumes, 0)

  // The whole margin can be lost, but not one unit more.
  claim holds_after_losing(condition, supplier, volumes, result.margin())
  claim not holds_after_losing(condition, supplier, volumes, result.margin() + 1)

  match condition {
    :volume(volume) => Reading {
      units: volumes.of_products(volume.products),
      needed_units: volume.min_units,
    }
    :share(share) => Reading {
      units: volumes.by_category_and_supplier.get((share.category, supplier)) else 0,
      needed_units: units_for_share(
        share.min_percent,
        volumes.by_category.get(share.category) else 0,
      ),
    }
  }
}

// A sweep spends much of its time here, so this doesn't copy the ids as `keys()` would.
fn Volumes.of_products(self, products: Set<Code>) -> Size {
  claim result == products.keys().sum(product => @by_product.get(product) else 0)

  var units = 0
  for product in products { units += @by_product.get(product) else 0 }
  units
}

fn units_for_share(percent: Percent, total: Size) -> Size {
  max(total.mul_div(percent.units, 10_000, :ceiling) else never, 1)
}

pub fn has_moved(condition: Condition, supplier: Code, before: Volumes, after: Volumes) -> Bool {
  claim result == not is_unmoved(condition, supplier, before, after)

  measure(condition, supplier, before) != measure(condition, supplier, after)
}

pub fn are_met(conditions: [Condition], supplier: Code, volumes: Volumes) -> Bool {
  claim result == all_hold(conditions, supplier, volumes)

  for condition in conditions {
    if not measure(condition, supplier, volumes).is_met() { return false }
  }

  true
}
