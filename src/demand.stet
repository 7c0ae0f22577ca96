// What hospitals expect to use.
import json { Json }
import ./catalog { Code }

// Usable units, over the period that the contracts' thresholds are for.
pub type Units = Int where 0 <= it <= 1_000_000_000

pub type UnitsByProduct = Map<Code, Units> where it.size <= 5_000, "can have at most 5,000 products"

// What one hospital expects to use of each product that it buys today.
pub data Demand is Json { units: UnitsByProduct }
