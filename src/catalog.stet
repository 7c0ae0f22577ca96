// What contract managers describe before they enter a contract.
import json { Json }

const code_bytes = ascii_set("abcdefghijklmnopqrstuvwxyz0123456789-_")

// An id that a manager chooses, such as "st-marys". It has no capitals, so it has one spelling.
pub type Code = Text where is_code(it), "must be 1 to 64 of a-z, 0-9, - and _"

fn is_code(text: Str) -> Bool {
  1 <= text.size <= 64 and text.bytes.all(b => code_bytes.has(b))
}

pub type Name = Text where 1 <= it.size <= 200

// An affiliate buys on the group's contracts, but gets no share of the rebates. Any other hospital
// is a member.
pub data Hospital is Json { name: Name, affiliate: Bool = false }

pub data Supplier is Json { name: Name }

// A supplier's share is measured over a category.
pub data Category is Json { name: Name }

// Something that hospitals need, such as a medium exam glove. Its products are equivalent: a usable
// unit of one does the job of a usable unit of any other.
pub data Item is Json { name: Name, category: Code }

pub type PackUnits = Int where 1 <= it <= 1_000_000

// `usable_units` is what's left of a pack's `pack_size` after waste, such as gloves that tear.
pub data Product is Json {
  name: Name,
  item: Code,
  supplier: Code,
  pack_size: PackUnits,
  usable_units: PackUnits,
} where usable_units <= pack_size, "usable_units can't be more than pack_size"

pub fn Product.packs_for(self, needed_units: Size) -> Size {
  // They're enough, and one pack fewer wouldn't be.
  claim (result - 1) * @usable_units < needed_units <= result * @usable_units

  needed_units.ceil_div(@usable_units)
}
