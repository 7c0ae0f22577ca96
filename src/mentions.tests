import error
import ./sample

test "a contract mentions what it prices, what it counts and what it measures" {
  var terms = error.found(sample.group().contracts.get("acme-syringes"))
  terms.tiers += error.found(sample.group().contracts.get("acme-gloves")).tiers[1..]
  found = of(terms)
  expect found.products == ["acme-syringe", "acme-glove", "acme-syringe"]
  expect found.categories == ["gloves"]
}
