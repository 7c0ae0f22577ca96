import error
import json
import ./bodies
import ./contract { Percent, Rebate, Share, Tier, Volume }
import ./sample

// Returns the field for which a sample contract is refused, once it has been edited.
fn refused_field(id: Str, make_edit: fn(edit Contract)) -> Text? {
  group = sample.group()
  var terms = error.found(group.contracts.get(id))
  make_edit(edit terms)
  check_contract(group, id, terms) catch error.Error(e) { return error.field_of(e) }
  none
}

fn just(product: Code) -> Set<Code> { Set.of([product]) }

fn volume_of(product: Code) -> Condition {
  :volume(Volume { products: just(product), min_units: 1 })
}

fn share_of(category: Code) -> Condition { :share(Share { category, min_percent: 1 }) }

fn syringe_rebate(name: Str, percent: Percent) -> Rebate {
  Rebate { name, conditions: [], percent, products: just("acme-syringe") }
}

// Makes it a contract for just this product.
fn price_only(edit terms: Contract, product: Code) {
  for edit tier in terms.tiers { tier.prices = Map.of_pairs([(product, 10)]) }
  for edit offer in terms.rebates { offer.products = just(product) }
}

test "a contract can be saved again" {
  id = each("acme-gloves", "acme-syringes", "bolt-gloves")
  expect refused_field(id, terms => terms.tiers[0].name = "Base") is none
}

test "tiers start with no conditions, price the same products and never get dearer" {
  expect refused_field("bolt-gloves", terms => terms.tiers[0].conditions = [share_of("gloves")])
    == "tiers[0].conditions"
  expect refused_field("acme-gloves", terms => terms.tiers[1].prices["acme-glove"] = 10) is none
  expect refused_field("acme-gloves", terms => terms.tiers[1].prices["acme-glove"] = 10.01)
    == "tiers[1].prices.acme-glove"
  expect refused_field("acme-gloves", terms => terms.tiers[1].prices = Map())
    == "tiers[1].prices.acme-glove"
  expect refused_field("acme-gloves", terms => terms.tiers[1].prices["extra"] = 1)
    == "tiers[1].prices.extra"
}

test "a rebate is on the contract's own products, and gives back no more than they cost" {
  id = "acme-syringes"
  expect refused_field(id, terms => terms.rebates[0].products = just("acme-glove"))
    == "rebates[0].products.acme-glove"

  // Loyalty is 8%.
  expect refused_field(id, terms => terms.rebates.insert(0, syringe_rebate("More", 92.01)))
    == "rebates[1].products.acme-syringe"
  expect refused_field(id, terms => terms.rebates.insert(0, syringe_rebate("More", 92))) is none
}

test "the first name that repeats is refused, before anything else about the contract" {
  (loyalty, other) = (syringe_rebate("Loyalty", 60), syringe_rebate("Other", 60))
  expect refused_field("acme-syringes", terms => terms.rebates = [loyalty, other, other, loyalty])
    == "rebates[2].name"

  field = refused_field("acme-syringes", terms => {
    terms.tiers.push(Tier { name: "List", conditions: [], prices: Map() })
    terms.rebates = [loyalty, loyalty, loyalty]
  })

  expect field == "tiers[1].name"
}

test "a contract mentions only what's in the catalog, and only its supplier's products" {
  expect refused_field("bolt-gloves", terms => terms.supplier = "cox") == "supplier"
  expect refused_field("bolt-gloves", terms => terms.supplier = "acme")
    == "tiers[0].prices.bolt-glove"
  expect refused_field("bolt-gloves", terms => price_only(edit terms, "mask"))
    == "tiers[0].prices.mask"
  expect refused_field(
    "acme-gloves",
    terms => terms.tiers[1].conditions[0] = volume_of("bolt-glove"),
  ) == "tiers[1].conditions[0].products.bolt-glove"
  expect refused_field("acme-syringes", terms => terms.rebates[0].conditions[0] = share_of("masks"))
    == "rebates[0].conditions[0].category"
}

test "a product is priced by one contract, but may count toward another" {
  expect refused_field("acme-syringes", terms => price_only(edit terms, "acme-glove"))
    == "tiers[0].prices.acme-glove"

  linked = volume_of("acme-syringe")
  expect refused_field("acme-gloves", terms => terms.tiers[1].conditions[0] = linked) is none
}

fn refusal_of(group: State, switches: [Text], submitted: Str? = none) -> Text? {
  proposed = json.decode<Proposal>(bodies.proposal(switches, submitted))
  check_proposal(group, proposed) catch error.Error(e) { return e.public_message() }
  none
}

fn to_bolt(hospitals: [Text], percent: Str? = none) -> Text {
  bodies.switch(hospitals, "acme-glove", "bolt-glove", percent)
}

test "a switch is between two priced products of one item, at hospitals of the group" {
  var group = sample.group()
  expect refusal_of(group, [to_bolt(["north"])]) is none
  expect refusal_of(group, [to_bolt(["east"])])
    == "switches[0].hospitals.east: isn't in the catalog"
  expect refusal_of(group, [bodies.switch(["south"], "mask", "bolt-glove")])
    == "switches[0].from: isn't in the catalog"

  unlike = bodies.switch(["south"], "acme-glove", each("acme-syringe", "acme-glove"))
  expect refusal_of(group, [unlike]) == "switches[0].to: must be another product of the same item"

  group.contracts.remove("bolt-gloves")
  expect refusal_of(group, [to_bolt(["north"])]) == "switches[0].to: isn't priced by any contract"
}

test "a hospital can't switch the same product twice" {
  expect refusal_of(sample.group(), [to_bolt(["south"]), to_bolt(["west", "south"])])
    == "switches[1].hospitals.south: already switches from that product"
}

test "a hospital's percents of one product add up to at most 100" {
  (group, first) = (sample.group(), to_bolt(["south"], "60"))
  expect refusal_of(group, [first, to_bolt(["west", "south"], "40")]) is none
  expect refusal_of(group, [first, to_bolt(["west"], "100")]) is none
  expect refusal_of(group, [first, to_bolt(["west", "south"], "40.01")])
    == "switches[1].hospitals.south: would switch over 100% of that product"
}

test "submitted demand is for hospitals and products in the catalog" {
  (group, switch) = (sample.group(), to_bolt(["south"]))
  expect refusal_of(group, [switch], `{"east":{}}`) == "demand.east: isn't in the catalog"
  expect refusal_of(group, [switch], `{"west":{"mask":1}}`)
    == "demand.west.mask: isn't in the catalog"
}
