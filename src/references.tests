import error
import json
import ./bodies
import ./sample

// Returns the field for which a sample contract is refused, once its JSON has been edited.
fn refused_field(id: Str, text: Str, replacement: Str) -> Text? {
  group = sample.group()
  saved = json.encode(error.found(group.contracts.get(id)))
  expect saved.contains(text)
  check_contract(
    group,
    id,
    json.decode<Contract>(saved.replace(text, replacement)),
  ) catch error.Error(e) {
    return error.field_of(e)
  }

  none
}

test "a contract can be saved again" {
  expect refused_field(each("acme-gloves", "acme-syringes", "bolt-gloves"), "List", "Base") is none
}

test "tiers start with no conditions, price the same products and never get dearer" {
  always = `[{"type":"share","category":"gloves","min_percent":1}]`
  expect refused_field("bolt-gloves", `"conditions":[]`, `"conditions":` + always)
    == "tiers[0].conditions"
  expect refused_field("acme-gloves", "9.00", "10.00") is none
  expect refused_field("acme-gloves", "9.00", "10.01") == "tiers[1].prices.acme-glove"
  expect refused_field("acme-gloves", `"acme-glove":9.00`, "") == "tiers[1].prices.acme-glove"
  expect refused_field("acme-gloves", "9.00", `9,"extra":1`) == "tiers[1].prices.extra"
}

test "a rebate is on the contract's own products, and gives back no more than they cost" {
  expect refused_field("acme-syringes", `["acme-syringe"]}`, `["acme-glove"]}`)
    == "rebates[0].products.acme-glove"

  another =
    `"rebates":[{"name":"More","conditions":[],"percent":92.01,"products":["acme-syringe"]},`
  expect refused_field("acme-syringes", `"rebates":[`, another)
    == "rebates[1].products.acme-syringe"
  expect refused_field("acme-syringes", `"rebates":[`, another.replace(".01", "")) is none
}

test "the first name that repeats is refused, before anything else about the contract" {
  rebate = `{"name":"Loyalty","conditions":[],"percent":60,"products":["acme-syringe"]},`
  other = rebate.replace("Loyalty", "Other")
  expect refused_field("acme-syringes", `"rebates":[`, `"rebates":[` + rebate + other + other)
    == "rebates[2].name"

  repeats_both = `"rebates":[` + rebate + rebate + `{"name"`
  tier = `{"name":"List","conditions":[],"prices":{}}`
  expect refused_field("acme-syringes", `],"rebates":[{"name"`, ",{tier}],{repeats_both}")
    == "tiers[1].name"
}

test "a contract names only what's in the catalog, and only its supplier's products" {
  expect refused_field("bolt-gloves", `"bolt"`, `"cox"`) == "supplier"
  expect refused_field("bolt-gloves", `"bolt"`, `"acme"`) == "tiers[0].prices.bolt-glove"
  expect refused_field("bolt-gloves", "bolt-glove", "mask") == "tiers[0].prices.mask"
  expect refused_field("acme-gloves", `["acme-glove"]`, `["bolt-glove"]`)
    == "tiers[1].conditions[0].products.bolt-glove"
  expect refused_field("acme-syringes", `"gloves"`, `"masks"`)
    == "rebates[0].conditions[0].category"
}

test "a product is priced by one contract, but may count toward another" {
  expect refused_field("acme-syringes", "acme-syringe", "acme-glove")
    == "tiers[0].prices.acme-glove"
  expect refused_field("acme-gloves", `["acme-glove"]`, `["acme-syringe"]`) is none
}

fn refusal_of(group: State, switches: [Text], submitted: Str? = none) -> Text? {
  proposed = json.decode<Proposal>(bodies.proposal(switches, submitted))
  check_proposal(group, proposed) catch error.Error(e) { return e.public_message() }
  none
}

fn to_bolt(hospitals: [Text], percent: Str? = none) -> Text {
  bodies.switch(hospitals, "acme-glove", "bolt-glove", percent)
}

test "a switch is between two priced products of one item, at hospitals of the group" {
  var group = sample.group()
  expect refusal_of(group, [to_bolt(["north"])]) is none
  expect refusal_of(group, [to_bolt(["east"])])
    == "switches[0].hospitals.east: isn't in the catalog"
  expect refusal_of(group, [bodies.switch(["south"], "mask", "bolt-glove")])
    == "switches[0].from: isn't in the catalog"

  unlike = bodies.switch(["south"], "acme-glove", each("acme-syringe", "acme-glove"))
  expect refusal_of(group, [unlike]) == "switches[0].to: must be another product of the same item"

  group.contracts.remove("bolt-gloves")
  expect refusal_of(group, [to_bolt(["north"])]) == "switches[0].to: isn't priced by any contract"
}

test "a hospital can't switch the same product twice" {
  expect refusal_of(sample.group(), [to_bolt(["south"]), to_bolt(["west", "south"])])
    == "switches[1].hospitals.south: already switches from that product"
}

test "a hospital's percents of one product add up to at most 100" {
  (group, first) = (sample.group(), to_bolt(["south"], "60"))
  expect refusal_of(group, [first, to_bolt(["west", "south"], "40")]) is none
  expect refusal_of(group, [first, to_bolt(["west"], "100")]) is none
  expect refusal_of(group, [first, to_bolt(["west", "south"], "40.01")])
    == "switches[1].hospitals.south: would switch over 100% of that product"
}

test "submitted demand is for hospitals and products in the catalog" {
  (group, switch) = (sample.group(), to_bolt(["south"]))
  expect refusal_of(group, [switch], `{"east":{}}`) == "demand.east: isn't in the catalog"
  expect refusal_of(group, [switch], `{"west":{"mask":1}}`)
    == "demand.west.mask: isn't in the catalog"
}
