// What trials and sweeps say in `missing_demand`.
import json
import server/scenarios { TestClient }
import ../bodies { gloves }
import ../catalog { Code }
import ../contract { Share, Volume }
import ../demand { Demand }
import ./readme_example {
  south_to_bolt, split_off_syringes, with_readme_example, with_three_suppliers,
}
import ./steps { add, change, change_contract, contracts_in, net_changes, set_demand }

with scenarios

// The trial has this net change, and both it and the sweep have just these warnings, in JSON.
fn expect_warnings(
  buyer: TestClient,
  net_change: Str,
  hospitals: Str = "[]",
  items: Str = "[]",
  by_hospital: Str = `{}`,
  categories: Str = "[]",
  proposal: Str = south_to_bolt,
) {
  expected = json.object()
    .raw("hospitals", hospitals)
    .raw("items", items)
    .raw("by_hospital", by_hospital)
    .raw("categories", categories)
    .finish()

  reply = buyer.post("/trials", proposal)
  expect reply.json_at("net_change") == net_change
  expect reply.json_at("report.missing_demand") == expected
  expect buyer.post("/sweeps", proposal).json_at("missing_demand") == expected
}

// Adds an item, and an Acme product of it that has no contract.
fn add_item(manager: TestClient, id: Str, category: Str) {
  add(manager, "/catalog/items/{id}", bodies.item(category))
  add(manager, "/catalog/products/acme-{id}", bodies.product(id, "acme", 100, 100))
}

fn add_item_at_south(manager: TestClient, id: Str, category: Str, units: Int) {
  add_item(manager, id, category)
  var expected = json.decode<Demand>(manager.get("/demand/south").body)
  expected.units["acme-{id}"] = units
  change(manager, "/demand/south", json.encode(expected))
}

fn add_category(manager: TestClient, id: Str) {
  add(manager, "/catalog/categories/{id}", `{"name":"Category"}`)
}

fn move_glove(manager: TestClient, category: Str) {
  change(manager, "/catalog/items/glove", bodies.item(category))
}

// East's switch undoes South's, so step 100 is the only one that leaves Acme's share as it was.
// The scene is given the admin and the proposal.
fn with_opposite_switches(scene: fn(TestClient, Text)) {
  with_readme_example(ada => {
    split_off_syringes(ada)
    change_contract(ada, "acme", terms => terms.tiers = [terms.tiers[0]])
    add(ada, "/catalog/hospitals/east", `{"name":"East"}`)

    set_demand(ada, "north", [("acme-glove", 700_000)])
    set_demand(ada, "south", [("acme-glove", 190_000)])
    add(ada, "/demand/east", bodies.demand([("bolt-glove", 190_000)]))
    switches = [gloves("south", "acme", "bolt", "100"), gloves("east", "bolt", "acme")]
    scene(ada, bodies.proposal(switches))
  })
}

test "a hospital that left out an item is warned of, until it gives a figure, even of 0" {
  with_readme_example(ada => {
    expect_warnings(ada, "10106.00")

    set_demand(ada, "north", [("acme-glove", 700_000)])
    expect_warnings(ada, "5106.00", by_hospital: `{"north":{"count":1,"items":["syringe"]}}`)

    proposal = bodies.proposal([gloves("south", "acme", "bolt")], `{"north":{"acme-syringe":0}}`)
    expect_warnings(ada, "5106.00", proposal: proposal)

    set_demand(ada, "north", [("acme-glove", 700_000), ("acme-syringe", 0)])
    expect_warnings(ada, "5106.00")
  })
}

test "a figure for any product of an item will do" {
  with_readme_example(ada => {
    set_demand(ada, "north", [("acme-syringe", 250_000)])
    expect_warnings(ada, "106.00", by_hospital: `{"north":{"count":1,"items":["glove"]}}`)

    set_demand(ada, "north", [("acme-syringe", 250_000), ("bolt-glove", 190)])
    expect_warnings(ada, "106.00")
  })
}

test "a hospital with no demand is only warned of once" {
  with_readme_example(ada => {
    expect ada.delete("/demand/north").status() == 204
    expect_warnings(ada, "-4894.00", hospitals: `["north"]`)
  })
}

test "an item that nobody needs isn't listed under any hospital" {
  with_readme_example(ada => {
    set_demand(ada, "north", [("acme-glove", 700_000)])
    set_demand(ada, "south", [("acme-glove", 300_000)])
    expect_warnings(ada, "2106.00", items: `["syringe"]`)
  })
}

test "an item is only missed if an affected contract prices or measures its category" {
  with_readme_example(ada => {
    add_category(ada, "masks")
    add_item_at_south(ada, "mask", "masks", 1_000)
    expect_warnings(ada, "10106.00")

    change_contract(ada, "acme", terms => {
      terms.rebates[0].conditions.push(:share(Share { category: "masks", min_percent: 50 }))
    })

    expect_warnings(ada, "10106.00", by_hospital: `{"north":{"count":1,"items":["mask"]}}`)
  })
}

fn have_bulk_count(manager: TestClient, products: [Code]) {
  volume = Volume { products: Set.of(products), min_units: 800_000 }
  change_contract(manager, "acme", terms => terms.tiers[1].conditions = [:volume(volume)])
}

test "a product that a contract only counts is warned of, and is kept with its supplier" {
  with_readme_example(ada => {
    add_category(ada, "masks")
    add_item(ada, "mask", "masks")
    expect_warnings(ada, "10106.00")

    have_bulk_count(ada, ["acme-glove", "acme-mask"])
    expect_warnings(ada, "10106.00", items: `["mask"]`)

    path = "/catalog/products/acme-mask"
    expect ada.delete(path).status() == 409
    refused = ada.put(path, bodies.product("mask", "bolt", 100, 100))
    expect refused.status() == 422 and refused.text_at("error") == "wrong_supplier"
    expect refused.text_at("field") == "supplier"

    have_bulk_count(ada, ["acme-glove"])
    expect ada.delete(path).status() == 204
  })
}

test "a hospital's entry lists the 20 items that the group needs most, and counts them all" {
  with_readme_example(ada => {
    ids = List.filled_by(25, at => "g{(at + 1).zero_pad(2)}")
    for id in ids {
      add_item_at_south(ada, id, "gloves", if id == "g25" { 2 } else { 1 })
    }

    entry = json.object().put("count", 25).put("items", ids[24..] + ids[..19])
    expect_warnings(ada, "10106.00", by_hospital: json.object().object("north", entry).finish())
  })
}

test "a category with no item is warned of, while a contract measures a share of it" {
  with_readme_example(ada => {
    first = ada.post("/trials", south_to_bolt)
    expect_warnings(ada, "10106.00")

    add_category(ada, "exam-gloves")
    expect_warnings(ada, "10106.00")

    move_glove(ada, "exam-gloves")
    expect_warnings(ada, "2106.00", categories: `["gloves"]`)
    expect ada.get("/trials/{first.text_at("id")}").body == first.body

    change_contract(ada, "acme", terms => {
      terms.rebates[0].conditions = [:share(Share { category: "exam-gloves", min_percent: 80 })]
    })

    expect_warnings(ada, "10106.00")
  })
}

test "an empty category is warned of even if the switch doesn't affect its contract" {
  with_readme_example(ada => {
    split_off_syringes(ada)
    expect_warnings(ada, "10106.00")

    add_category(ada, "exam-gloves")
    move_glove(ada, "exam-gloves")
    expect_warnings(ada, "2106.00", categories: `["gloves"]`)
    expect contracts_in(ada.post("/trials", south_to_bolt)) == ["acme", "bolt"]
  })
}

test "a category that has any item left isn't warned of" {
  with_readme_example(ada => {
    add(ada, "/catalog/items/mitt", bodies.item("gloves"))
    add_category(ada, "exam-gloves")
    move_glove(ada, "exam-gloves")
    expect_warnings(ada, "2106.00", items: `["mitt"]`)

    expect ada.delete("/catalog/items/mitt").status() == 204
    expect_warnings(ada, "2106.00", categories: `["gloves"]`)
  })
}

test "a sweep warns of missing demand, and counts a hospital with only zeros as having none" {
  with_three_suppliers(ada => {
    set_demand(ada, "north", [("acme-glove", 700_000)])
    swept = ada.post("/sweeps", south_to_bolt)
    expect net_changes(swept, [100]) == "5106.00"
    expect swept.json_at("missing_demand.by_hospital")
      == `{"north":{"count":1,"items":["syringe"]}}`

    set_demand(ada, "north", [("acme-glove", 0), ("acme-syringe", 0)])
    expect ada.post("/sweeps", south_to_bolt).json_at("missing_demand.hospitals") == `["north"]`
  })
}

test "a sweep warns of an item that nobody needs, even if step 100 doesn't depend on it" {
  with_opposite_switches((ada, body) => {
    swept = ada.post("/sweeps", body)
    expect swept.int_at("cheapest_percent") == 0 and net_changes(swept, [0]) == "-5000.00"
    expect swept.json_at("missing_demand.items") == `["syringe"]`
    expect ada.post("/trials", body).json_at("report.missing_demand.items") == "[]"
  })
}

test "a sweep warns of a hospital that left out an item, even if step 100 doesn't depend on it" {
  with_opposite_switches((ada, body) => {
    set_demand(ada, "north", [("acme-glove", 700_000), ("acme-syringe", 400_000)])
    swept = ada.post("/sweeps", body)
    expect swept.int_at("cheapest_percent") == 87
    expect net_changes(swept, [0, 87]) == "3000.00 -650.00"
    expect swept.json_at("missing_demand.items") == "[]"
    expect swept.json_at("missing_demand.by_hospital")
      == `{"east":{"count":1,"items":["syringe"]},"south":{"count":1,"items":["syringe"]}}`
  })
}
