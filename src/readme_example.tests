// The group in README.md's example, entered through the routes.
import json
import server/scenarios { TestClient }
import ./contract { Contract }
import ./sample

pub const acme_terms = `{"name":"Acme 2027","supplier":"acme","tiers":[`
  + `{"name":"List","prices":{"acme-glove":10.00,"acme-syringe":12.50},"conditions":[]},`
  + `{"name":"Bulk","prices":{"acme-glove":9.00,"acme-syringe":12.50},"conditions":[`
  + `{"type":"volume","products":["acme-glove"],"min_units":800000}]}],`
  + `"rebates":[{"name":"Loyalty","percent":8,"products":["acme-syringe"],"conditions":[`
  + `{"type":"share","category":"gloves","min_percent":80}]}]}`

const bolt_terms = `{"name":"Bolt offer","supplier":"bolt","tiers":[`
  + `{"name":"List","prices":{"bolt-glove":14.00},"conditions":[]}]}`

pub fn enter(manager: TestClient) {
  for (kind, id, row) in sample.rows {
    if kind == "contracts" or id == "west" { continue }
    expect manager.put("/catalog/{kind}/{id}", row).status() == 201
  }

  north_demand = `{"units":{"acme-glove":700000,"acme-syringe":250000}}`
  south_demand = `{"units":{"acme-glove":300000,"acme-syringe":150000}}`
  expect manager.put("/catalog/contracts/acme", acme_terms).status() == 201
  expect manager.put("/catalog/contracts/bolt", bolt_terms).status() == 201
  expect manager.put("/demand/north", north_demand).status() == 201
  expect manager.put("/demand/south", south_demand).status() == 201
}

// A third supplier, whose glove is cheaper still.
pub fn add_cora(manager: TestClient) {
  glove = `{"name":"C1","item":"glove","supplier":"cora","pack_size":100,"usable_units":100}`
  terms = `{"name":"Cora offer","supplier":"cora","tiers":[`
    + `{"name":"List","prices":{"cora-glove":8.00},"conditions":[]}]}`
  expect manager.put("/catalog/suppliers/cora", `{"name":"Cora"}`).status() == 201
  expect manager.put("/catalog/products/cora-glove", glove).status() == 201
  expect manager.put("/catalog/contracts/cora", terms).status() == 201
}

// Moves the syringe's price and Loyalty to a contract of their own.
pub fn split_off_syringes(manager: TestClient) {
  var gloves = json.decode<Contract>(acme_terms), syringes = json.decode<Contract>(acme_terms)
  gloves.rebates = []
  for edit tier in gloves.tiers { tier.prices.swap_remove("acme-syringe") }
  syringes.tiers = [syringes.tiers[0]]
  syringes.tiers[0].prices.swap_remove("acme-glove")
  expect manager.put("/catalog/contracts/acme", json.encode(gloves)).status() == 200
  expect manager.put("/catalog/contracts/acme-syringes", json.encode(syringes)).status() == 201
}
