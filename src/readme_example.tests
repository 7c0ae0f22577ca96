// The group in README.md's example, entered through the routes.
import server/scenarios { TestClient }
import ./sample

pub const acme_terms = `{"name":"Acme 2027","supplier":"acme","tiers":[`
  + `{"name":"List","prices":{"acme-glove":10.00,"acme-syringe":12.50},"conditions":[]},`
  + `{"name":"Bulk","prices":{"acme-glove":9.00,"acme-syringe":12.50},"conditions":[`
  + `{"type":"volume","products":["acme-glove"],"min_units":800000}]}],`
  + `"rebates":[{"name":"Loyalty","percent":8,"products":["acme-syringe"],"conditions":[`
  + `{"type":"share","category":"gloves","min_percent":80}]}]}`

const bolt_terms = `{"name":"Bolt offer","supplier":"bolt","tiers":[`
  + `{"name":"List","prices":{"bolt-glove":14.00},"conditions":[]}]}`

pub fn enter(manager: TestClient) {
  for (kind, id, row) in sample.rows {
    if kind == "contracts" or id == "west" { continue }
    expect manager.put("/catalog/{kind}/{id}", row).status() == 201
  }

  north_demand = `{"units":{"acme-glove":700000,"acme-syringe":250000}}`
  south_demand = `{"units":{"acme-glove":300000,"acme-syringe":150000}}`
  expect manager.put("/catalog/contracts/acme", acme_terms).status() == 201
  expect manager.put("/catalog/contracts/bolt", bolt_terms).status() == 201
  expect manager.put("/demand/north", north_demand).status() == 201
  expect manager.put("/demand/south", south_demand).status() == 201
}

// A third supplier, whose glove is cheaper still.
pub fn add_cora(manager: TestClient) {
  glove = `{"name":"C1","item":"glove","supplier":"cora","pack_size":100,"usable_units":100}`
  terms = `{"name":"Cora offer","supplier":"cora","tiers":[`
    + `{"name":"List","prices":{"cora-glove":8.00},"conditions":[]}]}`
  expect manager.put("/catalog/suppliers/cora", `{"name":"Cora"}`).status() == 201
  expect manager.put("/catalog/products/cora-glove", glove).status() == 201
  expect manager.put("/catalog/contracts/cora", terms).status() == 201
}
