// The group in README.md's example, entered through the routes, and some changes to it.
import json
import server/scenarios { Reply, TestClient }
import ../bodies
import ../main { with_server }
import ./steps { add, change_contract, log_in, stored_contract }

const acme_terms = `{"name":"Acme 2027","supplier":"acme","tiers":[`
  + `{"name":"List","prices":{"acme-glove":10.00,"acme-syringe":12.50},"conditions":[]},`
  + `{"name":"Bulk","prices":{"acme-glove":9.00,"acme-syringe":12.50},"conditions":[`
  + `{"type":"volume","products":["acme-glove"],"min_units":800000}]}],`
  + `"rebates":[{"name":"Loyalty","percent":8,"products":["acme-syringe"],"conditions":[`
  + `{"type":"share","category":"gloves","min_percent":80}]}]}`

const bolt_terms = `{"name":"Bolt offer","supplier":"bolt","tiers":[`
  + `{"name":"List","prices":{"bolt-glove":14.00},"conditions":[]}]}`

// Each row's path and JSON, as README.md sends them.
const rows: List<(Text, Text)> = [
  ("/catalog/hospitals/north", `{"name":"North"}`),
  ("/catalog/hospitals/south", `{"name":"South"}`),
  ("/catalog/suppliers/acme", `{"name":"Acme"}`),
  ("/catalog/suppliers/bolt", `{"name":"Bolt"}`),
  ("/catalog/categories/gloves", `{"name":"Gloves"}`),
  ("/catalog/categories/syringes", `{"name":"Syringes"}`),
  ("/catalog/items/glove", `{"name":"Exam glove, medium","category":"gloves"}`),
  ("/catalog/items/syringe", `{"name":"Syringe, 10 ml","category":"syringes"}`),
  (
    "/catalog/products/acme-glove",
    `{"name":"Acme Nitrile","item":"glove","supplier":"acme","pack_size":100,"usable_units":100}`,
  ),
  (
    "/catalog/products/bolt-glove",
    `{"name":"Bolt Value","item":"glove","supplier":"bolt","pack_size":200,"usable_units":190}`,
  ),
  (
    "/catalog/products/acme-syringe",
    `{"name":"Acme Luer","item":"syringe","supplier":"acme","pack_size":50,"usable_units":50}`,
  ),
  ("/catalog/contracts/acme", acme_terms),
  ("/catalog/contracts/bolt", bolt_terms),
  ("/demand/north", `{"units":{"acme-glove":700000,"acme-syringe":250000}}`),
  ("/demand/south", `{"units":{"acme-glove":300000,"acme-syringe":150000}}`),
]

pub const south_to_bolt = `{"name":"South tries Bolt",`
  + `"switches":[{"hospitals":["south"],"from":"acme-glove","to":"bolt-glove"}]}`

// How a reply lists Acme's tier and its rebate, when they're gained or lost.
pub const bulk = `{"contract":"acme","kind":"tier","name":"Bulk"}`
pub const loyalty = `{"contract":"acme","kind":"rebate","name":"Loyalty"}`

// The scene is given the admin.
pub fn with_readme_example(scene: fn(TestClient)) {
  with_server(() => {
    ada = log_in("ada")
    for (path, row) in rows { add(ada, path, row) }
    scene(ada)
  })
}

// The third is Cora, whose glove is cheaper still.
pub fn with_three_suppliers(scene: fn(TestClient)) {
  glove = `{"name":"C1","item":"glove","supplier":"cora","pack_size":100,"usable_units":100}`
  terms = `{"name":"Cora offer","supplier":"cora","tiers":[`
    + `{"name":"List","prices":{"cora-glove":8.00},"conditions":[]}]}`
  with_readme_example(ada => {
    add(ada, "/catalog/suppliers/cora", `{"name":"Cora"}`)
    add(ada, "/catalog/products/cora-glove", glove)
    add(ada, "/catalog/contracts/cora", terms)
    scene(ada)
  })
}

// Moves the syringe's price and Loyalty to a contract of their own, acme-syringes.
pub fn split_off_syringes(manager: TestClient) {
  var syringes = stored_contract(manager, "acme")
  syringes.tiers = [syringes.tiers[0]]
  syringes.tiers[0].prices.swap_remove("acme-glove")
  change_contract(manager, "acme", gloves => {
    gloves.rebates = []
    for edit tier in gloves.tiers { tier.prices.swap_remove("acme-syringe") }
  })

  add(manager, "/catalog/contracts/acme-syringes", json.encode(syringes))
}

// Tries moving some of South's gloves to Bolt.
pub fn try_percent(buyer: TestClient, percent: Str) -> Reply {
  buyer.post("/trials", bodies.proposal([bodies.gloves("south", "acme", "bolt", percent)]))
}
