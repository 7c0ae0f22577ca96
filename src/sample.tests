// A small group for tests. Acme sells it gloves and syringes, and Bolt offers a cheaper glove.
import json
import ./catalog { Category, Hospital, Item, Product, Supplier }
import ./contract { Contract }
import ./demand { Demand }
import ./state { State }

const acme_gloves = `{"name":"Acme gloves","supplier":"acme","tiers":[`
  + `{"name":"List","conditions":[],"prices":{"acme-glove":10.00}},`
  + `{"name":"Bulk","prices":{"acme-glove":9.00},"conditions":[`
  + `{"type":"volume","products":["acme-glove"],"min_units":800000}]}]}`

const bolt_gloves = `{"name":"Bolt gloves","supplier":"bolt","tiers":[`
  + `{"name":"List","conditions":[],"prices":{"bolt-glove":15.00}},`
  + `{"name":"Partner","prices":{"bolt-glove":14.00},"conditions":[`
  + `{"type":"share","category":"gloves","min_percent":25}]}]}`

const acme_syringes = `{"name":"Acme syringes","supplier":"acme",`
  + `"tiers":[{"name":"List","conditions":[],"prices":{"acme-syringe":12.50}}],`
  + `"rebates":[{"name":"Loyalty","percent":8,"products":["acme-syringe"],"conditions":[`
  + `{"type":"share","category":"gloves","min_percent":80},`
  + `{"type":"volume","products":["acme-syringe"],"min_units":300000}]}]}`

// Each row's kind, id and JSON, in an order in which they can be saved.
pub const rows: List<(Text, Text, Text)> = [
  ("hospitals", "north", `{"name":"North"}`),
  ("hospitals", "south", `{"name":"South"}`),
  ("hospitals", "west", `{"name":"West"}`),
  ("suppliers", "acme", `{"name":"Acme"}`),
  ("suppliers", "bolt", `{"name":"Bolt"}`),
  ("categories", "gloves", `{"name":"Gloves"}`),
  ("categories", "syringes", `{"name":"Syringes"}`),
  ("items", "glove", `{"name":"Exam glove","category":"gloves"}`),
  ("items", "syringe", `{"name":"10 ml syringe","category":"syringes"}`),
  (
    "products",
    "acme-glove",
    `{"name":"A1","item":"glove","supplier":"acme","pack_size":100,"usable_units":100}`,
  ),
  (
    "products",
    "bolt-glove",
    `{"name":"B1","item":"glove","supplier":"bolt","pack_size":200,"usable_units":190}`,
  ),
  (
    "products",
    "acme-syringe",
    `{"name":"A2","item":"syringe","supplier":"acme","pack_size":50,"usable_units":50}`,
  ),
  ("contracts", "acme-gloves", acme_gloves),
  ("contracts", "bolt-gloves", bolt_gloves),
  ("contracts", "acme-syringes", acme_syringes),
]

pub const demands: List<(Text, Text)> = [
  ("north", `{"units":{"acme-glove":600000,"acme-syringe":200000}}`),
  ("south", `{"units":{"acme-glove":300000,"acme-syringe":150000}}`),
  ("west", `{"units":{"acme-glove":100000,"acme-syringe":50000}}`),
]

pub const south_to_bolt = `{"name":"Cheaper gloves",`
  + `"switches":[{"hospitals":["south"],"from":"acme-glove","to":"bolt-glove"}]}`

pub fn group() -> State {
  var state = State {}
  for (kind, id, row) in rows {
    match kind {
      "hospitals" => state.hospitals.put(id, json.decode<Hospital>(row))
      "suppliers" => state.suppliers.put(id, json.decode<Supplier>(row))
      "categories" => state.categories.put(id, json.decode<Category>(row))
      "items" => state.items.put(id, json.decode<Item>(row))
      "products" => state.products.put(id, json.decode<Product>(row))
      "contracts" => state.contracts.put(id, json.decode<Contract>(row))
      else => panic("there's no such table")
    }
  }

  for (id, row) in demands { state.demands.put(id, json.decode<Demand>(row)) }
  state
}
