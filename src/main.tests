// A scene runs the real server on a simulated network, disk and clock. Those here find every route
// by themselves, and those about one topic are in scenes/.
import json
import server/access_test { Customer }
import server/request_search
import server/scenarios { TestClient, anonymous }
import server/two_worlds
import ./bodies { gloves }
import ./sample
import ./scenes/steps { enter_sample, hire, log_in, stored_contract }

with scenarios

pub fn with_server(scene: fn()) {
  scenarios.run(main, settings: ["ADMIN_NAME=ada", "ADMIN_PASSWORD=a long password"], scene)
}

// A contract with every kind of term, for the searches to copy.
const bundle = `{"name":"Bundle","supplier":"acme","tiers":[`
  + `{"name":"List","conditions":[],"prices":{"small":10,"large":12}},`
  + `{"name":"Bulk","prices":{"small":9,"large":11},"conditions":[`
  + `{"type":"share","category":"gloves","min_percent":80},`
  + `{"type":"volume","products":["small","large"],"min_units":2}]}],`
  + `"rebates":[{"name":"Both","percent":1,"products":["small","large"],"conditions":[`
  + `{"type":"share","category":"gloves","min_percent":80},`
  + `{"type":"volume","products":["small","large"],"min_units":2}]}]}`

fn enter_bundle(manager: TestClient) {
  glove = manager.get("/catalog/products/acme-glove").body
  for id in ["small", "large"] {
    expect manager.put("/catalog/products/{id}", glove).status() is 200 | 201
  }

  expect manager.put("/catalog/contracts/bundle", bundle).status() is 200 | 201
}

// If a search can't make a route's request work, send that route one here.
fn set_up_people(name: Str) -> Customer {
  (admin, manager, buyer) = (log_in("ada"), hire("{name}-m", "manager"), hire("{name}-b", "buyer"))
  enter_sample(manager)
  proposal = bodies.proposal([gloves("south", "acme", "bolt")], name: "{name} gloves")
  expect buyer.post("/trials", proposal).status() == 201
  enter_bundle(manager)
  expect manager.put("/catalog/hospitals/spare", `{"name":"Spare"}`).status() == 201
  expect manager.delete("/catalog/hospitals/spare").status() == 204

  Customer {
    people: [admin, manager, buyer],
    refused: [(buyer, "PUT DELETE /catalog/*"), (buyer, "/people/*"), (manager, "/people/*")],
  }
}

test "neither a stranger nor someone who has left can tell anything about a price" {
  set_time_limit(5m)
  two_worlds.run(with_server, worlds => {
    (ada, leaver) = (log_in("ada"), hire("bo", "manager"))
    enter_sample(ada)
    expect ada.delete("/people/{ada.get("/people").text_at("items.1.id")}").status() == 204

    path = "/catalog/contracts/bolt-gloves"
    var dearer = stored_contract(ada, "bolt-gloves"), cheaper = stored_contract(ada, "bolt-gloves")
    dearer.tiers[1].prices["bolt-glove"] = 13
    cheaper.tiers[1].prices["bolt-glove"] = 12
    _ = worlds.secretly_either(
      owner: ada,
      outsiders: [leaver, anonymous()],
      () => ada.put(path, json.encode(dearer)),
      () => ada.put(path, json.encode(cheaper)),
    )
    expect ada.post("/trials", sample.south_to_bolt).status() == 201
  })
}

test "each route keeps out those who may not use it" {
  set_time_limit(5m)
  access_test.run(with_server, set_up_people, [:shared("/*")])
}

test "no sequence of requests breaks a rule" (seed: request_search.Seed) {
  set_time_limit(5m)
  request_search.run(with_server, seed, set_up_people)
}
