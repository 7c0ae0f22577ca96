// These tests run the real server on a simulated network, disk and clock.
import json
import tasks
import server/access_test { Customer }
import server/request_search
import server/scenarios { Reply, TestClient, anonymous, as_user, checkpoint, kill, start }
import server/two_worlds
import ./bodies { gloves }
import ./sample
import ./scenes/readme_example {
  bulk, loyalty, try_percent, with_readme_example, with_three_suppliers,
}
import ./scenes/steps {
  change, change_contract, contracts_in, enter_sample, expect_advice, hire, log_in, net_changes,
  post_sweep, set_demand,
}

with scenarios

pub fn with_server(scene: fn()) {
  scenarios.run(main, settings: ["ADMIN_NAME=ada", "ADMIN_PASSWORD=a long password"], scene)
}

const south_as_affiliate = `{"name":"South","affiliate":true}`

test "a hospital always shows whether it's an affiliate, even after a restart" {
  with_readme_example(ada => {
    expect ada.put("/catalog/hospitals/south", south_as_affiliate).body == south_as_affiliate

    kill()
    start([])
    expect ada.get("/catalog/hospitals/south").body == south_as_affiliate
    expect ada.get("/catalog/hospitals/north").body == `{"name":"North","affiliate":false}`
    expect ada.get("/catalog/hospitals").json_at("items")
      == `[{"id":"north","name":"North","affiliate":false},`
        + `{"id":"south","name":"South","affiliate":true}]`
  })
}

test "only a manager marks an affiliate, only with true or false, and only a hospital" {
  with_readme_example(ada => {
    for value in [`"yes"`, "null", `"true"`, "1", "[]"] {
      refused = ada.put("/catalog/hospitals/south", south_as_affiliate.replace("true", value))
      expect refused.status() == 400 and refused.text_at("field") == "affiliate"
    }

    for path in ["/catalog/suppliers/acme", "/catalog/categories/gloves"] {
      refused = ada.put(path, south_as_affiliate)
      expect refused.status() == 400 and refused.text_at("field") == "affiliate"
      expect not ada.get(path).contains("affiliate")
    }

    expect hire("bo", "buyer").put("/catalog/hospitals/south", south_as_affiliate).status() == 403
    expect ada.get("/catalog/hospitals/south").json_at("affiliate") == "false"
  })
}

fn mark_as_affiliate(manager: TestClient, id: Str) {
  hospital = json.object().put("name", id).put("affiliate", true).finish()
  expect manager.put("/catalog/hospitals/{id}", hospital).status() == 200
}

// The group's net change, and then North's and South's.
fn changes_in(trial: Reply) -> Text {
  ["total", "hospitals.north", "hospitals.south"]
    .map(part => trial.json_at("report.{part}.net_change"))
    .join(" ")
}

fn before_and_after(trial: Reply, path: Str) -> Text {
  ["before", "after"].map(side => trial.json_at("report.{path}.{side}")).join(" to ")
}

const loyalty_path = "contracts.acme.rebates.0"

test "an affiliate has no rebate to lose, so its net change is the change in its spend" {
  with_readme_example(ada => {
    mark_as_affiliate(ada, "south")
    reply = ada.post("/trials", sample.south_to_bolt)
    expect changes_in(reply) == "10106.00 15000.00 -4894.00"
    expect before_and_after(reply, "hospitals.south.rebates") == "0.00 to 0.00"
    expect before_and_after(reply, "{loyalty_path}.amount") == "8000.00 to 0.00"
    expect reply.json_at("report.{loyalty_path}.shares")
      == `{"north":{"before":8000.00,"after":0.00}}`
  })
}

test "a trial uses the hospitals as they're marked when it's run" {
  with_readme_example(ada => {
    mark_as_affiliate(ada, "north")
    first = ada.post("/trials", sample.south_to_bolt)
    expect changes_in(first) == "10106.00 7000.00 3106.00"

    expect ada.put("/catalog/hospitals/north", `{"name":"North"}`).status() == 200
    expect ada.get("/trials/{first.text_at("id")}").body == first.body
    expect changes_in(ada.post("/trials", sample.south_to_bolt)) == "10106.00 12000.00 -1894.00"
  })
}

test "the members share a rebate by what each of them spends" {
  with_readme_example(ada => {
    mark_as_affiliate(ada, "south")
    expect ada.put("/catalog/hospitals/east", `{"name":"East"}`).status() == 201
    expect ada.put("/demand/east", `{"units":{"acme-syringe":100000}}`).status() == 201
    reply = try_percent(ada, "50")
    expect reply.json_at("net_change") == "-2440.00"
    expect before_and_after(reply, "{loyalty_path}.amount") == "10000.00 to 10000.00"
    expect reply.json_at("report.{loyalty_path}.shares")
      == `{"east":{"before":2857.14,"after":2857.14},"north":{"before":7142.86,"after":7142.86}}`
  })
}

// South is an affiliate, and Bolt sells syringes too.
fn with_bolt_syringes(scene: fn(TestClient)) {
  with_readme_example(ada => {
    mark_as_affiliate(ada, "south")
    syringe = ada.get("/catalog/products/acme-syringe").body.replace("acme", "bolt")
    expect ada.put("/catalog/products/bolt-syringe", syringe).status() == 201
    terms = ada.get("/catalog/contracts/bolt").body.replace("14.00", `14.00,"bolt-syringe":12.00`)
    expect ada.put("/catalog/contracts/bolt", terms).status() == 200
    scene(ada)
  })
}

fn syringes_to_bolt(hospital: Str) -> Text {
  bodies.proposal([gloves(hospital, "acme", "bolt").replace("glove", "syringe")])
}

test "the members' rebate falls when an affiliate buys less of its products" {
  with_bolt_syringes(ada => {
    reply = ada.post("/trials", syringes_to_bolt("south"))
    expect reply.text_at("report.{loyalty_path}.status") == "kept"
    expect before_and_after(reply, "{loyalty_path}.amount") == "8000.00 to 5000.00"
    expect changes_in(reply) == "1500.00 3000.00 -1500.00"
  })
}

// North saves 2,500.00 on syringes, and still gets 8% of the 37,500.00 that South spends on Acme's.
test "the members keep a rebate on products that only an affiliate still buys" {
  with_bolt_syringes(ada => {
    reply = ada.post("/trials", syringes_to_bolt("north"))
    expect before_and_after(reply, "{loyalty_path}.amount") == "8000.00 to 3000.00"
    expect reply.json_at("report.{loyalty_path}.shares")
      == `{"north":{"before":8000.00,"after":3000.00}}`
    expect changes_in(reply) == "2500.00 2500.00 0.00"
    expect net_changes(ada.post("/sweeps", syringes_to_bolt("north")), [99, 100])
      == "2475.00 2500.00"
  })
}

test "an affiliate's sweep gives the group the same advice as a member's" {
  with_readme_example(ada => {
    as_member = ada.post("/sweeps", sample.south_to_bolt)
    mark_as_affiliate(ada, "south")
    swept = ada.post("/sweeps", sample.south_to_bolt)
    expect_advice(swept, cheapest: "66", safe: "66", first_lost: "{bulk},{loyalty}")
    expect net_changes(swept, [66, 67]) == "-3218.00 12712.00"
    expect swept.body == as_member.body
  })
}

test "a group with no members gets no rebate, in a trial or in a sweep" {
  with_readme_example(ada => {
    for id in ["north", "south"] { mark_as_affiliate(ada, id) }
    reply = ada.post("/trials", sample.south_to_bolt)
    expect changes_in(reply) == "2106.00 7000.00 -4894.00"
    expect reply.text_at("report.{loyalty_path}.status") == "lost"
    expect before_and_after(reply, "{loyalty_path}.amount") == "0.00 to 0.00"
    expect net_changes(ada.post("/sweeps", sample.south_to_bolt), [66, 67, 100])
      == "-3218.00 4712.00 2106.00"
  })
}

test "neither a stranger nor someone who has left can tell anything about a price" {
  set_time_limit(5m)
  two_worlds.run(with_server, worlds => {
    (ada, leaver) = (log_in("ada"), hire("bo", "manager"))
    enter_sample(ada)
    expect ada.delete("/people/{ada.get("/people").text_at("items.1.id")}").status() == 204

    path = "/catalog/contracts/bolt-gloves"
    terms = ada.get(path).body
    _ = worlds.secretly_either(
      owner: ada,
      outsiders: [leaver, anonymous()],
      () => ada.put(path, terms.replace("14.00", "13.00")),
      () => ada.put(path, terms.replace("14.00", "12.00")),
    )
    expect ada.post("/trials", sample.south_to_bolt).status() == 201
  })
}

// A contract with every kind of term, for the last two tests to copy.
const bundle = `{"name":"Bundle","supplier":"acme","tiers":[`
  + `{"name":"List","conditions":[],"prices":{"small":10,"large":12}},`
  + `{"name":"Bulk","prices":{"small":9,"large":11},"conditions":[`
  + `{"type":"share","category":"gloves","min_percent":80},`
  + `{"type":"volume","products":["small","large"],"min_units":2}]}],`
  + `"rebates":[{"name":"Both","percent":1,"products":["small","large"],"conditions":[`
  + `{"type":"share","category":"gloves","min_percent":80},`
  + `{"type":"volume","products":["small","large"],"min_units":2}]}]}`

fn enter_bundle(manager: TestClient) {
  glove = manager.get("/catalog/products/acme-glove").body
  for id in ["small", "large"] {
    expect manager.put("/catalog/products/{id}", glove).status() is 200 | 201
  }

  expect manager.put("/catalog/contracts/bundle", bundle).status() is 200 | 201
}

// The next two tests find each route by themselves. If they can't make a request work, send that
// route one here.
fn set_up_people(name: Str) -> Customer {
  (admin, manager, buyer) = (log_in("ada"), hire("{name}-m", "manager"), hire("{name}-b", "buyer"))
  enter_sample(manager)
  proposal = bodies.proposal([gloves("south", "acme", "bolt")], name: "{name} gloves")
  expect buyer.post("/trials", proposal).status() == 201
  enter_bundle(manager)
  expect manager.put("/catalog/hospitals/spare", `{"name":"Spare"}`).status() == 201
  expect manager.delete("/catalog/hospitals/spare").status() == 204

  Customer {
    people: [admin, manager, buyer],
    refused: [(buyer, "PUT DELETE /catalog/*"), (buyer, "/people/*"), (manager, "/people/*")],
  }
}

test "each route keeps out those who may not use it" {
  set_time_limit(5m)
  access_test.run(with_server, set_up_people, [:shared("/*")])
}

test "no sequence of requests breaks a rule" (seed: request_search.Seed) {
  set_time_limit(5m)
  request_search.run(with_server, seed, set_up_people)
}
