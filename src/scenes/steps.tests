// The steps that scenes share.
import json
import server/scenarios { Reply, TestClient, anonymous, as_user }
import ../bodies
import ../contract { Contract }
import ../sample

pub const usual_password = "a long password"

pub fn try_log_in(name: Str, password: Str = usual_password) -> Reply {
  anonymous().post("/login", "name={name}&password={password.percent_encode()}", :form)
}

pub fn log_in(name: Str) -> TestClient { as_user(name).with_login(try_log_in(name)) }

pub fn add_person(by: TestClient, name: Str, role: Str) -> Reply {
  person = json.object().put("name", name).put("password", usual_password).put("role", role)
  by.post("/people", person.finish())
}

pub fn hire(name: Str, role: Str) -> TestClient {
  expect add_person(log_in("ada"), name, role).status() == 201
  log_in(name)
}

// Returns the status of the reply.
pub fn remove_person(by: TestClient, name: Str, people: Reply) -> Int {
  for at in 0..people.int_at("items.size") {
    if people.text_at("items.{at}.name") == name {
      return by.delete("/people/{people.text_at("items.{at}.id")}").status()
    }
  }

  panic("{name} isn't listed")
}

pub fn enter_sample(manager: TestClient) {
  for (kind, id, row) in sample.rows {
    expect manager.put("/catalog/{kind}/{id}", row).status() is 200 | 201
  }

  for (id, row) in sample.demands {
    expect manager.put("/demand/{id}", row).status() is 200 | 201
  }
}

// Stores a row that's new.
pub fn add(by: TestClient, path: Str, row: Str) { expect by.put(path, row).status() == 201 }

// Stores a row in place of the one that's there.
pub fn change(by: TestClient, path: Str, row: Str) { expect by.put(path, row).status() == 200 }

pub fn stored_contract(reader: TestClient, id: Str) -> Contract {
  json.decode<Contract>(reader.get("/catalog/contracts/{id}").body)
}

pub fn change_contract(manager: TestClient, id: Str, make_edit: fn(edit Contract)) {
  var terms = stored_contract(manager, id)
  make_edit(edit terms)
  change(manager, "/catalog/contracts/{id}", json.encode(terms))
}

pub fn set_demand(buyer: TestClient, hospital: Str, units: [(Str, Int)]) {
  change(buyer, "/demand/{hospital}", bodies.demand(units))
}

// The ids of the contracts in a trial's report.
pub fn contracts_in(trial: Reply) -> List<Text> {
  json.decode<Map<Text, json.RawJson>>(trial.json_at("report.contracts")).keys()
}

pub fn post_sweep(buyer: TestClient, switches: [Text]) -> Reply {
  buyer.post("/sweeps", bodies.proposal(switches))
}

pub fn net_changes(swept: Reply, percents: [Int]) -> Text {
  percents.map(percent => swept.json_at("steps.{percent}.net_change")).join(" ")
}

pub fn expect_advice(swept: Reply, cheapest: Str, safe: Str, first_lost: Str) {
  expect swept.status() == 200
  expect swept.json_at("cheapest_percent") == cheapest and swept.json_at("safe_percent") == safe
  expect swept.json_at("first_lost") == "[{first_lost}]"
}
