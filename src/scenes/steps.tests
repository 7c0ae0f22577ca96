// The steps that scenes share.
import json
import server/scenarios { Reply, TestClient, anonymous, as_user }
import ../sample

pub fn log_in(name: Str) -> TestClient {
  as_user(name)
    .with_login(anonymous().post("/login", "name={name}&password=a+long+password", :form))
}

pub fn add_person(by: TestClient, name: Str, role: Str) -> Reply {
  person = json.object().put("name", name).put("password", "a long password").put("role", role)
  by.post("/people", person.finish())
}

pub fn hire(name: Str, role: Str) -> TestClient {
  expect add_person(log_in("ada"), name, role).status() == 201
  log_in(name)
}

pub fn enter_sample(manager: TestClient) {
  for (kind, id, row) in sample.rows {
    expect manager.put("/catalog/{kind}/{id}", row).status() is 200 | 201
  }

  for (id, row) in sample.demands {
    expect manager.put("/demand/{id}", row).status() is 200 | 201
  }
}

// Returns the status of the reply.
pub fn remove_person(by: TestClient, name: Str, people: Reply) -> Int {
  for at in 0..people.int_at("items.size") {
    if people.text_at("items.{at}.name") == name {
      return by.delete("/people/{people.text_at("items.{at}.id")}").status()
    }
  }

  panic("{name} isn't listed")
}
