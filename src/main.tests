// These tests run the real server on a simulated network, disk and clock.
import server/access_test { Customer }
import server/request_search
import server/scenarios { TestClient, anonymous, as_user, kill, start }

with scenarios

fn with_server(scene: fn()) {
  scenarios.run(main, settings: ["ADMIN_NAME=ada", "ADMIN_PASSWORD=a long password"], scene)
}

fn log_in(name: Str) -> TestClient {
  as_user(name)
    .with_login(anonymous().post("/login", "name={name}&password=a+long+password", :form))
}

test "a hospital is added, renamed, and survives a crash" {
  with_server(() => {
    ada = log_in("ada")
    expect ada.put("/catalog/hospitals/north", `{"name":"Nort"}`).status() == 201
    expect ada.put("/catalog/hospitals/north", `{"name":"North"}`).status() == 200
    expect ada.put("/catalog/hospitals/North", `{"name":"North"}`).status() == 400

    kill()
    start([])
    expect ada.get("/catalog/hospitals/north").text_at("name") == "North"
    expect ada.get("/catalog/hospitals/south").status() == 404
    expect anonymous().get("/catalog/hospitals/north").status() == 401
  })
}

// The next two tests find each route by themselves. If they can't make a request work, send that
// route one here.
fn set_up_people(_name: Str) -> Customer { Customer { people: [log_in("ada")] } }

test "each route keeps out those who may not use it" {
  set_time_limit(5m)
  access_test.run(with_server, set_up_people, [:shared("/*")])
}

test "no sequence of requests breaks a rule" (seed: request_search.Seed) {
  request_search.run(with_server, seed, set_up_people)
}
