// Signing in, roles, and replacing an admin.
import server/scenarios { TestClient, anonymous, as_user, checkpoint, start }
import ../main { with_server }
import ./readme_example { south_to_bolt, with_readme_example }
import ./steps { add_person, enter_sample, hire, log_in, remove_person, try_log_in, usual_password }

with scenarios

data Colleague { name: Text, is_admin: Bool, client: TestClient }

// Restarts the server, and returns whether it said that no admin has the name.
fn restart_warns(name: Str, password: Str = usual_password) -> Bool {
  since = checkpoint()
  start(["ADMIN_NAME={name}", "ADMIN_PASSWORD={password}"])
  since.was_logged("no working admin")
}

fn start_with_admin(name: Str) -> TestClient {
  expect not restart_warns(name)
  log_in(name)
}

fn expect_shut_out(leaver: Colleague) {
  expect leaver.client.get("/catalog/contracts").status() == 401
  expect try_log_in(leaver.name).status() == 401
}

test "only the admin adds people, and a buyer can't change the catalog" {
  with_server(() => {
    (mia, bo) = (hire("mia", "manager"), hire("bo", "buyer"))
    expect add_person(mia, "eve", "buyer").status() == 403
    expect add_person(anonymous(), "eve", "buyer").status() == 401
    expect add_person(log_in("ada"), "eve", "admin").status() == 400

    expect mia.put("/catalog/hospitals/north", `{"name":"North"}`).status() == 201
    expect bo.put("/catalog/hospitals/north", `{"name":"Mine"}`).status() == 403
    expect bo.get("/catalog/hospitals/north").text_at("name") == "North"
  })
}

test "a new password ends the old sessions, and so does being removed" {
  with_server(() => {
    (ada, bo) = (log_in("ada"), hire("bo", "buyer"))
    passwords = `{"old_password":"a long password","password":"only bo knows this"}`
    renewed = as_user("bo").with_login(bo.put("/me/password", passwords))
    expect bo.get("/people").status() == 401 and renewed.get("/people").status() == 403

    people = ada.get("/people")
    expect people.text_at("items.1.role") == "buyer"
    expect ada.delete("/people/{people.text_at("items.1.id")}").status() == 204
    expect renewed.get("/people").status() == 401
  })
}

test "an admin who has left is shut out by the one who replaces them" {
  with_server(() => {
    ada = log_in("ada")
    enter_sample(ada)
    eve = start_with_admin("eve")
    people = eve.get("/people")
    expect people.text_at("items.1.role") == "admin"
    expect eve.delete("/people/{people.text_at("items.0.id")}").status() == 204
    expect ada.get("/catalog/contracts/bolt-gloves").status() == 401
  })
}

test "a restart warns about the admin's name only if it isn't a working admin's" {
  with_server(() => {
    (ada, bea) = (log_in("ada"), hire("bea", "buyer"))
    expect not restart_warns("ada")
    expect restart_warns("bea") and bea.get("/people").status() == 403
    expect ada.get("/people").text_at("items.1.role") == "buyer"

    for name in ["cy", "ada", "cy"] { expect not restart_warns(name) }
    cy = log_in("cy")
    expect remove_person(cy, "ada", cy.get("/people")) == 204
    expect restart_warns("ada")
    expect_shut_out(Colleague { name: "ada", is_admin: true, client: ada })
  })
}

test "a restart knows an admin's name in any spelling that signs them in" {
  with_server(() => {
    for name in ["ADA", " ada ", "Émile", "éMILE", "E\u{301}mile", "cy@b.example", "CY@b.example"] {
      expect not restart_warns(name)
    }

    expect log_in("ada").get("/people").int_at("items.size") == 3
  })
}

test "someone who is removed and added again isn't the author of their earlier trials" {
  with_readme_example(ada => {
    path = "/trials/{hire("bea", "buyer").post("/trials", south_to_bolt).text_at("id")}"
    expect remove_person(ada, "bea", ada.get("/people")) == 204

    bea = hire("bea", "buyer")
    expect bea.get(path).text_at("author_name") == "bea"
    refused = bea.delete(path)
    expect refused.status() == 403 and refused.text_at("error") == "not_your_trial"
    expect ada.delete(path).status() == 204
  })
}

test "a removed buyer's or manager's name makes a new admin" {
  with_server(() => {
    (ada, role) = (log_in("ada"), each("buyer", "manager"))
    for _ in 0..2 {
      expect add_person(ada, "bea", role).status() == 201
      expect remove_person(ada, "bea", ada.get("/people")) == 204
    }

    expect not restart_warns("bea", "another long password")
    expect try_log_in("bea").status() == 401
    people = as_user("bea").with_login(try_log_in("bea", "another long password")).get("/people")
    expect people.text_at("items.1.name") == "bea" and people.text_at("items.1.role") == "admin"
  })
}

test "a removed buyer's or manager's name adds nobody if the server was once started with it" {
  with_server(() => {
    ada = log_in("ada")
    expect add_person(ada, "bea", each("buyer", "manager")).status() == 201
    expect restart_warns("bea")
    expect remove_person(ada, "bea", ada.get("/people")) == 204

    expect restart_warns("bea") and try_log_in("bea").status() == 401
    expect ada.get("/people").int_at("items.size") == 1
  })
}

// `restart` gives the name of someone who is still here, or of an admin who was removed. `remove`
// is sent by one of the people who are still here, about another or about themselves.
type StaffChange =
  | new_admin
  | restart(whose: u8)
  | hire_buyer
  | hire_manager
  | remove(by: u8, whom: u8)

type StaffChanges = List<StaffChange> where it.size <= 8

test "whoever comes and goes, the newest admin can shut out everyone else" (changes: StaffChanges) {
  set_time_limit(5m)
  with_server(() => {
    var newest = Colleague { name: "ada", is_admin: true, client: log_in("ada") }
    var present: List<Colleague> = [newest]  // in the order that they joined
    var former_admins = List<Colleague>()
    for step, change in changes {
      name = "p{step}"
      match change {
        :new_admin => {
          newest = Colleague { name, is_admin: true, client: start_with_admin(name) }
          present.push(newest)
        }
        :restart(whose) => {
          at = Int(whose) % (present.size + former_admins.size)
          is_working_admin = at < present.size and present[at].is_admin
          expect restart_warns((present + former_admins)[at].name) == not is_working_admin
          expect log_in(newest.name).get("/people").int_at("items.size") == present.size
        }
        :hire_buyer | :hire_manager => {
          role = if change is :hire_buyer { "buyer" } else { "manager" }
          expect add_person(newest.client, name, role).status() == 201
          present.push(Colleague { name, is_admin: false, client: log_in(name) })
        }
        :remove(by, whom) => {
          (by_at, whom_at) = (Int(by) % present.size, Int(whom) % present.size)
          (remover, target) = (present[by_at], present[whom_at])
          may = remover.is_admin and (not target.is_admin or whom_at < by_at)
          expect remove_person(remover.client, target.name, newest.client.get("/people"))
            == if may { 204 } else { 403 }
          if may and target.is_admin { former_admins.push(target) }
          if may { expect_shut_out(present.remove(whom_at)) }
        }
      }
    }

    people = newest.client.get("/people")
    for other in present.filter(person => person.name != newest.name) {
      expect remove_person(newest.client, other.name, people) == 204
      expect_shut_out(other)
    }
  })
}
