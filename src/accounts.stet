// The group's people. Nobody can sign up, since each of them sees the group's prices. The library
// calls a person's account a member, but in our own code a member is always a hospital.
import json { Json }
import server/account { Password }
import server/http { Anyone, NoLimit, Request, Response, SignedIn }
import server/members
import server/verbs { Verbs }
import ./access { Admin, Role }
import ./state { database }

pub fn add_routes(edit router: http.Router<Text>) {
  router.write("POST /logout", log_out)
  router.read("GET /people", list_people)
  router.write("DELETE /people/:id", remove_person)

  // These hash a password, so they get a longer time limit.
  router.with(members.slow, group => {
    group.write("POST /login", log_in)
    group.write("POST /people", add_person)
    group.write("PUT /me/password", change_password)
  })
}

// server/members limits how often this is called.
fn log_in(_: Anyone<NoLimit>, request: Request) -> Response {
  members.log_in_by_name(request, database)
}

fn log_out(caller: SignedIn<Text>, request: Request) -> Response {
  members.log_out(request, caller, database)
}

data Person is Json { id: Text, name: Text, role: Role }
data People is Json { items: List<Person> }

fn person(account: members.Member) -> Person {
  Person { id: account.id, name: account.name, role: access.role_of(account.role) }
}

fn list_people(_: Admin) -> People {
  People { items: database.members().list().items.map(person) }
}

// An admin is only added by whoever starts the server.
type GivenRole = Role where it is not :admin, "must be buyer or manager"
data NewPerson is Json { name: Text, password: Text, role: GivenRole }

fn add_person(admin: Admin, request: Request, new: NewPerson) -> Response {
  password = members.hash_password(new.password, database)
  database.write(request, admin, (_, tx) => {
    account = members.add_account(edit tx, new.name, password, database)
    members.set_role(edit tx, account.id, new.role.rank, members.as_staff(admin), database)
    http.json_of(201, Person { id: account.id, name: account.name, role: new.role })
  })
}

// What they saved belongs to the group, so it stays.
fn remove_person(admin: Admin, request: Request, id: Str) -> Response {
  database.write(request, admin, (_, tx) => {
    members.remove_account(edit tx, id, members.as_staff(admin), database)
    http.empty(204)
  })
}

data NewPassword is Json { old_password: Password, password: Password }

fn change_password(caller: SignedIn<Text>, request: Request, new: NewPassword) -> Response {
  members.new_password(request, caller, new.old_password, new.password, database, (_, account) => {
    http.json_of(200, person(account))
  })
}
