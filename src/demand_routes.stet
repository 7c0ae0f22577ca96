// The routes by which buyers keep each hospital's expected demand. It's stored because a trial
// needs the whole group's, however few hospitals switch.
import error
import server/http { Request, Response }
import server/verbs { Verbs }
import ./access { Buyer }
import ./demand { Demand }
import ./references
import ./state { database }

// allow(mass-assignment): a buyer writes the whole row.
pub fn add_routes(edit router: http.Router<Text>) {
  router.read("GET /demand/:id", show)
  router.write("PUT /demand/:id", put)
  router.write("DELETE /demand/:id", remove)
}

fn show(_: Buyer, request: Request, id: Str) -> Demand {
  database.read(request, state => error.found(state.demands.get(id)))
}

fn put(buyer: Buyer, request: Request, id: Str, expected: Demand) -> Response {
  database.write(request, buyer, (state, _) => {
    if not state.hospitals.has(id) { fail error.not_found() }
    references.check_units(state, expected.units, "units")
    is_new = not state.demands.has(id)
    state.demands.put(id, expected)
    http.json_of(if is_new { 201 } else { 200 }, expected)
  })
}

fn remove(buyer: Buyer, request: Request, id: Str) -> Response {
  database.write(request, buyer, (state, _) => {
    if not state.demands.has(id) { fail error.not_found() }
    state.demands.remove(id)
    http.empty(204)
  })
}
