// The routes by which managers keep the catalog, and everyone reads it.
import error
import json { Json }
import server/http { Request, Response }
import server/store
import server/verbs { Verbs }
import ./access { Buyer, Manager }
import ./catalog { Code, Hospital }
import ./state { database }

pub fn add_routes(edit router: http.Router<Text>) {
  router.read("GET /catalog/:kind/:id", show)

  // allow(mass-assignment): a manager writes the whole row.
  router.write("PUT /catalog/hospitals/:id", put_hospital)
}

type Kind = | hospitals
Kind is Json

fn show(_: Buyer, request: Request, kind: Kind, id: Str) -> Response {
  database.read(request, state => match kind {
    :hospitals => http.json_of(200, error.found(state.hospitals.get(id)))
  })
}

fn put_hospital(manager: Manager, request: Request, id: Str, hospital: Hospital) -> Response {
  database.write(request, manager.caller, (state, _) => put(edit state.hospitals, id, hospital))
}

fn put<Row: Json + Copy + Owned, By: store.Indexes<Text, Row>>(
  edit rows: store.Table<Text, Row, store.InMemory, By>,
  id: Str,
  row: Row,
) -> Response {
  code = error.check_field("id", Code.of(id), "must be 1 to 64 of a-z, 0-9, - and _")
  is_new = not rows.has(code)
  rows.put(code, row)
  http.json_of(if is_new { 201 } else { 200 }, row)
}
