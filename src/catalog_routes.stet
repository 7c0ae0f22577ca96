// The routes by which managers keep the catalog, and everyone reads it.
import error
import json { Json }
import server/http { Request, Response }
import server/store
import server/verbs { Verbs }
import ./access { Buyer, Manager }
import ./catalog { Category, Code, Hospital, Item, Product, Supplier }
import ./contract { Contract }
import ./paging { Wanted }
import ./references
import ./state { database, State }

// allow(mass-assignment): a manager writes the whole of each row.
pub fn add_routes(edit router: http.Router<Text>) {
  router.read("GET /catalog/:kind", list)
  router.read("GET /catalog/:kind/:id", show)
  router.write("DELETE /catalog/:kind/:id", remove)
  router.write("PUT /catalog/hospitals/:id", put_hospital)
  router.write("PUT /catalog/suppliers/:id", put_supplier)
  router.write("PUT /catalog/categories/:id", put_category)
  router.write("PUT /catalog/items/:id", put_item)
  router.write("PUT /catalog/products/:id", put_product)
  router.write("PUT /catalog/contracts/:id", put_contract)
}

type Kind = hospitals | suppliers | categories | items | products | contracts
Kind is Json

fn list(_: Buyer, request: Request, kind: Kind, wanted: Wanted) -> Response {
  database.read(request, state => match kind {
    :hospitals => paging.page(state.hospitals.all(), wanted)
    :suppliers => paging.page(state.suppliers.all(), wanted)
    :categories => paging.page(state.categories.all(), wanted)
    :items => paging.page(state.items.all(), wanted)
    :products => paging.page(state.products.all(), wanted)
    :contracts => paging.page(state.contracts.all(), wanted)
  })
}

fn show(_: Buyer, request: Request, kind: Kind, id: Str) -> Response {
  database.read(request, state => match kind {
    :hospitals => http.json_of(200, error.found(state.hospitals.get(id)))
    :suppliers => http.json_of(200, error.found(state.suppliers.get(id)))
    :categories => http.json_of(200, error.found(state.categories.get(id)))
    :items => http.json_of(200, error.found(state.items.get(id)))
    :products => http.json_of(200, error.found(state.products.get(id)))
    :contracts => http.json_of(200, error.found(state.contracts.get(id)))
  })
}

// `State.rules` refuses this for a row that another refers to.
fn remove(manager: Manager, request: Request, kind: Kind, id: Str) -> Response {
  change(manager, request, state => match kind {
    :hospitals => remove_from(edit state.hospitals, id)
    :suppliers => remove_from(edit state.suppliers, id)
    :categories => remove_from(edit state.categories, id)
    :items => remove_from(edit state.items, id)
    :products => remove_from(edit state.products, id)
    :contracts => remove_from(edit state.contracts, id)
  })
}

fn put_hospital(manager: Manager, request: Request, id: Str, hospital: Hospital) -> Response {
  change(manager, request, state => put(edit state.hospitals, id, hospital))
}

fn put_supplier(manager: Manager, request: Request, id: Str, supplier: Supplier) -> Response {
  change(manager, request, state => put(edit state.suppliers, id, supplier))
}

fn put_category(manager: Manager, request: Request, id: Str, category: Category) -> Response {
  change(manager, request, state => put(edit state.categories, id, category))
}

fn put_item(manager: Manager, request: Request, id: Str, item: Item) -> Response {
  change(manager, request, state => {
    references.check_item(state, item)
    put(edit state.items, id, item)
  })
}

fn put_product(manager: Manager, request: Request, id: Str, product: Product) -> Response {
  change(manager, request, state => {
    references.check_product(state, id, product)
    put(edit state.products, id, product)
  })
}

fn put_contract(manager: Manager, request: Request, id: Str, terms: Contract) -> Response {
  change(manager, request, state => {
    references.check_contract(state, id, terms)
    put(edit state.contracts, id, terms)
  })
}

// A proof can't see that a Manager has the role, so this tests it again inside the change.
fn change(
  manager: Manager,
  request: Request,
  apply: fn(edit State) -> Response fails error.Error,
) -> Response {
  database.write(request, manager.caller, (state, tx) => {
    if not access.may_edit_catalog(tx) { fail error.forbidden() }
    apply(edit state)
  })
}

fn put<Row: Json + Copy + Owned, By: store.Indexes<Text, Row>>(
  edit rows: store.Table<Text, Row, store.InMemory, By>,
  id: Str,
  row: Row,
) -> Response {
  code = error.check_field("id", Code.of(id), "must be 1 to 64 of a-z, 0-9, - and _")
  is_new = not rows.has(code)
  rows.put(code, row)
  http.json_of(if is_new { 201 } else { 200 }, row)
}

fn remove_from<Row: Copy + Owned, By: store.Indexes<Text, Row>>(
  edit rows: store.Table<Text, Row, store.InMemory, By>,
  id: Str,
) -> Response {
  if not rows.has(id) { fail error.not_found() }
  rows.remove(id)
  http.empty(204)
}
