// Keeping the catalog and each hospital's demand.
import json
import tasks
import server/scenarios { anonymous, kill, start }
import ../bodies
import ../main { with_server }
import ./readme_example { south_to_bolt, with_readme_example }
import ./steps { change_contract, enter_sample, hire, log_in, set_demand, stored_contract }

with scenarios

test "a hospital is added, renamed, and survives a crash" {
  with_server(() => {
    ada = log_in("ada")
    expect ada.put("/catalog/hospitals/north", `{"name":"Nort"}`).status() == 201
    expect ada.put("/catalog/hospitals/north", `{"name":"North"}`).status() == 200
    expect ada.put("/catalog/hospitals/North", `{"name":"North"}`).status() == 400

    kill()
    start([])
    expect ada.get("/catalog/hospitals/north").text_at("name") == "North"
    expect ada.get("/catalog/hospitals/south").status() == 404
    expect anonymous().get("/catalog/hospitals/north").status() == 401
  })
}

test "products are listed in pages" {
  with_server(() => {
    ada = log_in("ada")
    enter_sample(ada)
    first = ada.get("/catalog/products?limit=2")
    expect first.int_at("items.size") == 2 and first.text_at("items.0.id") == "acme-glove"
    last = ada.get("/catalog/products?limit=2&from={first.text_at("next")}")
    expect last.int_at("items.0.usable_units") == 190 and last.json_at("next") == "null"
  })
}

test "a row can only refer to rows that exist" {
  with_server(() => {
    ada = log_in("ada")
    item = `{"name":"Mask","category":"masks"}`
    product = bodies.product("mask", "cox", pack_size: 10, usable_units: 9)
    expect ada.put("/catalog/items/mask", item).text_at("field") == "category"
    expect ada.put("/catalog/products/m", product).text_at("field") == "item"
    expect ada.put("/catalog/categories/masks", `{"name":"Masks"}`).status() == 201
    expect ada.put("/catalog/items/mask", item).status() == 201
    expect ada.put("/catalog/products/m", product).text_at("field") == "supplier"

    impossible = bodies.product("mask", "cox", pack_size: 10, usable_units: each(0, 11))
    expect ada.put("/catalog/products/m", impossible).status() == 400

    expect ada.delete("/catalog/categories/masks").status() == 409
    expect ada.delete("/catalog/items/mask").status() == 204
    expect ada.delete("/catalog/categories/masks").status() == 204
    expect ada.delete("/catalog/categories/masks").status() == 404
  })
}

test "a contract keeps its products with its supplier until it's removed" {
  with_server(() => {
    ada = log_in("ada")
    enter_sample(ada)
    terms = ada.get("/catalog/contracts/bolt-gloves")
    expect terms.json_at("tiers.1.prices") == `{"bolt-glove":14.00}`
    expect ada.put("/catalog/contracts/twin", terms.body).text_at("error") == "priced_twice"

    moved = bodies.product("glove", "acme", pack_size: 200, usable_units: 190)
    expect ada.put("/catalog/products/bolt-glove", moved).status() == 422
    expect ada.delete("/catalog/products/bolt-glove").status() == 409
    expect ada.delete("/catalog/contracts/bolt-gloves").status() == 204
    expect ada.put("/catalog/products/bolt-glove", moved).status() == 200
  })
}

test "a contract that repeats a tier's or a rebate's name is refused" {
  with_readme_example(ada => {
    path = "/catalog/contracts/acme"
    stored = ada.get(path).body
    var doubled = stored_contract(ada, "acme"), renamed = stored_contract(ada, "acme")
    doubled.rebates.push(doubled.rebates[0])
    renamed.tiers[1].name = "List"
    for (terms, field) in [(doubled, "rebates[1].name"), (renamed, "tiers[1].name")] {
      refused = ada.put(path, json.encode(terms))
      expect refused.status() == 422 and refused.text_at("error") == "bad_terms"
      expect refused.text_at("field") == field
    }

    expect ada.get(path).body == stored
    reply = ada.post("/trials", south_to_bolt)
    expect reply.json_at("net_change") == "10106.00"
    expect reply.json_at("report.missing_demand")
      == `{"hospitals":[],"items":[],"by_hospital":{},"categories":[]}`

    // A rebate may have a tier's name, and two names may differ only in their capitals.
    change_contract(ada, "acme", terms => terms.rebates[0].name = "Bulk")
    change_contract(ada, "acme", terms => terms.tiers[1].name = "list")
  })
}

test "when one manager prices a product as another removes it, only one of them succeeds" {
  with_server(() => {
    (ada, mia) = (log_in("ada"), hire("mia", "manager"))
    enter_sample(ada)
    terms = ada.get("/catalog/contracts/bolt-gloves").body
    expect ada.delete("/catalog/contracts/bolt-gloves").status() == 204
    statuses = simulate(only: [], () => tasks.map_index(2, i => {
      if i == 0 {
        return ada.put("/catalog/contracts/bolt-gloves", terms).status()
      }

      mia.delete("/catalog/products/bolt-glove").status()
    }))

    expect statuses == [201, 409] or statuses == [422, 204]
  })
}

test "a buyer keeps a hospital's expected demand" {
  with_server(() => {
    (ada, bo) = (log_in("ada"), hire("bo", "buyer"))
    enter_sample(ada)
    expected = `{"units":{"bolt-glove":7}}`
    expect bo.put("/demand/west", expected).status() == 200
    expect bo.put("/demand/east", expected).status() == 404
    expect bo.put("/demand/west", `{"units":{"mask":7}}`).text_at("field") == "units.mask"
    expect bo.put("/demand/west", `{"units":{"bolt-glove":-1}}`).status() == 400
    expect bo.put("/demand/west", `{"units":{"bolt-glove":1,"bolt-glove":2}}`).status() == 400
    expect bo.get("/demand/west").body == expected

    expect bo.delete("/demand/west").status() == 204
    expect ada.delete("/catalog/hospitals/west").status() == 204
  })
}

test "a PUT replaces all of a hospital's demand, so one buyer's edit can undo another's" {
  with_readme_example(ada => {
    bo = hire("bo", "buyer")
    set_demand(ada, "north", [("acme-glove", 700_000), ("acme-syringe", 500_000)])
    set_demand(bo, "north", [("acme-glove", 700_100)])
    expect ada.get("/demand/north").body == `{"units":{"acme-glove":700100}}`
  })
}
