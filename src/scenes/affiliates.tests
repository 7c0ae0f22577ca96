// Marking a hospital as an affiliate, and who then gets a rebate.
import json
import server/scenarios { Reply, TestClient, kill, start }
import ../bodies
import ./readme_example { bulk, loyalty, south_to_bolt, try_percent, with_readme_example }
import ./steps { add, change, change_contract, expect_advice, hire, net_changes }

with scenarios

const south_as_affiliate = `{"name":"South","affiliate":true}`
const loyalty_path = "contracts.acme.rebates.0"

fn mark_as_affiliate(manager: TestClient, id: Str) {
  hospital = json.object().put("name", id).put("affiliate", true).finish()
  change(manager, "/catalog/hospitals/{id}", hospital)
}

// The group's net change, and then North's and South's.
fn changes_in(trial: Reply) -> Text {
  ["total", "hospitals.north", "hospitals.south"]
    .map(part => trial.json_at("report.{part}.net_change"))
    .join(" ")
}

fn before_and_after(trial: Reply, path: Str) -> Text {
  ["before", "after"].map(side => trial.json_at("report.{path}.{side}")).join(" to ")
}

// South is an affiliate, and Bolt sells syringes too.
fn with_bolt_syringes(scene: fn(TestClient)) {
  with_readme_example(ada => {
    mark_as_affiliate(ada, "south")
    add(ada, "/catalog/products/bolt-syringe", bodies.product("syringe", "bolt", 50, 50))
    change_contract(ada, "bolt", terms => terms.tiers[0].prices["bolt-syringe"] = 12)
    scene(ada)
  })
}

fn syringes_to_bolt(hospital: Str) -> Text {
  bodies.proposal([bodies.switch([hospital], "acme-syringe", "bolt-syringe")])
}

test "a hospital always shows whether it's an affiliate, even after a restart" {
  with_readme_example(ada => {
    expect ada.put("/catalog/hospitals/south", south_as_affiliate).body == south_as_affiliate

    kill()
    start([])
    expect ada.get("/catalog/hospitals/south").body == south_as_affiliate
    expect ada.get("/catalog/hospitals/north").body == `{"name":"North","affiliate":false}`
    expect ada.get("/catalog/hospitals").json_at("items")
      == `[{"id":"north","name":"North","affiliate":false},`
        + `{"id":"south","name":"South","affiliate":true}]`
  })
}

test "only a manager marks an affiliate, only with true or false, and only a hospital" {
  with_readme_example(ada => {
    for value in [`"yes"`, "null", `"true"`, "1", "[]"] {
      hospital = json.object().put("name", "South").raw("affiliate", value).finish()
      refused = ada.put("/catalog/hospitals/south", hospital)
      expect refused.status() == 400 and refused.text_at("field") == "affiliate"
    }

    for path in ["/catalog/suppliers/acme", "/catalog/categories/gloves"] {
      refused = ada.put(path, south_as_affiliate)
      expect refused.status() == 400 and refused.text_at("field") == "affiliate"
      expect not ada.get(path).contains("affiliate")
    }

    expect hire("bo", "buyer").put("/catalog/hospitals/south", south_as_affiliate).status() == 403
    expect ada.get("/catalog/hospitals/south").json_at("affiliate") == "false"
  })
}

test "an affiliate has no rebate to lose, so its net change is the change in its spend" {
  with_readme_example(ada => {
    mark_as_affiliate(ada, "south")
    reply = ada.post("/trials", south_to_bolt)
    expect changes_in(reply) == "10106.00 15000.00 -4894.00"
    expect before_and_after(reply, "hospitals.south.rebates") == "0.00 to 0.00"
    expect before_and_after(reply, "{loyalty_path}.amount") == "8000.00 to 0.00"
    expect reply.json_at("report.{loyalty_path}.shares")
      == `{"north":{"before":8000.00,"after":0.00}}`
  })
}

test "a trial uses the hospitals as they're marked when it's run" {
  with_readme_example(ada => {
    mark_as_affiliate(ada, "north")
    first = ada.post("/trials", south_to_bolt)
    expect changes_in(first) == "10106.00 7000.00 3106.00"

    expect ada.put("/catalog/hospitals/north", `{"name":"North"}`).status() == 200
    expect ada.get("/trials/{first.text_at("id")}").body == first.body
    expect changes_in(ada.post("/trials", south_to_bolt)) == "10106.00 12000.00 -1894.00"
  })
}

test "the members share a rebate by what each of them spends" {
  with_readme_example(ada => {
    mark_as_affiliate(ada, "south")
    expect ada.put("/catalog/hospitals/east", `{"name":"East"}`).status() == 201
    expect ada.put("/demand/east", `{"units":{"acme-syringe":100000}}`).status() == 201
    reply = try_percent(ada, "50")
    expect reply.json_at("net_change") == "-2440.00"
    expect before_and_after(reply, "{loyalty_path}.amount") == "10000.00 to 10000.00"
    expect reply.json_at("report.{loyalty_path}.shares")
      == `{"east":{"before":2857.14,"after":2857.14},"north":{"before":7142.86,"after":7142.86}}`
  })
}

test "the members' rebate falls when an affiliate buys less of its products" {
  with_bolt_syringes(ada => {
    reply = ada.post("/trials", syringes_to_bolt("south"))
    expect reply.text_at("report.{loyalty_path}.status") == "kept"
    expect before_and_after(reply, "{loyalty_path}.amount") == "8000.00 to 5000.00"
    expect changes_in(reply) == "1500.00 3000.00 -1500.00"
  })
}

// North saves 2,500.00 on syringes, and still gets 8% of the 37,500.00 that South spends on Acme's.
test "the members keep a rebate on products that only an affiliate still buys" {
  with_bolt_syringes(ada => {
    reply = ada.post("/trials", syringes_to_bolt("north"))
    expect before_and_after(reply, "{loyalty_path}.amount") == "8000.00 to 3000.00"
    expect reply.json_at("report.{loyalty_path}.shares")
      == `{"north":{"before":8000.00,"after":3000.00}}`
    expect changes_in(reply) == "2500.00 2500.00 0.00"
    expect net_changes(ada.post("/sweeps", syringes_to_bolt("north")), [99, 100])
      == "2475.00 2500.00"
  })
}

test "an affiliate's sweep gives the group the same advice as a member's" {
  with_readme_example(ada => {
    as_member = ada.post("/sweeps", south_to_bolt)
    mark_as_affiliate(ada, "south")
    swept = ada.post("/sweeps", south_to_bolt)
    expect_advice(swept, cheapest: "66", safe: "66", first_lost: "{bulk},{loyalty}")
    expect net_changes(swept, [66, 67]) == "-3218.00 12712.00"
    expect swept.body == as_member.body
  })
}

test "a group with no members gets no rebate, in a trial or in a sweep" {
  with_readme_example(ada => {
    for id in ["north", "south"] { mark_as_affiliate(ada, id) }
    reply = ada.post("/trials", south_to_bolt)
    expect changes_in(reply) == "2106.00 7000.00 -4894.00"
    expect reply.text_at("report.{loyalty_path}.status") == "lost"
    expect before_and_after(reply, "{loyalty_path}.amount") == "0.00 to 0.00"
    expect net_changes(ada.post("/sweeps", south_to_bolt), [66, 67, 100])
      == "-3218.00 4712.00 2106.00"
  })
}
