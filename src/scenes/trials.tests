// Trying whole and partial switches, and keeping the trials.
import tasks
import server/scenarios { Reply, TestClient }
import ../bodies { gloves }
import ../contract { Condition, Rebate, Share }
import ../main { with_server }
import ../sample
import ./readme_example {
  bulk, loyalty, south_to_bolt, split_off_syringes, try_percent, with_readme_example,
  with_three_suppliers,
}
import ./steps { change_contract, contracts_in, enter_sample, hire, log_in, set_demand }

with scenarios

// The packs of a supplier's gloves that the one hospital that switches then orders.
fn packs_after(trial: Reply, supplier: Str) -> Int {
  trial.int_at("report.contracts.{supplier}.changed_orders.0.packs.after")
}

fn try_with_key(buyer: TestClient, key: Int) -> Reply {
  buyer.with_header("idempotency-key", "key-{key}").post("/trials", sample.south_to_bolt)
}

test "README's trial gets a full report" {
  with_readme_example(ada => {
    reply = ada.post("/trials", south_to_bolt)
    expect reply.json_at("report.shortened") == "false"
    expect reply.int_at("report.contracts.acme.rebates.0.thresholds.0.after.margin_units")
      == -100_008
  })
}

// Acme pays 4% on syringes from a 60% share of gloves, or 8% from 80%.
test "rebates add together, so one that steps up is entered as the difference" {
  with_readme_example(ada => {
    change_contract(ada, "acme", terms => {
      from_60: Condition = :share(Share { category: "gloves", min_percent: 60 })
      terms.rebates.push(Rebate {
        ..terms.rebates[0],
        name: "Base",
        percent: 4,
        conditions: [from_60],
      })
    })

    expect ada.post("/trials", south_to_bolt).json_at("net_change") == "10106.00"

    change_contract(ada, "acme", terms => terms.rebates[0].percent = 4)
    reply = ada.post("/trials", south_to_bolt)
    expect reply.json_at("net_change") == "6106.00"
    expect reply.json_at("report.total.rebates") == `{"before":8000.00,"after":4000.00}`
    expect reply.json_at("report.lost") == "[{bulk},{loyalty}]"
  })
}

test "a trial is kept as it was answered, and a new one uses the new prices" {
  with_server(() => {
    (ada, bo, cy) = (log_in("ada"), hire("bo", "buyer"), hire("cy", "buyer"))
    enter_sample(ada)
    first = bo.post("/trials", sample.south_to_bolt)
    expect first.status() == 201 and first.text_at("author_name") == "bo"
    expect first.json_at("net_change") == "10106.00"

    change_contract(ada, "bolt-gloves", terms => terms.tiers[1].prices["bolt-glove"] = 4)
    expect cy.post("/trials", sample.south_to_bolt).json_at("net_change") == "-5684.00"
    expect bo.get("/trials").text_at("items.0.author_name") == "cy"

    id = first.text_at("id")
    expect cy.get("/trials/{id}").body == first.body
    expect cy.delete("/trials/{id}").status() == 403
    expect each(ada, bo).delete("/trials/{id}").status() == 204
    expect bo.get("/trials/{id}").status() == 404
  })
}

test "a switch moves just its percent of the demand" {
  with_three_suppliers(ada => {
    half = try_percent(ada, "50")
    expect half.json_at("net_change") == "-2440.00"
    expect packs_after(half, "acme") == 1_500 and packs_after(half, "bolt") == 790

    for (percent, net_change, lost) in [
      ("66.62", "-3254.00", "[]"[..]),
      ("66.63", "4760.00", "[{loyalty}]"),
      ("100", "10106.00", "[{bulk},{loyalty}]"),
      ("0", "0.00", "[]"),
    ] {
      reply = try_percent(ada, percent)
      expect reply.json_at("net_change") == net_change and reply.json_at("report.lost") == lost
      expect contracts_in(reply) == ["acme", "bolt"]
    }
  })
}

test "a contract is in the report if just a margin moves, but not if nothing does" {
  with_readme_example(ada => {
    split_off_syringes(ada)
    half = try_percent(ada, "50")
    expect half.json_at("net_change") == "-2440.00"

    syringes = "report.contracts.acme-syringes"
    expect half.json_at("{syringes}.costs.net_change") == "0.00"
    expect half.text_at("{syringes}.rebates.0.status") == "kept"
    expect half.int_at("{syringes}.rebates.0.thresholds.0.before.margin_units") == 200_000
    expect half.int_at("{syringes}.rebates.0.thresholds.0.after.margin_units") == 49_920

    expect contracts_in(try_percent(ada, "0")) == ["acme", "bolt"]
  })
}

test "a percent is a number from 0 to 100, with up to two decimals" {
  with_three_suppliers(ada => {
    for percent in ["-1", "100.01", "50.005", "null", `"half"`, "true", "1e30"] {
      reply = try_percent(ada, percent)
      expect reply.status() == 400 and reply.text_at("field") == "switches[0].percent"
    }
  })
}

test "a saved proposal shows each percent that was given, and no other" {
  with_three_suppliers(ada => {
    switches = [gloves("south", "acme", "bolt", "12.50"), gloves("north", "acme", "cora")]
    id = ada.post("/trials", bodies.proposal(switches)).text_at("id")
    expect ada.get("/trials/{id}").json_at("proposal.switches") == "[{switches.join(",")}]"
  })
}

test "switches divide a hospital's demand in the order given, up to 100 percent" {
  with_three_suppliers(ada => {
    set_demand(ada, "south", [("acme-glove", 381)])
    (to_bolt, to_cora) =
      (gloves("south", "acme", "bolt", "50"), gloves("south", "acme", "cora", "50"))
    bolt_first = ada.post("/trials", bodies.proposal([to_bolt, to_cora]))
    expect bolt_first.json_at("net_change") == "-10.00"
    expect ["acme", "bolt", "cora"].map(supplier => packs_after(bolt_first, supplier)) == [0, 1, 2]

    cora_first = ada.post("/trials", bodies.proposal([to_cora, to_bolt]))
    expect cora_first.json_at("net_change") == "4.00"
    expect ["acme", "bolt", "cora"].map(supplier => packs_after(cora_first, supplier)) == [0, 2, 2]

    for too_much in [gloves("south", "acme", "cora", "50.01"), gloves("south", "acme", "cora")] {
      refused = ada.post("/trials", bodies.proposal([to_bolt, too_much, to_cora]))
      expect refused.status() == 422 and refused.text_at("error") == "switched_twice"
      expect refused.text_at("field") == "switches[1].hospitals.south"
    }
  })
}

test "demand that arrives at a product joins what stays there, and isn't moved on" {
  with_three_suppliers(ada => {
    switches = [gloves("south", "acme", "cora", "10"), gloves("south", "cora", "bolt", "50")]
    reply = ada.post("/trials", bodies.proposal(switches, `{"south":{"cora-glove":1000}}`))
    expect reply.json_at("net_change") == "-298.00"
    expect ["acme", "cora", "bolt"].map(supplier => packs_after(reply, supplier)) == [2_700, 305, 3]
  })
}

test "a retry gets its trial even if the switch can no longer be priced" {
  with_server(() => {
    ada = log_in("ada")
    enter_sample(ada)
    first = try_with_key(ada, 1)
    expect ada.delete("/catalog/contracts/bolt-gloves").status() == 204
    expect try_with_key(ada, 1).body == first.body

    refused = try_with_key(ada, 2)
    expect refused.status() == 422 and refused.text_at("field") == "switches[0].to"
  })
}

test "whatever fails, an acknowledged trial is kept and a retry doesn't save it twice" {
  set_time_limit(120s)
  with_server(() => {
    ada = log_in("ada")
    enter_sample(ada)
    replies = simulate(() => tasks.map_index(3, i => try_with_key(ada, i)))
    for reply in replies {
      if reply.end is :status(201) {
        expect ada.get("/trials/{reply.text_at("id")}").body == reply.body
      }
    }

    retries = tasks.map_index(3, i => try_with_key(ada, i))
    expect retries.all(reply => reply.status() == 201)
    expect ada.get("/trials").int_at("items.size") == 3
  })
}
