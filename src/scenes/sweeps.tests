// A sweep's steps, its advice and its refusals.
import json
import tasks
import server/scenarios { Reply, TestClient, anonymous }
import ../bodies { gloves }
import ../contract { Tier, Volume }
import ../sweep
import ./readme_example { bulk, loyalty, south_to_bolt, with_readme_example, with_three_suppliers }
import ./steps {
  change_contract, expect_advice, hire, net_changes, post_sweep, set_demand, stored_contract,
}

with scenarios

fn steps_of(swept: Reply) -> List<sweep.Step> { json.decode<sweep.Sweep>(swept.body).steps }

// Acme's share is exactly 80%, so any spare glove of a rival's loses Loyalty.
fn sweep_between_rivals(buyer: TestClient, south_units: Int) -> Reply {
  set_demand(buyer, "north", [("acme-syringe", 250_000), ("acme-glove", 4 * south_units)])
  set_demand(buyer, "south", [("acme-syringe", 150_000), ("cora-glove", south_units)])
  post_sweep(buyer, [gloves("south", "cora", "bolt")])
}

fn percents_that_lose_nothing(swept: Reply) -> List<Int> {
  steps_of(swept).filter(step => step.lost_count == 0).map(step => step.percent)
}

test "a buyer's sweep finds how much South can move, and saves nothing" {
  with_three_suppliers(ada => {
    swept = hire("bo", "buyer").post("/sweeps", south_to_bolt)
    expect_advice(swept, cheapest: "66", safe: "66", first_lost: "{bulk},{loyalty}")
    expect net_changes(swept, [0, 1, 66, 67, 100]) == "0.00 -46.00 -3218.00 12712.00 10106.00"
    expect swept.json_at("steps.67")
      == `{"percent":67,"net_change":12712.00,"gained_count":0,"lost_count":2}`
    expect steps_of(swept).map(step => step.lost_count) == List.filled(67, 0) + List.filled(34, 2)
    expect ada.get("/trials").int_at("items.size") == 0
    expect anonymous().post("/sweeps", south_to_bolt).status() == 401
  })
}

test "a sweep doesn't use up its idempotency key" {
  with_readme_example(ada => {
    keyed = ada.with_header("idempotency-key", "key-1")
    expect net_changes(keyed.post("/sweeps", south_to_bolt), [100]) == "10106.00"

    change_contract(ada, "bolt", terms => terms.tiers[0].prices["bolt-glove"] = 4)
    expect net_changes(keyed.post("/sweeps", south_to_bolt), [100]) == "-5684.00"
    reply = keyed.post("/trials", south_to_bolt)
    expect reply.status() == 201 and reply.json_at("net_change") == "-5684.00"
  })
}

test "the cheapest step may be one that loses something" {
  with_three_suppliers(ada => {
    swept = post_sweep(ada, [bodies.switch(["north", "south"], "acme-glove", "bolt-glove")])
    expect_advice(swept, cheapest: "100", safe: "19", first_lost: loyalty)
    expect net_changes(swept, [19, 20, 21, 100]) == "-3100.00 4742.00 12484.00 -8304.00"
    expect [19, 20, 21, 100].map(percent => swept.int_at("steps.{percent}.lost_count"))
      == [0, 1, 2, 2]
  })
}

test "a switch that has a percent stays fixed through a sweep" {
  with_three_suppliers(ada => {
    south = gloves("south", "acme", "bolt")
    little = post_sweep(ada, [south, gloves("north", "acme", "cora", "10")])
    expect_advice(little, cheapest: "43", safe: "43", first_lost: "{bulk},{loyalty}")
    expect net_changes(little, [0, 43]) == "-700.00 -2804.00"

    much = post_sweep(ada, [south, gloves("north", "acme", "cora", "30")])
    expect_advice(much, cheapest: "100", safe: "null", first_lost: "{bulk},{loyalty}")
    expect net_changes(much, [0, 100]) == "13800.00 5906.00"

    alone = post_sweep(ada, [gloves("north", "acme", "cora", "30")])
    expect alone.status() == 422 and alone.text_at("error") == "nothing_to_vary"
    expect alone.text_at("field") == "switches"
  })
}

test "a step isn't safe if a lower one loses something" {
  with_three_suppliers(ada => {
    swept = sweep_between_rivals(ada, 200_000)
    expect_advice(swept, cheapest: "95", safe: "0", first_lost: loyalty)
    expect percents_that_lose_nothing(swept) == [0, 19, 38, 57, 76, 95]
    expect net_changes(swept, [1, 95]) == "7994.00 -1200.00"
  })
}

test "a step isn't safe if it loses a tier, even one that isn't in force" {
  syringes = Volume { products: Set.of(["acme-syringe"]), min_units: 400_000 }
  bundle = Tier {
    name: "Bundle",
    conditions: [:volume(syringes)],
    prices: Map.of_pairs([("acme-glove", 8), ("acme-syringe", 12.50)]),
  }

  with_readme_example(ada => {
    change_contract(ada, "acme", terms => {
      terms.rebates = []
      terms.tiers.push(bundle)
    })

    reply = ada.post("/trials", south_to_bolt)
    expect reply.json_at("net_change") == "-1894.00" and reply.json_at("report.lost") == "[{bulk}]"
    expect reply.json_at("report.contracts.acme.tier") == `{"before":"Bundle","after":"Bundle"}`
    expect_advice(ada.post("/sweeps", south_to_bolt), cheapest: "100", safe: "66", first_lost: bulk)
  })
}

test "a sweep counts a contract that only its middle steps affect" {
  with_three_suppliers(ada => {
    swept = sweep_between_rivals(ada, 19_000)
    expect_advice(swept, cheapest: "100", safe: "0", first_lost: loyalty)
    expect percents_that_lose_nothing(swept) == List.filled_by(11, tens => 10 * tens)
  })
}

test "a sweep is refused as its trial is, before it's found to have nothing to vary" {
  with_three_suppliers(ada => {
    cases: List<(Text, List<Text>)> = [
      ("unknown_id", [gloves("east", "acme", "bolt", "5")]),
      ("not_equivalent", [gloves("south", "acme", "acme")]),
      ("no_demand", [gloves("south", "cora", "bolt", "5")]),
      ("switched_twice", [gloves("south", "acme", "bolt", "5"), gloves("south", "acme", "cora")]),
    ]

    for (code, switches) in cases {
      refused = post_sweep(ada, switches)
      expect refused.status() == 422 and refused.text_at("error") == code
      expect refused.text_at("field")
        == ada.post("/trials", bodies.proposal(switches)).text_at("field")
    }

    expect post_sweep(ada, [gloves("south", "acme", "bolt", "101")]).status() == 400
  })
}

test "a sweep sees all of a change that's made at the same time, or none of it" {
  with_three_suppliers(ada => {
    before = ada.post("/sweeps", south_to_bolt).body
    var cheaper = stored_contract(ada, "bolt")
    cheaper.tiers[0].prices["bolt-glove"] = 4
    replies = simulate(only: [], () => tasks.map_index(2, i => {
      if i == 0 {
        ada.post("/sweeps", south_to_bolt)
      } else {
        ada.put("/catalog/contracts/bolt", json.encode(cheaper))
      }
    }))

    after = ada.post("/sweeps", south_to_bolt).body
    expect after != before and (replies[0].body == before or replies[0].body == after)
  })
}
