import error
import ./sample

// Each hospital needs some of Acme's gloves, Bolt's gloves and Acme's syringes.
fn sample_bill(id: Str, hospitals: [(Size, Size, Size)]) -> Bill {
  group = sample.group()
  goods = purchases.Goods {
    products: group.products.all().to_map(),
    categories_by_item: Map.of_pairs([("glove", "gloves"), ("syringe", "syringes")]),
  }

  var bought = Purchases(goods)
  for (acme, bolt, syringes) in hospitals {
    needs: purchases.Needs =
      Map.of_pairs([("acme-glove", acme), ("bolt-glove", bolt), ("acme-syringe", syringes)])
    bought.add_hospital(is_member: true, needs, goods)
  }

  bill(error.found(group.contracts.get(id)), bought)
}

test "the hospitals earn a tier together, and its price is for every pack" {
  short = sample_bill("acme-gloves", [(400_000, 0, 0), (399_900, 0, 0)])
  expect short.tier == 0 and short.spends == [40_000, 39_990]

  // One more glove takes a whole pack, which reaches the threshold.
  enough = sample_bill("acme-gloves", [(400_000, 0, 0), (399_901, 0, 0)])
  expect enough.tier == 1 and enough.spends == [36_000, 36_000]
}

test "each hospital buys its own packs, by their usable units" {
  expect sample_bill("bolt-gloves", [(0, 1, 0), (0, 0, 0), (0, 191, 0)]).spends == [14, 0, 28]
}

test "a rebate on syringes hangs on the share of gloves" {
  kept = sample_bill("acme-syringes", [(7_600, 0, 200_000), (0, 1_900, 100_000)])
  expect kept.payouts[0].shares == [4_000, 2_000]

  lost = sample_bill("acme-syringes", [(7_600, 0, 200_000), (0, 1_901, 100_000)])
  expect lost.payouts[0].shares == [0, 0] and lost.spends == kept.spends
}
