import ./contract { Share, Volume }

fn gloves(acme_units: Size, bolt_units: Size) -> Volumes {
  var volumes = Volumes {}
  volumes.add("acme-glove", "gloves", "acme", acme_units)
  volumes.add("bolt-glove", "gloves", "bolt", bolt_units)
  volumes.add("acme-syringe", "syringes", "acme", 50)
  volumes
}

const most_gloves: Condition = :share(Share { category: "gloves", min_percent: 80 })
const both_products: List<Code> = ["acme-glove", "acme-syringe"]
const in_bulk: Condition = :volume(Volume { products: Set.of(both_products), min_units: 1_000 })

test "a threshold that's reached exactly is met" {
  expect measure(in_bulk, "acme", gloves(950, 0)).margin() == 0
  expect measure(most_gloves, "acme", gloves(800, 200)).margin() == 0
  expect measure(most_gloves, "acme", gloves(800, 200)).is_met()
}

test "a share isn't rounded up to its threshold" {
  expect measure(most_gloves, "acme", gloves(7_999_999, 2_000_000)).margin() == -1
}

test "nobody has a share of nothing" {
  expect measure(most_gloves, "acme", each(gloves(0, 0), Volumes {})).margin() == -1
}

test "conditions have to hold together" {
  expect are_met([most_gloves, in_bulk], "acme", gloves(950, 200))
  expect not are_met([most_gloves, in_bulk], "acme", gloves(949, 200))
  expect not are_met([most_gloves, in_bulk], "acme", gloves(950, 238))
  expect are_met([], "acme", Volumes {})
}
