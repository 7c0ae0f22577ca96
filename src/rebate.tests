import ./contract { Percent, Volume }

const syringes: List<Code> = ["syringe"]

// The rebate needs 100 syringes. `affiliates` has positions in `spends`.
fn paid(percent: Percent, bought: Size, spends: [Spend], affiliates: [Int] = []) -> Text {
  products = Set.of(syringes)
  terms = Rebate {
    name: "Bulk",
    conditions: [:volume(Volume { products, min_units: 100 })],
    percent,
    products,
  }

  var volumes = Volumes {}
  volumes.add("syringe", "syringes", "acme", bought)
  payout =
    pay(terms, "acme", volumes, spends, List.filled_by(spends.size, at => not affiliates.has(at)))
  "{payout.amount} = {payout.shares}"
}

expect paid(10, 100, [50, 0, 25]) == "7.50 = [5.00, 0.00, 2.50]"
expect paid(10, 99, [50, 0, 25]) == "0.00 = [0.00, 0.00, 0.00]"
expect paid(10, 100, [0, 0]) == "0.00 = [0.00, 0.00]"
expect paid(10, 100, []) == "0.00 = []"

test "rounding each hospital's share by itself would lose or invent a cent" {
  expect paid(1, 100, [33.34, 33.34, 33.34]) == "1.00 = [0.34, 0.33, 0.33]"
  expect paid(1, 100, [0.50, 0.50, 0.50]) == "0.02 = [0.01, 0.01, 0.00]"
}

test "a spare cent goes to the share that rounding took most from" {
  expect paid(1, 100, [7.30, 2.70]) == "0.10 = [0.07, 0.03]"
}

test "an affiliate's spend adds to a rebate, and it gets none of it, not even a spare cent" {
  expect paid(10, 100, [50, 0, 25, 25], affiliates: [0]) == "10.00 = [0.00, 0.00, 5.00, 5.00]"
  expect paid(1, 100, [1, 1, 1], affiliates: [0]) == "0.03 = [0.00, 0.02, 0.01]"
}

test "the members share a rebate equally if only affiliates buy its products" {
  expect paid(10, 100, [10, 0, 0, 0], affiliates: [0]) == "1.00 = [0.00, 0.34, 0.33, 0.33]"
  expect paid(10, 100, [10, 0, 0.01, 0], affiliates: [0]) == "1.00 = [0.00, 0.00, 1.00, 0.00]"
}

test "no rebate is paid to a group with no members" {
  expect paid(10, 100, [50, 25], affiliates: [0, 1]) == "0.00 = [0.00, 0.00]"
}
