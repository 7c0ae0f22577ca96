import ./bodies

fn needs_of(text: Str) -> Needs { json.decode<Needs>(text) }

fn proposing(switches: [(Str, Str)]) -> Proposal {
  listed = switches.map(((from, to)) => bodies.switch(["north"], from, to))
  json.decode<Proposal>(bodies.proposal(listed, submitted: `{"north":{"a":5,"c":0}}`))
}

test "submitted demand replaces only the figures that it names" {
  stored = json.decode<UnitsByProduct>(`{"a":1,"b":2,"c":3}`)
  proposal = proposing([("a", "b")])
  expect proposal.needs_before("north", stored) == needs_of(`{"a":5,"b":2,"c":0}`)
  expect proposal.needs_before("south", stored) == needs_of(`{"a":1,"b":2,"c":3}`)
}

test "moved demand joins what's there, and only at the hospitals named" {
  before = needs_of(`{"a":1,"b":2}`)
  expect proposing([("a", "b")]).needs_after("north", before) == needs_of(`{"a":0,"b":3}`)
  expect proposing([("a", "b")]).needs_after("south", before) == before
}

test "switches happen at once, in whatever order they're listed" {
  before = needs_of(`{"a":1,"b":2}`)
  chain = proposing(each([("a", "b"), ("b", "c")], [("b", "c"), ("a", "b")]))
  expect chain.needs_after("north", before) == needs_of(`{"a":0,"b":1,"c":2}`)
  expect proposing([("a", "b"), ("b", "a")]).needs_after("north", before)
    == needs_of(`{"a":2,"b":1}`)
}

test "switches that divide a demand each move about their percent, and leave the rest" (
  units: demand.Units,
  percents: List<Portion>,
) {
  var switches = List<Switch>(), left = Percentage(100)
  for at, wanted in percents + [100] {
    percent = min(Percentage(wanted), left)
    switches.push(Switch { hospitals: Set.of(["north"]), from: "a", to: "to-{at}", percent })
    left -= percent

    after = Proposal { name: "T", switches }.needs_after("north", Map.of_pairs([("a", units)]))
    expect (after["to-{at}"] * 10_000 - units * percent.units).abs() < 10_000
    expect after["a"] == (units * left.units).ceil_div(10_000) and after.values().sum() == units
  }
}
