// These tests break each rule in `State.rules` on purpose. The routes never do, so nothing else
// would notice if a rule were weakened or removed.
import ./access { Role }
import ./sample

fn is_allowed(before: State, role: Role, make_edit: fn(edit State)) -> Bool {
  var after = copy before, tx = saved_state.fake_tx("ann", Moment.epoch(), role.rank)
  make_edit(edit after)
  saved_state.run_rules(before, after, edit tx)
  tx.broken_rule is none
}

test "only a manager changes the catalog" {
  (group, role) = (sample.group(), each(Role.all))
  may = role is not :buyer
  expect may
    == is_allowed(group, role, state => _ = state.hospitals.update("west", row => row.name = "X"))
  expect may
    == is_allowed(group, role, state => _ = state.suppliers.update("acme", row => row.name = "X"))
  expect may == is_allowed(
    group,
    role,
    state => _ = state.categories.update("gloves", row => row.name = "X"),
  )
  expect may
    == is_allowed(group, role, state => _ = state.items.update("glove", row => row.name = "X"))
  expect may == is_allowed(
    group,
    role,
    state => _ = state.products.update("acme-glove", row => row.name = "X"),
  )
  expect may == is_allowed(group, role, state => state.contracts.remove("bolt-gloves"))
}

test "a row that's in use isn't removed" {
  group = sample.group()
  expect not is_allowed(group, :manager, state => state.suppliers.remove("bolt"))
  expect not is_allowed(group, :manager, state => state.categories.remove("syringes"))
  expect not is_allowed(group, :manager, state => state.items.remove("syringe"))
  expect not is_allowed(group, :manager, state => state.products.remove("bolt-glove"))
  expect not is_allowed(group, :manager, state => state.hospitals.remove("west"))
  expect not is_allowed(group, :manager, state => {
    state.contracts.remove("acme-syringes")
    state.products.remove("acme-syringe")
  })
}

fn add_trial(edit state: State, author: Str, number: Int) {
  summary = TrialSummary {
    name: "T",
    author_id: author,
    author_name: author,
    created_at: Moment.epoch(),
    net_change: 0,
  }

  state.trials.put("{author}{number}", summary)
  state.trial_bodies.put("{author}{number}", `{}`)
}

test "a saved trial never changes, and only its author or a manager removes it" {
  var saved = State {}
  for author in ["ann", "bo"] { add_trial(edit saved, author, 1) }
  expect not is_allowed(saved, :admin, state => state.trial_bodies.put("ann1", "[]"))
  expect not is_allowed(
    saved,
    :admin,
    state => _ = state.trials.update("ann1", row => row.net_change = 1),
  )
  expect is_allowed(saved, :buyer, state => state.trials.remove("ann1"))
  expect not is_allowed(saved, :buyer, state => state.trials.remove("bo1"))
  expect is_allowed(saved, :manager, state => state.trials.remove("bo1"))
  expect not is_allowed(saved, :buyer, state => state.trial_bodies.remove("bo1"))
}

test "a person has at most 1,000 trials" {
  count = each(1_000, 1_001)
  allowed =
    is_allowed(State {}, :buyer, state => for i in 0..count { add_trial(edit state, "ann", i) })
  expect allowed == (count == 1_000)
}
