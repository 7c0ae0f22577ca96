// These tests break each rule in `State.rules` on purpose. The routes never do, so nothing else
// would notice if a rule were weakened or removed.
import ./access { Role }
import ./sample

fn is_allowed(before: State, role: Role, make_edit: fn(edit State)) -> Bool {
  var after = copy before, tx = saved_state.fake_tx("ann", Moment.epoch(), role.rank)
  make_edit(edit after)
  saved_state.run_rules(before, after, edit tx)
  tx.broken_rule is none
}

test "only a manager changes the catalog" {
  (group, role) = (sample.group(), each(Role.all))
  may = role is not :buyer
  expect may
    == is_allowed(group, role, state => _ = state.hospitals.update("west", row => row.name = "X"))
  expect may
    == is_allowed(group, role, state => _ = state.suppliers.update("acme", row => row.name = "X"))
  expect may == is_allowed(
    group,
    role,
    state => _ = state.categories.update("gloves", row => row.name = "X"),
  )
  expect may
    == is_allowed(group, role, state => _ = state.items.update("glove", row => row.name = "X"))
  expect may == is_allowed(
    group,
    role,
    state => _ = state.products.update("acme-glove", row => row.name = "X"),
  )
  expect may == is_allowed(group, role, state => state.contracts.remove("bolt-gloves"))
}

test "a row that's in use isn't removed" {
  group = sample.group()
  expect not is_allowed(group, :manager, state => state.suppliers.remove("bolt"))
  expect not is_allowed(group, :manager, state => state.categories.remove("syringes"))
  expect not is_allowed(group, :manager, state => state.items.remove("syringe"))
  expect not is_allowed(group, :manager, state => state.products.remove("bolt-glove"))
  expect not is_allowed(group, :manager, state => state.hospitals.remove("west"))
  expect not is_allowed(group, :manager, state => {
    state.contracts.remove("acme-syringes")
    state.products.remove("acme-syringe")
  })
}
