// These tests break each rule in `State.rules` on purpose. The routes never do, so nothing else
// would notice if a rule were weakened or removed.
import ./samples { patients }

const analyst_role = 0

// Returns whether the rules let someone with `role` make this edit, starting from a State in which
// Ann has a budget of 1.
fn is_allowed(role: Int, make_edit: fn(edit State)) -> Bool {
  var before = State {}
  _ = before.ledger.set_limit("ann", 1)
  var after = copy before, tx = saved_state.fake_tx("someone", Moment.epoch(), role)
  make_edit(edit after)
  saved_state.run_rules(before, after, edit tx)
  tx.broken_rule is none
}

test "only the owner grants a budget" {
  analyst = each("ann", "bo")
  expect is_allowed(owner_role, state => { _ = state.ledger.set_limit(analyst, 2) })
  expect not is_allowed(analyst_role, state => { _ = state.ledger.set_limit(analyst, 2) })
}

test "only the owner changes the table" {
  expect is_allowed(owner_role, state => state.dataset.define(patients()))
  expect not is_allowed(analyst_role, state => state.dataset.define(patients()))
}
