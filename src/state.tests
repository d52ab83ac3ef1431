// These tests break each rule in `State.rules` on purpose. The routes never do, so nothing else
// would notice if a rule were weakened or removed.
import ./columns { Definition }
import ./dataset { RowId, SentRow }
import ./samples { patient, patients }

const analyst_role = 0

// Returns whether the rules let someone with `role` make this edit, starting from a State in which
// the table is defined and Ann has a budget of 1.
fn is_allowed(role: Int, make_edit: fn(edit State)) -> Bool {
  var before = State {}
  before.dataset.define(patients())
  _ = before.ledger.set_limit("ann", 1)
  var after = copy before, tx = saved_state.fake_tx("someone", Moment.epoch(), role)
  make_edit(edit after)
  saved_state.run_rules(before, after, edit tx)
  tx.broken_rule is none
}

test "only the owner grants a budget" {
  analyst = each("ann", "bo")
  expect is_allowed(owner_role, state => { _ = state.ledger.set_limit(analyst, 2) })
  expect not is_allowed(analyst_role, state => { _ = state.ledger.set_limit(analyst, 2) })
}

fn add_patient(edit state: State, id: RowId) {
  state.dataset.change_rows(Map.of_pairs([(id, patient(70))]), [])
}

test "only the owner changes the table" {
  role = each(owner_role, analyst_role)
  cheaper = Definition { ..patients(), epsilon: 0.01 }
  expect is_allowed(role, state => state.dataset.define(cheaper)) == (role == owner_role)
  expect is_allowed(role, state => add_patient(edit state, "p1")) == (role == owner_role)
}

test "the table gets a new version exactly when it changes" {
  expect not is_allowed(owner_role, state => {
    add_patient(edit state, "p1")
    state.dataset.change_rows(Map(), ["p1"])
  })

  // The second row is invalid, so the first is left without a new version.
  rows = Map<RowId, SentRow>.of_pairs([("p1", patient(70)), ("p2", patient(999))])
  expect not is_allowed(owner_role, state => {
    state.dataset.change_rows(rows, []) catch _ {}
  })
}
