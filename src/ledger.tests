// These break the ledger's rules in `State.rules` on purpose, which only this module could do.
import server/saved_state
import ./state { State, owner_role }

const answer = Answer { count: 7, epsilon: 0.1, paid_by: "ann" }

fn Ledger.add_answer(edit self, key_text: Str, added: Answer = answer) {
  @answers.put((1, key_text), added)
  @room_used.put(added.paid_by, @room_used_by(added.paid_by) + room_for(key_text))
}

fn Ledger.set_spent(edit self, analyst: Str, spent: Amount) {
  @budgets.put(analyst, Budget { limit: 1, spent })
}

// Returns whether the rules let even the owner make this edit, once Ann has paid for one answer.
fn is_allowed(room_used: Size = 104, make_edit: fn(edit Ledger)) -> Bool {
  var before = State {}
  before.ledger.add_answer("true")
  before.ledger.set_spent("ann", 0.1)
  before.ledger.room_used.put("ann", room_used)
  var after = copy before, tx = saved_state.fake_tx("olive", Moment.epoch(), owner_role)
  make_edit(edit after.ledger)
  saved_state.run_rules(before, after, edit tx)
  tx.broken_rule is none
}

test "a stored answer is never replaced or removed" {
  expect not is_allowed(ledger => ledger.answers.put((1, "true"), Answer { ..answer, count: 8 }))
  expect not is_allowed(ledger => {
    ledger.answers.remove((1, "true"))
    ledger.set_spent("ann", 0)
  })
}

test "an analyst is charged for just their new answers" {
  expect not is_allowed(ledger => ledger.add_answer("false"))
  expect not is_allowed(ledger => ledger.set_spent("ann", each(0, 0.2)))

  analyst = each("ann", "bo")
  spent: Amount = each(0.1, 0.2, 0.3)
  expect is_allowed(ledger => {
    ledger.add_answer("false")
    ledger.set_spent(analyst, spent)
  }) == (analyst == "ann" and spent == 0.2)
}

const sharing = Answer { ..answer, shares_charge: true }

test "a change's new answers cost one epsilon" {
  (first, second) = (each(answer, sharing), each(answer, sharing))
  spent: Amount = each(0.1, 0.2, 0.3)
  expect is_allowed(ledger => {
    ledger.add_answer("age = 1", first)
    ledger.add_answer("age = 2", second)
    ledger.set_spent("ann", spent)
  }) == (first != second and spent == 0.2)
}

test "an answer can't share another analyst's charge, or one for another epsilon" {
  freeloader = each(Answer { ..sharing, paid_by: "bo" }, Answer { ..sharing, epsilon: 10 })
  expect not is_allowed(ledger => {
    ledger.add_answer("age = 1")
    ledger.add_answer("age = 2", freeloader)
    ledger.set_spent("ann", 0.2)
  })
}

test "only an analyst who has room left stores an answer, and it uses some of that room" {
  (room_used, is_measured) = (each(15_999_999, 16_000_000), each(true, false))
  expect is_allowed(room_used, ledger => {
    if is_measured { ledger.add_answer("false") } else { ledger.answers.put((1, "false"), answer) }
    ledger.set_spent("ann", 0.2)
  }) == (room_used < 16_000_000 and is_measured)
}
