// The ledger's share of `State.rules`, which the store checks at every change.
part of ledger

// True if no answer has been replaced or removed since `before`, earlier in the same change.
pub fn Ledger.keeps_answers(self, before: Ledger) -> Bool {
  @answers.all_old_rows(before.answers, _ => false)
}

// True if each analyst's spending has moved by the cost of the answers that they've added since.
pub fn Ledger.spending_adds_up(self, before: Ledger) -> Bool {
  // A new table won't compile until it's listed here.
  Ledger { budgets, answers, room_used: _ } = self
  answers.totals_match(
    before.answers,
    key: answer => answer.paid_by,
    amount: answer => if answer.shares_charge { 0 } else { answer.epsilon.units },
    totals: budgets,
    totals_before: before.budgets,
    total: budget => budget.spent.units,
  )
}

// True if whoever has added any answers since `before` has paid exactly their epsilon, just once.
pub fn Ledger.charges_one_epsilon(self, before: Ledger) -> Bool {
  @answers.all_changes(before.answers, (_, _, now) => {
    answer = now else return true
    @budget_of(answer.paid_by).spent.units
      == before.budget_of(answer.paid_by).spent.units + answer.epsilon.units
  })
}

// True if whoever has added any answers since `before` had room left, and now has less.
pub fn Ledger.stays_within_room(self, before: Ledger) -> Bool {
  @answers.all_changes(before.answers, (_, _, now) => {
    answer = now else return true
    used = before.room_used_by(answer.paid_by)
    used < max_room and used < @room_used_by(answer.paid_by)
  })
}
