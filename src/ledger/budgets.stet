// What each analyst may spend, and has spent.
part of ledger

pub fn Budget.remaining(self) -> Amount { @limit - @spent }

// Someone who was never granted a budget has nothing to spend.
pub fn Ledger.budget_of(self, analyst: Str) -> Budget {
  @budgets.get(analyst) else Budget { limit: 0 }
}

// Sets how much `analyst` may spend in all, and adds them if they're new. Returns none, and changes
// nothing, if they've already spent more than that.
pub fn Ledger.set_limit(edit self, analyst: Str, limit: Amount) -> Budget? {
  spent = @budget_of(analyst).spent
  if limit < spent { return none }
  budget = Budget { limit, spent }
  @budgets.put(analyst, budget)
  budget
}

pub spec fn spent_by(ledger: Ledger, analyst: Str) -> Int {
  ledger.budgets.row(analyst)?.spent.units else 0
}

spec fn can_pay(ledger: Ledger, analyst: Str, cost: Cost) -> Bool {
  ledger.budgets.row(analyst) is some(budget)
    and budget.spent.units + cost.units <= budget.limit.units
}
