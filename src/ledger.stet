// Each analyst's privacy budget. The tables are private, so only this module can edit them.
import server/store
import ./epsilon { Amount }

pub data Budget { limit: Amount, spent: Amount = 0 } where spent <= limit

pub fn Budget.remaining(self) -> Amount { @limit - @spent }

pub type Ledger {
  pub readonly budgets: store.Table<Text, Budget> = store.Table(),  // by analyst
}

pub Ledger is store.Tables

pub fn Ledger.new() -> Ledger { Ledger {} }

// Someone who was never granted a budget has nothing to spend.
pub fn Ledger.budget_of(self, analyst: Str) -> Budget {
  @budgets.get(analyst) else Budget { limit: 0 }
}

// Sets how much `analyst` may spend in all, and adds them if they're new. Returns none, and changes
// nothing, if they've already spent more than that.
pub fn Ledger.set_limit(edit self, analyst: Str, limit: Amount) -> Budget? {
  spent = @budget_of(analyst).spent
  if limit < spent { return none }
  budget = Budget { limit, spent }
  @budgets.put(analyst, budget)
  budget
}
