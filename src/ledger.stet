// Each analyst's privacy budget, and the answers that they've paid for. Only this module can edit
// the tables.
import server/store
import ./counts { Exact }
import ./epsilon { Amount, Cost }

pub data Budget { limit: Amount, spent: Amount = 0 } where spent <= limit

pub fn Budget.remaining(self) -> Amount { @limit - @spent }

// `count` has noise in it, and `epsilon` is what it cost.
pub data Answer { count: Int, epsilon: Cost, paid_by: Text }

pub type Ledger {
  pub readonly budgets: store.Table<Text, Budget> = store.Table(),  // by analyst

  // By the table's version and the key's text. Those of old versions stay, as the record of what
  // was spent.
  pub readonly answers: store.Table<(Int, Text), Answer> = store.Table(),
}

pub Ledger is store.Tables

pub fn Ledger.new() -> Ledger { Ledger {} }

// Someone who was never granted a budget has nothing to spend.
pub fn Ledger.budget_of(self, analyst: Str) -> Budget {
  @budgets.get(analyst) else Budget { limit: 0 }
}

// Sets how much `analyst` may spend in all, and adds them if they're new. Returns none, and changes
// nothing, if they've already spent more than that.
pub fn Ledger.set_limit(edit self, analyst: Str, limit: Amount) -> Budget? {
  spent = @budget_of(analyst).spent
  if limit < spent { return none }
  budget = Budget { limit, spent }
  @budgets.put(analyst, budget)
  budget
}

pub type Outcome = fresh(Answer) | repeated(Answer) | refused

// The outcome of a question that needs no count, because it's been answered or can't be paid for.
// Returns none for a new question that `analyst` can afford.
pub fn Ledger.settled(self, analyst: Str, version: Int, key: Str, cost: Cost) -> Outcome? {
  if @answers.get((version, key)) is some(answer) { return :repeated(answer) }
  if @budget_of(analyst).remaining() < cost { :refused } else { none }
}

// Answers the question that `exact` was counted for. A new answer is drawn, stored and charged for
// together.
pub fn Ledger.answer(edit self, analyst: Str, exact: Exact) -> Outcome {
  if @settled(analyst, exact.version, exact.key, exact.epsilon) is some(outcome) { return outcome }

  budget = @budget_of(analyst)
  answer = Answer { count: exact.with_noise(), epsilon: exact.epsilon, paid_by: analyst }
  @budgets.put(analyst, Budget { ..budget, spent: budget.spent + exact.epsilon })
  @answers.insert((exact.version, exact.key), answer)
  :fresh(answer)
}
