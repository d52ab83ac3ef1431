// Each analyst's privacy budget, and the answers that they've paid for. Only this module can edit
// the tables.
import server/store
import ./breakdowns { Breakdown }
import ./counts { Exact, Tally }
import ./dataset { Version }
import ./epsilon { Amount, Cost }
import ./noise

pub data Budget { limit: Amount, spent: Amount = 0 } where spent <= limit

pub fn Budget.remaining(self) -> Amount { @limit - @spent }

// `count` has noise in it, which was drawn at `epsilon`. That's also what it cost, unless it shares
// the charge for the first new cell of its breakdown.
pub data Answer { count: Int, epsilon: Cost, paid_by: Text, shares_charge: Bool = false }

pub type Ledger {
  pub readonly budgets: store.Table<Text, Budget> = store.Table(),  // by analyst

  // By the table's version and the key's text. Those of old versions stay, as the record of what
  // was spent. It's private because its keys would give the version away.
  answers: store.Table<(Int, Text), Answer> = store.Table(),

  // By analyst, the room that their answers take. An index would hold a second copy of every key.
  room_used: store.Table<Text, Size> = store.Table(),
}

pub Ledger is store.Tables

pub fn Ledger.new() -> Ledger { Ledger {} }

// Someone who was never granted a budget has nothing to spend.
pub fn Ledger.budget_of(self, analyst: Str) -> Budget {
  @budgets.get(analyst) else Budget { limit: 0 }
}

// Sets how much `analyst` may spend in all, and adds them if they're new. Returns none, and changes
// nothing, if they've already spent more than that.
pub fn Ledger.set_limit(edit self, analyst: Str, limit: Amount) -> Budget? {
  spent = @budget_of(analyst).spent
  if limit < spent { return none }
  budget = Budget { limit, spent }
  @budgets.put(analyst, budget)
  budget
}

// The bytes of answers that an analyst may store. The request that reaches this is their last.
const max_room = 16_000_000

// About how much memory an answer takes.
fn room_for(key_text: Str) -> Int { key_text.size + 100 }

fn Ledger.room_used_by(self, analyst: Str) -> Size { @room_used.get(analyst) else 0 }

// True of data from a release that had no limit on room, until `measure_room` has run.
pub fn Ledger.is_unmeasured(self) -> Bool { @room_used.size() == 0 and @answers.size() > 0 }

pub fn Ledger.measure_room(edit self) {
  require @is_unmeasured()

  var used = Map<Text, Size>()
  for row in @answers.all() {
    used.get_or_insert(row.value().paid_by, 0) += room_for(row.key().1)
  }

  for analyst, bytes in used { @room_used.put(analyst, bytes) }
}

// The answer that's stored for a key at a version, for claims.
pub spec fn Ledger.stored(self, version: Version, key_text: Str) -> Answer? {
  @answers.row((version.number(), key_text))
}

pub spec fn spent_by(ledger: Ledger, analyst: Str) -> Int {
  ledger.budgets.row(analyst)?.spent.units else 0
}

spec fn can_pay(ledger: Ledger, analyst: Str, cost: Cost) -> Bool {
  ledger.budgets.row(analyst) is some(budget)
    and budget.spent.units + cost.units <= budget.limit.units
}

pub spec fn room_of(ledger: Ledger, analyst: Str) -> Int { ledger.room_used.row(analyst) else 0 }

// True if `analyst` has both the budget and the room for a new answer.
pub spec fn may_add(ledger: Ledger, analyst: Str, cost: Cost) -> Bool {
  can_pay(ledger, analyst, cost) and room_of(ledger, analyst) < 16_000_000
}

pub type Lack = budget | room

// Why an analyst who may not add an answer is refused.
pub spec fn lack_of(ledger: Ledger, analyst: Str, cost: Cost) -> Lack {
  if can_pay(ledger, analyst, cost) { :room } else { :budget }
}

pub type Outcome = fresh(Answer) | repeated(Answer) | refused(Lack)

// The outcome of a question that needs no count, because it's been answered or is refused. Returns
// none for a new question that `analyst` has the budget and the room for.
pub fn Ledger.repeat_or_refusal(
  self,
  analyst: Str,
  version: Version,
  key_text: Str,
  cost: Cost,
) -> Outcome? {
  claim match @answers.row((version.number(), key_text)) {
    some(stored) => result == some(:repeated(stored))
    none => if may_add(self, analyst, cost) {
      result is none
    } else {
      result == some(:refused(lack_of(self, analyst, cost)))
    }
  }

  if @answers.get((version.number(), key_text)) is some(answer) { return :repeated(answer) }
  if @budget_of(analyst).remaining() < cost { return :refused(:budget) }
  if @room_used_by(analyst) >= max_room { :refused(:room) } else { none }
}

// Answers the question that `exact` was counted for. A new answer is drawn, stored and charged for
// together.
pub fn Ledger.answer(edit self, analyst: Str, exact: Exact) -> Outcome {
  spec place = (exact.version.number(), exact.key_text)

  // A repeat gets the stored answer, whatever is left of the budget or the room. A new question is
  // answered exactly when its cost is available and there's room.
  claim match (old @answers).row(place) {
    some(stored) => result == :repeated(stored)
    none => if may_add(old self, analyst, exact.epsilon) {
      result is :fresh(_)
    } else {
      result == :refused(lack_of(old self, analyst, exact.epsilon))
    }
  }

  // Only a new answer draws noise or costs anything, and it's stored as it's returned.
  claim if result is :fresh(drawn) {
    @answers.row(place) == some(drawn)
      and drawn.epsilon == exact.epsilon
      and drawn.paid_by == analyst
      and @answers.differs_only_at(old @answers, place)
      and spent_by(self, analyst) == spent_by(old self, analyst) + exact.epsilon.units
      and @budgets.differs_only_at(old @budgets, analyst)
      and room_of(self, analyst) == room_of(old self, analyst) + exact.key_text.size + 100
      and @room_used.differs_only_at(old @room_used, analyst)
  } else {
    identical(self, old self)
  }

  // A new answer is the exact count plus one draw of noise, at the epsilon that it's charged.
  claim noise.draw.calls.size == if result is :fresh(_) { 1 } else { 0 }
  claim noise.draw.calls.size <= 1  // This holds even of a call that panics.
  claim if result is :fresh(answer) {
    any noise.draw(cost) returned drawn {
      cost == answer.epsilon and answer.count == exact.number() + drawn
    }
  }

  // Nobody ends up having spent more than they were granted.
  claim if @budgets.row(analyst) is some(after) {
    (old @budgets).row(analyst) is some(before) and after.spent <= before.limit
  }

  if @repeat_or_refusal(analyst, exact.version, exact.key_text, exact.epsilon) is some(outcome) {
    return outcome
  }

  budget = @budget_of(analyst)
  answer = Answer { count: exact.with_noise(), epsilon: exact.epsilon, paid_by: analyst }
  @budgets.put(analyst, Budget { ..budget, spent: budget.spent + exact.epsilon })
  @add(exact, answer)
  :fresh(answer)
}

fn Ledger.add(edit self, exact: Exact, answer: Answer) {
  @answers.insert((exact.version.number(), exact.key_text), answer)
  @room_used.put(answer.paid_by, @room_used_by(answer.paid_by) + room_for(exact.key_text))
}

// Like `repeat_or_refusal`, for each cell of a breakdown. Returns none if any of them needs a
// count.
pub fn Ledger.repeats_or_refusals(
  self,
  analyst: Str,
  version: Version,
  breakdown: Breakdown,
  cost: Cost,
) -> List<Outcome>? {
  claim (result is none)
    == (may_add(self, analyst, cost)
      and any cell in breakdown.cells { @stored(version, cell.text) is none })
  claim if result is some(outcomes) {
    outcomes.size == breakdown.cells.size and every at in 0..outcomes.size {
      match @stored(version, breakdown.cells[at].text) {
        some(stored) => outcomes[at] == :repeated(stored)
        none => outcomes[at] == :refused(lack_of(self, analyst, cost))
      }
    }
  }

  var outcomes = List<Outcome>()
  for cell in breakdown.cells {
    outcomes.push(try @repeat_or_refusal(analyst, version, cell.text, cost))
  }

  outcomes
}

pub spec fn has_new(ledger: Ledger, cells: [Exact]) -> Bool {
  any exact in cells { ledger.stored(exact.version, exact.key_text) is none }
}

// True unless `outcome` is a new answer that's anything but the exact count plus a draw of noise.
spec fn is_drawn(outcome: Outcome, exact: Exact) -> Bool {
  if outcome is :fresh(answer) {
    any noise.draw(cost) returned drawn {
      cost == exact.epsilon and answer.count == exact.number() + drawn
    }
  } else {
    true
  }
}

// A stored cell is repeated. A new one that the analyst may add is stored as it's returned.
spec fn is_outcome(
  outcome: Outcome,
  exact: Exact,
  analyst: Str,
  before: Ledger,
  after: Ledger,
) -> Bool {
  match before.stored(exact.version, exact.key_text) {
    some(stored) =>
      outcome == :repeated(stored) and after.stored(exact.version, exact.key_text) == stored
    none => if may_add(before, analyst, exact.epsilon) {
      outcome is :fresh(answer)
        and after.stored(exact.version, exact.key_text) == answer
        and answer.epsilon == exact.epsilon
    } else {
      outcome == :refused(lack_of(before, analyst, exact.epsilon))
    }
  }
}

// True if the only answers that differ are new cells of `tally`, in the analyst's name.
spec fn only_adds(before: Ledger, after: Ledger, analyst: Str, tally: Tally) -> Bool {
  every place: (Int, Text) {
    after.answers.row(place) == before.answers.row(place)
      or (before.answers.row(place) is none
        and after.answers.row(place) is some(added)
        and added.paid_by == analyst
        and added.epsilon == tally.epsilon
        and any exact in tally.cells { place == (exact.version.number(), exact.key_text) })
  }
}

// Answers each cell of a breakdown. The first new one is charged for, and the others share that
// charge. If the analyst can't pay it, or has no room left, every new cell is refused.
pub fn Ledger.answer_cells(edit self, analyst: Str, tally: Tally) -> List<Outcome> {
  spec is_paid = has_new(old self, tally.cells) and may_add(old self, analyst, tally.epsilon)

  claim result.size == tally.cells.size and every at in 0..result.size {
    is_outcome(result[at], tally.cells[at], analyst, old self, self)
  }

  // One epsilon is charged if any noise is drawn, and otherwise nothing changes.
  claim if is_paid {
    spent_by(self, analyst) == spent_by(old self, analyst) + tally.epsilon.units
      and @budgets.differs_only_at(old @budgets, analyst)
      and only_adds(old self, self, analyst, tally)
      and room_of(self, analyst) > room_of(old self, analyst)
      and @room_used.differs_only_at(old @room_used, analyst)
  } else {
    identical(self, old self)
  }

  claim noise.draw.calls.size == result.count(outcome => outcome is :fresh(_))
  claim (noise.draw called) == is_paid
  claim every at in 0..tally.cells.size { is_drawn(result[at], tally.cells[at]) }

  var outcomes = List<Outcome>(), has_paid = false
  for done, exact in tally.cells {
    invariant has_paid
      == (has_new(old self, tally.cells[..done]) and may_add(old self, analyst, tally.epsilon))
    invariant outcomes.size == done and every at in 0..done {
      is_outcome(outcomes[at], tally.cells[at], analyst, old self, self)
    }

    invariant every later in tally.cells[done..] {
      @stored(later.version, later.key_text) == (old self).stored(later.version, later.key_text)
    }

    invariant if has_paid {
      spent_by(self, analyst) == spent_by(old self, analyst) + tally.epsilon.units
        and @budgets.differs_only_at(old @budgets, analyst)
        and only_adds(old self, self, analyst, tally)
        and room_of(self, analyst) > room_of(old self, analyst)
        and @room_used.differs_only_at(old @room_used, analyst)
    } else {
      identical(self, old self)
    }

    invariant noise.draw.calls.size == outcomes.count(outcome => outcome is :fresh(_))
    invariant (noise.draw called) == has_paid

    outcome = if has_paid { @answer_prepaid(analyst, exact) } else { @answer(analyst, exact) }
    if outcome is :fresh(_) { has_paid = true }
    outcomes.push(outcome)
  }

  outcomes
}

fn Ledger.answer_prepaid(edit self, analyst: Str, exact: Exact) -> Outcome {
  // Each new cell has a draw of its own.
  claim noise.draw.calls.size == if result is :fresh(_) { 1 } else { 0 }
  claim if result is :fresh(answer) {
    any noise.draw(cost) returned drawn {
      cost == answer.epsilon and answer.count == exact.number() + drawn
    }
  }

  if @answers.get((exact.version.number(), exact.key_text)) is some(stored) {
    return :repeated(stored)
  }

  answer = Answer {
    count: exact.with_noise(),
    epsilon: exact.epsilon,
    paid_by: analyst,
    shares_charge: true,
  }

  @add(exact, answer)
  :fresh(answer)
}

// True if no answer has been replaced or removed since `before`, earlier in the same change.
pub fn Ledger.keeps_answers(self, before: Ledger) -> Bool {
  @answers.all_old_rows(before.answers, _ => false)
}

// True if each analyst's spending has moved by the cost of the answers that they've added since.
pub fn Ledger.spending_adds_up(self, before: Ledger) -> Bool {
  // A new table won't compile until it's listed here.
  Ledger { budgets, answers, room_used: _ } = self
  answers.totals_match(
    before.answers,
    key: answer => answer.paid_by,
    amount: answer => if answer.shares_charge { 0 } else { answer.epsilon.units },
    totals: budgets,
    totals_before: before.budgets,
    total: budget => budget.spent.units,
  )
}

// True if whoever has added any answers since `before` has paid exactly their epsilon, just once.
pub fn Ledger.charges_one_epsilon(self, before: Ledger) -> Bool {
  @answers.all_changes(before.answers, (_, _, now) => {
    answer = now else return true
    @budget_of(answer.paid_by).spent.units
      == before.budget_of(answer.paid_by).spent.units + answer.epsilon.units
  })
}

// True if whoever has added any answers since `before` had room left, and now has less.
pub fn Ledger.stays_within_room(self, before: Ledger) -> Bool {
  @answers.all_changes(before.answers, (_, _, now) => {
    answer = now else return true
    used = before.room_used_by(answer.paid_by)
    used < max_room and used < @room_used_by(answer.paid_by)
  })
}
