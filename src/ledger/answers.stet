// Answers one question, by repeating it, refusing it, or drawing its noise and charging for that.
part of ledger

pub type Lack = budget | room

pub type Outcome = fresh(Answer) | repeated(Answer) | refused(Lack)

// The outcome of a question that needs no count, because it's been answered or is refused. Returns
// none for a new question that `analyst` has the budget and the room for.
pub fn Ledger.repeat_or_refusal(
  self,
  analyst: Str,
  version: Version,
  key_text: Str,
  cost: Cost,
) -> Outcome? {
  claim match @answers.row((version.number(), key_text)) {
    some(stored) => result == some(:repeated(stored))
    none => if may_add(self, analyst, cost) {
      result is none
    } else {
      result == some(:refused(lack_of(self, analyst, cost)))
    }
  }

  if @answers.get((version.number(), key_text)) is some(answer) { return :repeated(answer) }
  if @budget_of(analyst).remaining() < cost { return :refused(:budget) }
  if @room_used_by(analyst) >= max_room { :refused(:room) } else { none }
}

// Answers the question that `exact` was counted for. A new answer is drawn, stored and charged for
// together.
pub fn Ledger.answer(edit self, analyst: Str, exact: Exact) -> Outcome {
  spec place = (exact.version.number(), exact.key_text)

  // A repeat gets the stored answer, whatever is left of the budget or the room. A new question is
  // answered exactly when its cost is available and there's room.
  claim match (old @answers).row(place) {
    some(stored) => result == :repeated(stored)
    none => if may_add(old self, analyst, exact.epsilon) {
      result is :fresh(_)
    } else {
      result == :refused(lack_of(old self, analyst, exact.epsilon))
    }
  }

  // Only a new answer draws noise or costs anything, and it's stored as it's returned.
  claim if result is :fresh(drawn) {
    @answers.row(place) == some(drawn)
      and drawn.epsilon == exact.epsilon
      and drawn.paid_by == analyst
      and @answers.differs_only_at(old @answers, place)
      and spent_by(self, analyst) == spent_by(old self, analyst) + exact.epsilon.units
      and @budgets.differs_only_at(old @budgets, analyst)
      and room_of(self, analyst) == room_of(old self, analyst) + exact.key_text.size + 100
      and @room_used.differs_only_at(old @room_used, analyst)
  } else {
    identical(self, old self)
  }

  // A new answer is the exact count plus one draw of noise, at the epsilon that it's charged.
  claim noise.draw.calls.size == if result is :fresh(_) { 1 } else { 0 }
  claim noise.draw.calls.size <= 1  // This holds even of a call that panics.
  claim if result is :fresh(answer) {
    any noise.draw(cost) returned drawn {
      cost == answer.epsilon and answer.count == exact.number() + drawn
    }
  }

  // Nobody ends up having spent more than they were granted.
  claim if @budgets.row(analyst) is some(after) {
    (old @budgets).row(analyst) is some(before) and after.spent <= before.limit
  }

  if @repeat_or_refusal(analyst, exact.version, exact.key_text, exact.epsilon) is some(outcome) {
    return outcome
  }

  budget = @budget_of(analyst)
  answer = Answer { count: exact.with_noise(), epsilon: exact.epsilon, paid_by: analyst }
  @budgets.put(analyst, Budget { ..budget, spent: budget.spent + exact.epsilon })
  @add(exact, answer)
  :fresh(answer)
}

fn Ledger.add(edit self, exact: Exact, answer: Answer) {
  @answers.insert((exact.version.number(), exact.key_text), answer)
  @room_used.put(answer.paid_by, @room_used_by(answer.paid_by) + room_for(exact.key_text))
}

// The answer that's stored for a key at a version, for claims.
pub spec fn Ledger.stored(self, version: Version, key_text: Str) -> Answer? {
  @answers.row((version.number(), key_text))
}

// True if `analyst` has both the budget and the room for a new answer.
pub spec fn may_add(ledger: Ledger, analyst: Str, cost: Cost) -> Bool {
  can_pay(ledger, analyst, cost) and room_of(ledger, analyst) < 16_000_000
}

// Why an analyst who may not add an answer is refused.
pub spec fn lack_of(ledger: Ledger, analyst: Str, cost: Cost) -> Lack {
  if can_pay(ledger, analyst, cost) { :room } else { :budget }
}
