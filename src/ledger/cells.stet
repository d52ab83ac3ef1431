// Answers a breakdown's cells, whose new ones share one charge.
part of ledger

// Like `repeat_or_refusal`, for each cell of a breakdown. Returns none if any of them needs a
// count.
pub fn Ledger.repeats_or_refusals(
  self,
  analyst: Str,
  version: Version,
  breakdown: Breakdown,
  cost: Cost,
) -> List<Outcome>? {
  claim (result is none)
    == (may_add(self, analyst, cost)
      and any cell in breakdown.cells { @stored(version, cell.text) is none })
  claim if result is some(outcomes) {
    outcomes.size == breakdown.cells.size and every at in 0..outcomes.size {
      match @stored(version, breakdown.cells[at].text) {
        some(stored) => outcomes[at] == :repeated(stored)
        none => outcomes[at] == :refused(lack_of(self, analyst, cost))
      }
    }
  }

  var outcomes = List<Outcome>()
  for cell in breakdown.cells {
    outcomes.push(try @repeat_or_refusal(analyst, version, cell.text, cost))
  }

  outcomes
}

// Answers each cell of a breakdown. The first new one is charged for, and the others share that
// charge. If the analyst can't pay it, or has no room left, every new cell is refused.
pub fn Ledger.answer_cells(edit self, analyst: Str, tally: Tally) -> List<Outcome> {
  spec is_paid = has_new(old self, tally.cells) and may_add(old self, analyst, tally.epsilon)

  claim result.size == tally.cells.size and every at in 0..result.size {
    is_outcome(result[at], tally.cells[at], analyst, old self, self)
  }

  // One epsilon is charged if any noise is drawn, and otherwise nothing changes.
  claim if is_paid {
    spent_by(self, analyst) == spent_by(old self, analyst) + tally.epsilon.units
      and @budgets.differs_only_at(old @budgets, analyst)
      and only_adds(old self, self, analyst, tally)
      and room_of(self, analyst) > room_of(old self, analyst)
      and @room_used.differs_only_at(old @room_used, analyst)
  } else {
    identical(self, old self)
  }

  claim noise.draw.calls.size == result.count(outcome => outcome is :fresh(_))
  claim (noise.draw called) == is_paid
  claim every at in 0..tally.cells.size { is_drawn(result[at], tally.cells[at]) }

  var outcomes = List<Outcome>(), has_paid = false
  for done, exact in tally.cells {
    invariant has_paid
      == (has_new(old self, tally.cells[..done]) and may_add(old self, analyst, tally.epsilon))
    invariant outcomes.size == done and every at in 0..done {
      is_outcome(outcomes[at], tally.cells[at], analyst, old self, self)
    }

    invariant every later in tally.cells[done..] {
      @stored(later.version, later.key_text) == (old self).stored(later.version, later.key_text)
    }

    invariant if has_paid {
      spent_by(self, analyst) == spent_by(old self, analyst) + tally.epsilon.units
        and @budgets.differs_only_at(old @budgets, analyst)
        and only_adds(old self, self, analyst, tally)
        and room_of(self, analyst) > room_of(old self, analyst)
        and @room_used.differs_only_at(old @room_used, analyst)
    } else {
      identical(self, old self)
    }

    invariant noise.draw.calls.size == outcomes.count(outcome => outcome is :fresh(_))
    invariant (noise.draw called) == has_paid

    outcome = if has_paid { @answer_prepaid(analyst, exact) } else { @answer(analyst, exact) }
    if outcome is :fresh(_) { has_paid = true }
    outcomes.push(outcome)
  }

  outcomes
}

fn Ledger.answer_prepaid(edit self, analyst: Str, exact: Exact) -> Outcome {
  // Each new cell has a draw of its own.
  claim noise.draw.calls.size == if result is :fresh(_) { 1 } else { 0 }
  claim if result is :fresh(answer) {
    any noise.draw(cost) returned drawn {
      cost == answer.epsilon and answer.count == exact.number() + drawn
    }
  }

  if @answers.get((exact.version.number(), exact.key_text)) is some(stored) {
    return :repeated(stored)
  }

  answer = Answer {
    count: exact.with_noise(),
    epsilon: exact.epsilon,
    paid_by: analyst,
    shares_charge: true,
  }

  @add(exact, answer)
  :fresh(answer)
}

pub spec fn has_new(ledger: Ledger, cells: [Exact]) -> Bool {
  any exact in cells { ledger.stored(exact.version, exact.key_text) is none }
}

// True unless `outcome` is a new answer that's anything but the exact count plus a draw of noise.
spec fn is_drawn(outcome: Outcome, exact: Exact) -> Bool {
  if outcome is :fresh(answer) {
    any noise.draw(cost) returned drawn {
      cost == exact.epsilon and answer.count == exact.number() + drawn
    }
  } else {
    true
  }
}

// A stored cell is repeated. A new one that the analyst may add is stored as it's returned.
spec fn is_outcome(
  outcome: Outcome,
  exact: Exact,
  analyst: Str,
  before: Ledger,
  after: Ledger,
) -> Bool {
  match before.stored(exact.version, exact.key_text) {
    some(stored) =>
      outcome == :repeated(stored) and after.stored(exact.version, exact.key_text) == stored
    none => if may_add(before, analyst, exact.epsilon) {
      outcome is :fresh(answer)
        and after.stored(exact.version, exact.key_text) == answer
        and answer.epsilon == exact.epsilon
    } else {
      outcome == :refused(lack_of(before, analyst, exact.epsilon))
    }
  }
}

// True if the only answers that differ are new cells of `tally`, in the analyst's name.
spec fn only_adds(before: Ledger, after: Ledger, analyst: Str, tally: Tally) -> Bool {
  every place: (Int, Text) {
    after.answers.row(place) == before.answers.row(place)
      or (before.answers.row(place) is none
        and after.answers.row(place) is some(added)
        and added.paid_by == analyst
        and added.epsilon == tally.epsilon
        and any exact in tally.cells { place == (exact.version.number(), exact.key_text) })
  }
}
