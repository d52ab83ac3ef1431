// What a reply has to hold, for the claims in count.stet and breakdown.stet.
part of replies

// True if `response` is just this answer, with what it cost and what's left of the analyst's
// budget.
spec fn shows(
  response: Response,
  key_text: Str,
  answer: Answer,
  repeated: Bool,
  ledger: Ledger,
  analyst: Str,
) -> Bool {
  identical(response, http.json_of(200, CountResponse {
    key_text,
    count: answer.count,
    epsilon: answer.epsilon,
    repeated,
    charged: if repeated { 0 } else { answer.epsilon },
    remaining: match ledger.budgets.row(analyst) {
      some(own) => own.limit - own.spent
      none => 0
    },
  }))
}

// True if `body` is just the cells' stored answers, with what the analyst has spent since `before`
// and what they have left.
spec fn has_every_cell(
  body: BreakdownResponse,
  asked: Breakdown,
  version: Version,
  before: Ledger,
  after: Ledger,
  analyst: Str,
) -> Bool {
  body.omitted is none
    and body.charged.units == spent_by(after, analyst) - spent_by(before, analyst)
    and body.remaining == after.budget_of(analyst).remaining()
    and body.cells.size == asked.cells.size
    and every at in 0..asked.cells.size {
      after.stored(version, asked.cells[at].text) is some(answer)
        and shows_cell(body.cells[at], asked.axes, asked.cells[at], answer)
        and body.cells[at].repeated == (before.stored(version, asked.cells[at].text) is not none)
    }
}

spec fn shows_cell(shown: CellResponse, by: [Axis], cell: Cell, answer: Answer) -> Bool {
  shown.key_text == cell.text
    and shown.count == answer.count
    and shown.epsilon == answer.epsilon
    and shown.groups.size == by.size
    and every at in 0..by.size {
      cell.picks.get(at) is some(pick) and by[at].groups.get(pick)?.text == shown.groups[at]
    }
}

spec fn shows_outcome(shown: CellResponse, by: [Axis], cell: Cell, outcome: Outcome) -> Bool {
  outcome is (:fresh(answer) | :repeated(answer))
    and shows_cell(shown, by, cell, answer)
    and shown.repeated == (outcome is :repeated(_))
}

spec fn is_charge(charged: Amount, outcomes: [Outcome]) -> Bool {
  if any outcome in outcomes { outcome is :fresh(_) } {
    any outcome in outcomes { outcome is :fresh(answer) and answer.epsilon == charged }
  } else {
    charged == 0
  }
}

// True if `response` is just `whole`, less any cells that are under `min_size`.
spec fn sends(response: Response, whole: BreakdownResponse, min_size: MinSize?) -> Bool {
  any omit_small(_, _) returned sent {
    identical(response, http.json_of(200, sent)) and is_trimmed(sent, whole, min_size)
  }
}

// True if `sent` is `whole` without the cells whose noisy count is under `min_size`, and says how
// many those are.
spec fn is_trimmed(sent: BreakdownResponse, whole: BreakdownResponse, min_size: MinSize?) -> Bool {
  match min_size {
    some(least) => sent.cells == whole.cells.filter(cell => cell.count >= least)
      and sent.omitted is some(omitted)
      and sent.cells.size + omitted == whole.cells.size
      and sent.charged == whole.charged
      and sent.remaining == whole.remaining
    none => identical(sent, whole)
  }
}
