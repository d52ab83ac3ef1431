// Every reply to an analyst, as a function of the stored data. privacy.stet proves that these don't
// depend on the rows, so put new logic here and not in a handler.
import error
import json { Json }
import server/http { Response }
import ./analysts
import ./axes { Axis }
import ./breakdowns { AskedBreakdown, Breakdown, Cell, MinSize, group_texts }
import ./columns { Definition }
import ./counts { Exact, Tally }
import ./dataset { Version }
import ./epsilon { Amount, Cost }
import ./ledger { Answer, Budget, Lack, Ledger, Outcome, has_new, lack_of, may_add, spent_by }
import ./noise
import ./questions { Predicate, Question }
import ./state { State }

pub fn table(state: State) -> Response { http.json_of<Definition>(200, state.dataset.defined()) }

pub fn budget(state: State, analyst: Str) -> Response {
  http.json_of(200, analysts.describe(analyst, state.ledger.budget_of(analyst)))
}

pub fn question(state: State, predicate: Predicate) -> Question {
  claim if succeeds {
    state.dataset.definition is some(definition)
      and identical(result, Question.read(predicate, definition.columns))
  }

  Question.read(predicate, state.dataset.defined().columns)
}

// The reply to a question that needs no count. Returns none for a new one that `analyst` may add.
pub fn repeat_or_refuse(state: State, analyst: Str, key_text: Str) -> Response? {
  spec stored = state.ledger.stored(state.dataset.current_version(), key_text)

  // A repeat is sent the answer that's stored for the table's current version.
  claim if state.dataset.definition is some(definition) {
    match stored {
      some(answer) => succeeds
        and result is some(response)
        and shows(response, key_text, answer, true, state.ledger, analyst)
      none => if may_add(state.ledger, analyst, definition.epsilon) {
        succeeds and result is none
      } else {
        fails
      }
    }
  }

  (version, cost) = (state.dataset.current_version(), state.dataset.defined().epsilon)
  outcome = try state.ledger.repeat_or_refusal(analyst, version, key_text, cost)
  respond(key_text, outcome, state.ledger.budget_of(analyst))
}

// Has the ledger answer a question that has been counted, and returns the reply. The caller has to
// save the ledger before it sends that.
pub fn record_answer(edit ledger: Ledger, analyst: Str, exact: Exact) -> Response {
  spec is_repeat = (old ledger).stored(exact.version, exact.key_text) is not none

  // Neither the choice to refuse nor the refusal depends on the count.
  claim fails == (not is_repeat and not may_add(old ledger, analyst, exact.epsilon))
  claim if fails refusal {
    identical(refusal, refusal_for(lack_of(old ledger, analyst, exact.epsilon)))
      and noise.draw never called
  }

  // The reply is made from the stored answer and the analyst's budget, and from nothing else.
  claim if succeeds {
    ledger.stored(exact.version, exact.key_text) is some(answer)
      and shows(result, exact.key_text, answer, is_repeat, ledger, analyst)
  }

  // If that answer is new, it's the exact count plus a draw, and this analyst paid for it.
  claim if succeeds and not is_repeat {
    ledger.stored(exact.version, exact.key_text) is some(answer)
      and answer.paid_by == analyst
      and any noise.draw(cost) returned drawn {
        cost == exact.epsilon and answer.count == exact.number() + drawn
      }
  }

  outcome = ledger.answer(analyst, exact)
  respond(exact.key_text, outcome, ledger.budget_of(analyst))
}

// This leaves out the table's version. If rows are added one at a time, that's an exact count.
data CountResponse {
  key_text: Text,
  count: Int,
  epsilon: Cost,
  repeated: Bool,
  charged: Amount,
  remaining: Amount,
}

CountResponse is Json { key_text as "key" }

// True if `response` is just this answer, with what it cost and what's left of the analyst's
// budget.
spec fn shows(
  response: Response,
  key_text: Str,
  answer: Answer,
  repeated: Bool,
  ledger: Ledger,
  analyst: Str,
) -> Bool {
  identical(response, http.json_of(200, CountResponse {
    key_text,
    count: answer.count,
    epsilon: answer.epsilon,
    repeated,
    charged: if repeated { 0 } else { answer.epsilon },
    remaining: match ledger.budgets.row(analyst) {
      some(own) => own.limit - own.spent
      none => 0
    },
  }))
}

fn refusal_for(lack: Lack) -> error.Error {
  match lack {
    :budget =>
      error.new(402, "a new question costs more than is left of your budget", code: "over_budget")
    :room => error.with_client_message(
      error.new(507, code: "over_quota"),
      "you have stored as many answers as one analyst may",
    )
  }
}

// The answer, and whether it's a repeat.
fn granted(outcome: Outcome) -> (Answer, Bool) {
  match outcome {
    :fresh(drawn) => (drawn, false)
    :repeated(stored) => (stored, true)
    :refused(lack) => fail refusal_for(lack)
  }
}

fn respond(key_text: Str, outcome: Outcome, budget: Budget) -> Response {
  (answer, repeated) = granted(outcome)
  http.json_of(200, CountResponse {
    key_text,
    count: answer.count,
    epsilon: answer.epsilon,
    repeated,
    charged: if repeated { 0 } else { answer.epsilon },
    remaining: budget.remaining(),
  })
}

pub fn breakdown(state: State, asked: AskedBreakdown) -> Frozen<Breakdown> {
  claim if succeeds {
    state.dataset.definition is some(definition)
      and identical(result.value, Breakdown.read(asked, definition.columns))
  }

  Frozen.of(Breakdown.read(asked, state.dataset.defined().columns))
}

// The reply to a breakdown that needs no count. Returns none for one with a new cell that `analyst`
// may add.
pub fn repeat_or_refuse_cells(state: State, analyst: Str, asked: Breakdown) -> Response? {
  spec current = state.dataset.current_version()
  spec is_stored = every cell in asked.cells { state.ledger.stored(current, cell.text) is not none }

  claim if state.dataset.definition is some(definition) {
    if is_stored {
      succeeds and result is some(response) and any describe_cells(_, _, _) returned whole {
        has_every_cell(whole, asked, current, state.ledger, state.ledger, analyst)
          and sends(response, whole, asked.min_size)
      }
    } else if may_add(state.ledger, analyst, definition.epsilon) {
      succeeds and result is none
    } else {
      fails
    }
  }

  (version, cost) = (state.dataset.current_version(), state.dataset.defined().epsilon)
  outcomes = try state.ledger.repeats_or_refusals(analyst, version, asked, cost)
  trim_and_encode(describe_cells(asked, outcomes, state.ledger.budget_of(analyst)), asked)
}

// Has the ledger answer a breakdown that has been counted, and returns every cell. The caller has
// to save the ledger before it passes those to `trim_and_encode`.
pub fn record_cells(edit ledger: Ledger, analyst: Str, tally: Tally) -> BreakdownResponse {
  // Neither the choice to refuse nor the refusal depends on the counts.
  claim fails
    == (has_new(old ledger, tally.cells) and not may_add(old ledger, analyst, tally.epsilon))
  claim if fails refusal {
    identical(refusal, refusal_for(lack_of(old ledger, analyst, tally.epsilon)))
      and noise.draw never called
  }

  claim if succeeds {
    has_every_cell(result, tally.breakdown, tally.version, old ledger, ledger, analyst)
  }

  outcomes = ledger.answer_cells(analyst, tally)
  describe_cells(tally.breakdown, outcomes, ledger.budget_of(analyst))
}

// The reply to a breakdown, whether it's a repeat or its new cells have just been saved.
pub fn trim_and_encode(take whole: BreakdownResponse, asked: Breakdown) -> Response {
  claim sends(result, old whole, asked.min_size)

  http.json_of(200, omit_small(whole, asked.min_size))
}

data CellResponse {
  groups: List<Predicate>,
  key_text: Text,
  count: Int,
  epsilon: Cost,
  repeated: Bool,
}

CellResponse is Json { key_text as "key" }

pub type BreakdownResponse {
  cells: List<CellResponse>,
  omitted: Size? = none,
  charged: Amount,
  remaining: Amount,
}

BreakdownResponse is Json

// True if `body` is just the cells' stored answers, with what the analyst has spent since `before`
// and what they have left.
spec fn has_every_cell(
  body: BreakdownResponse,
  asked: Breakdown,
  version: Version,
  before: Ledger,
  after: Ledger,
  analyst: Str,
) -> Bool {
  body.omitted is none
    and body.charged.units == spent_by(after, analyst) - spent_by(before, analyst)
    and body.remaining == after.budget_of(analyst).remaining()
    and body.cells.size == asked.cells.size
    and every at in 0..asked.cells.size {
      after.stored(version, asked.cells[at].text) is some(answer)
        and shows_cell(body.cells[at], asked.axes, asked.cells[at], answer)
        and body.cells[at].repeated == (before.stored(version, asked.cells[at].text) is not none)
    }
}

// True if `response` is just `whole`, less any cells that are under `min_size`.
spec fn sends(response: Response, whole: BreakdownResponse, min_size: MinSize?) -> Bool {
  any omit_small(_, _) returned sent {
    identical(response, http.json_of(200, sent)) and is_trimmed(sent, whole, min_size)
  }
}

// True if `sent` is `whole` without the cells whose noisy count is under `min_size`, and says how
// many those are.
spec fn is_trimmed(sent: BreakdownResponse, whole: BreakdownResponse, min_size: MinSize?) -> Bool {
  match min_size {
    some(least) => sent.cells == whole.cells.filter(cell => cell.count >= least)
      and sent.omitted is some(omitted)
      and sent.cells.size + omitted == whole.cells.size
      and sent.charged == whole.charged
      and sent.remaining == whole.remaining
    none => identical(sent, whole)
  }
}

spec fn shows_cell(shown: CellResponse, by: [Axis], cell: Cell, answer: Answer) -> Bool {
  shown.key_text == cell.text
    and shown.count == answer.count
    and shown.epsilon == answer.epsilon
    and shown.groups.size == by.size
    and every at in 0..by.size {
      cell.picks.get(at) is some(pick) and by[at].groups.get(pick)?.text == shown.groups[at]
    }
}

// This goes by the noisy counts. If it went by the exact ones, an analyst could find them for free,
// by raising `min_size` until a cell vanished.
fn omit_small(take whole: BreakdownResponse, min_size: MinSize?) -> BreakdownResponse {
  claim is_trimmed(result, old whole, min_size)

  // No cell is shown with a count that's too small, and none that's large enough is lost.
  claim if min_size is some(least) {
    (every cell in result.cells { cell.count >= least })
      and every cell in (old whole).cells { cell.count < least or result.cells.has(cell) }
  }

  least = min_size else return whole
  cells = whole.cells.filter(cell => cell.count >= least)
  BreakdownResponse { ..whole, omitted: whole.cells.size - cells.size, cells }
}

fn describe_cells(asked: Breakdown, outcomes: [Outcome], budget: Budget) -> BreakdownResponse {
  require outcomes.size == asked.cells.size

  claim fails == any outcome in outcomes { outcome is :refused(_) }
  claim if fails refusal {
    any outcome in outcomes {
      outcome is :refused(lack) and identical(refusal, refusal_for(lack))
    }
  }

  claim if succeeds {
    result.remaining == budget.remaining()
      and result.omitted is none
      and is_charge(result.charged, outcomes)
      and result.cells.size == outcomes.size
      and every at in 0..outcomes.size {
        shows_outcome(result.cells[at], asked.axes, asked.cells[at], outcomes[at])
      }
  }

  var cells = List<CellResponse>(), charged: Amount = 0
  for at, cell in asked.cells {
    invariant is_charge(charged, outcomes[..at]) and cells.size == at and every done in 0..at {
      shows_outcome(cells[done], asked.axes, asked.cells[done], outcomes[done])
    }

    (answer, repeated) = granted(outcomes[at])
    if not repeated { charged = answer.epsilon }
    cells.push(CellResponse {
      groups: group_texts(asked.axes, cell.picks),
      key_text: cell.text,
      count: answer.count,
      epsilon: answer.epsilon,
      repeated,
    })
  }

  BreakdownResponse { cells, charged, remaining: budget.remaining() }
}

spec fn shows_outcome(shown: CellResponse, by: [Axis], cell: Cell, outcome: Outcome) -> Bool {
  outcome is (:fresh(answer) | :repeated(answer))
    and shows_cell(shown, by, cell, answer)
    and shown.repeated == (outcome is :repeated(_))
}

spec fn is_charge(charged: Amount, outcomes: [Outcome]) -> Bool {
  if any outcome in outcomes { outcome is :fresh(_) } {
    any outcome in outcomes { outcome is :fresh(answer) and answer.epsilon == charged }
  } else {
    charged == 0
  }
}
