// Every reply to an analyst, as a function of the stored data. privacy.stet proves that these don't
// depend on the rows, so put new logic here and not in a handler.
import error
import json { Json }
import server/http { Response }
import ./analysts
import ./columns { Definition }
import ./counts { Exact }
import ./epsilon { Amount, Cost }
import ./ledger { Budget, Ledger, Outcome }
import ./questions { Predicate, Question }
import ./state { State }

pub fn table(state: State) -> Response { http.json_of<Definition>(200, state.dataset.defined()) }

pub fn budget(state: State, analyst: Str) -> Response {
  http.json_of(200, analysts.describe(analyst, state.ledger.budget_of(analyst)))
}

pub fn question(state: State, predicate: Predicate) -> Question {
  Question.read(predicate, state.dataset.defined().columns)
}

// The reply to a question that needs no count. Returns none for a new one that `analyst` can
// afford.
pub fn settled(state: State, analyst: Str, key: Str) -> Response? {
  (version, cost) = (state.dataset.current_version(), state.dataset.defined().epsilon)
  outcome = try state.ledger.settled(analyst, version, key, cost)
  respond(key, outcome, state.ledger.budget_of(analyst))
}

// The reply to a question that has been counted.
pub fn counted(edit ledger: Ledger, analyst: Str, exact: Exact) -> Response {
  outcome = ledger.answer(analyst, exact)
  respond(exact.key, outcome, ledger.budget_of(analyst))
}

// This leaves out the table's version. If rows are added one at a time, that's an exact count.
data CountResponse is Json {
  key: Text,
  count: Int,
  epsilon: Cost,
  repeated: Bool,
  charged: Amount,
  remaining: Amount,
}

fn respond(key: Str, outcome: Outcome, budget: Budget) -> Response {
  (answer, repeated) = match outcome {
    :fresh(drawn) => (drawn, false)
    :repeated(stored) => (stored, true)
    :refused => fail error.new(
      402,
      "a new question costs more than is left of your budget",
      code: "over_budget",
    )
  }

  http.json_of(200, CountResponse {
    key,
    count: answer.count,
    epsilon: answer.epsilon,
    repeated,
    charged: if repeated { 0 } else { answer.epsilon },
    remaining: budget.remaining(),
  })
}
