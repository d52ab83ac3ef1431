// The route by which analysts ask for counts.
import error
import json { Json }
import server/http { Request, Response, SignedIn }
import server/rules
import server/verbs { Verbs }
import ./analysts
import ./counts
import ./epsilon { Amount, Cost }
import ./ledger { Budget, Outcome }
import ./questions { Predicate, Question }
import ./state { database }

pub fn add_routes(edit router: http.Router<Text>) {
  router.with(analysts.by_key, group => group.write("POST /counts", ask))
}

data Asked is Json { predicate: Predicate }

// This leaves out the table's version. If rows are added one at a time, that's an exact count.
data CountResponse is Json {
  key: Text,
  count: Int,
  epsilon: Cost,
  repeated: Bool,
  charged: Amount,
  remaining: Amount,
}

// The question is read and counted in one snapshot, and answered for that version even if the table
// changes meanwhile. Starting again instead could go on for as long as the owner kept writing.
fn ask(caller: SignedIn<Text>, request: Request, asked: Asked) -> Response {
  (analyst, seen) = (analysts.name_of(caller), database.state())
  definition = seen.dataset.defined()
  question = request.compute(() => Question.read(asked.predicate, definition.columns))
  if seen.ledger.settled(analyst, seen.dataset.current_version(), question.text, definition.epsilon)
      is some(outcome) {
    return respond(question, outcome, seen.ledger.budget_of(analyst))
  }

  // Others may answer it or spend the budget during the count, so the change checks both again.
  exact = counts.count(request, seen, question)

  // The ledger already makes a retry free. A response that was kept for an idempotency key would
  // outlive its version of the table.
  database.write(request, rules.caller(caller).ignore_idempotency_key(), (state, _) => {
    outcome = state.ledger.answer(analyst, exact)
    respond(question, outcome, state.ledger.budget_of(analyst))
  })
}

fn respond(question: Question, outcome: Outcome, budget: Budget) -> Response {
  (answer, repeated) = match outcome {
    :fresh(drawn) => (drawn, false)
    :repeated(stored) => (stored, true)
    :refused => fail error.new(
      402,
      "a new question costs more than is left of your budget",
      code: "over_budget",
    )
  }

  http.json_of(200, CountResponse {
    key: question.text,
    count: answer.count,
    epsilon: answer.epsilon,
    repeated,
    charged: if repeated { 0 } else { answer.epsilon },
    remaining: budget.remaining(),
  })
}
