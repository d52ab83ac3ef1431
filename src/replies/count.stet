// The replies to POST /counts.
part of replies

// This leaves out the table's version. If rows are added one at a time, that's an exact count.
data CountResponse {
  key_text: Text,
  count: Int,
  epsilon: Cost,
  repeated: Bool,
  charged: Amount,
  remaining: Amount,
}

CountResponse is Json { key_text as "key" }

pub fn question(state: State, predicate: Predicate) -> Question {
  claim if succeeds {
    state.dataset.definition is some(definition)
      and identical(result, Question.read(predicate, definition.columns))
  }

  Question.read(predicate, state.dataset.defined().columns)
}

// The reply to a question that needs no count. Returns none for a new one that `analyst` may add.
pub fn repeat_or_refuse(state: State, analyst: Str, key_text: Str) -> Response? {
  spec stored = state.ledger.stored(state.dataset.current_version(), key_text)

  // A repeat is sent the answer that's stored for the table's current version.
  claim if state.dataset.definition is some(definition) {
    match stored {
      some(answer) => succeeds
        and result is some(response)
        and shows(response, key_text, answer, true, state.ledger, analyst)
      none => if may_add(state.ledger, analyst, definition.epsilon) {
        succeeds and result is none
      } else {
        fails
      }
    }
  }

  (version, cost) = (state.dataset.current_version(), state.dataset.defined().epsilon)
  outcome = try state.ledger.repeat_or_refusal(analyst, version, key_text, cost)
  respond(key_text, outcome, state.ledger.budget_of(analyst))
}

// Has the ledger answer a question that has been counted, and returns the reply. The caller has to
// save the ledger before it sends that.
pub fn record_answer(edit ledger: Ledger, analyst: Str, exact: Exact) -> Response {
  spec is_repeat = (old ledger).stored(exact.version, exact.key_text) is not none

  // Neither the choice to refuse nor the refusal depends on the count.
  claim fails == (not is_repeat and not may_add(old ledger, analyst, exact.epsilon))
  claim if fails refusal {
    identical(refusal, refusal_for(lack_of(old ledger, analyst, exact.epsilon)))
      and noise.draw never called
  }

  // The reply is made from the stored answer and the analyst's budget, and from nothing else.
  claim if succeeds {
    ledger.stored(exact.version, exact.key_text) is some(answer)
      and shows(result, exact.key_text, answer, is_repeat, ledger, analyst)
  }

  // If that answer is new, it's the exact count plus a draw, and this analyst paid for it.
  claim if succeeds and not is_repeat {
    ledger.stored(exact.version, exact.key_text) is some(answer)
      and answer.paid_by == analyst
      and any noise.draw(cost) returned drawn {
        cost == exact.epsilon and answer.count == exact.number() + drawn
      }
  }

  outcome = ledger.answer(analyst, exact)
  respond(exact.key_text, outcome, ledger.budget_of(analyst))
}

fn respond(key_text: Str, outcome: Outcome, budget: Budget) -> Response {
  (answer, repeated) = granted(outcome)
  http.json_of(200, CountResponse {
    key_text,
    count: answer.count,
    epsilon: answer.epsilon,
    repeated,
    charged: if repeated { 0 } else { answer.epsilon },
    remaining: budget.remaining(),
  })
}
