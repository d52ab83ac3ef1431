// Every reply to an analyst, as a function of the stored data. privacy.stet proves that these don't
// depend on the rows, so put new logic here and not in a handler. This file has the two plain
// replies, and what the others share.
part replies/breakdown, replies/count, replies/specs

import error
import json { Json }
import server/http { Response }
import ./analysts
import ./axes { Axis }
import ./breakdowns { AskedBreakdown, Breakdown, Cell, MinSize, group_texts }
import ./columns { Definition }
import ./counts { Exact, Tally }
import ./dataset { Version }
import ./epsilon { Amount, Cost }
import ./ledger { Answer, Budget, Lack, Ledger, Outcome, has_new, lack_of, may_add, spent_by }
import ./noise
import ./questions { Predicate, Question }
import ./state { State }

pub fn table(state: State) -> Response { http.json_of<Definition>(200, state.dataset.defined()) }

pub fn budget(state: State, analyst: Str) -> Response {
  http.json_of(200, analysts.describe(analyst, state.ledger.budget_of(analyst)))
}

fn refusal_for(lack: Lack) -> error.Error {
  match lack {
    :budget =>
      error.new(402, "a new question costs more than is left of your budget", code: "over_budget")
    :room => error.with_client_message(
      error.new(507, code: "over_quota"),
      "you have stored as many answers as one analyst may",
    )
  }
}

// The answer, and whether it's a repeat.
fn granted(outcome: Outcome) -> (Answer, Bool) {
  match outcome {
    :fresh(drawn) => (drawn, false)
    :repeated(stored) => (stored, true)
    :refused(lack) => fail refusal_for(lack)
  }
}
