// Proves that what an analyst is told, short of a new count, doesn't depend on the rows. Nothing
// calls this code.
import error
import server/http { Response }
import ./breakdowns { AskedBreakdown, Breakdown }
import ./ledger { room_of }
import ./questions { Predicate }
import ./replies
import ./state { State }

// Every route of asking.stet. Add a case for each new one.
pub type Call = table | budget | counts(Predicate) | breakdowns(AskedBreakdown)

// What an analyst sees of a call, up to the point where the rows would be counted.
type Observation =
  | replied(Response)
  | refused(error.Error)
  | needs_count(key_text: Text)
  | needs_tally(Frozen<Breakdown>)

fn attempt(state: State, analyst: Str, call: Call) -> Observation {
  match call {
    :table => :replied(replies.table(state))
    :budget => :replied(replies.budget(state, analyst))
    :counts(predicate) => {
      key_text = replies.question(state, predicate).text
      :replied(
        replies.repeat_or_refuse(state, analyst, key_text) else return :needs_count(key_text)
      )
    }
    :breakdowns(asked) => {
      breakdown = replies.breakdown(state, asked)
      :replied(
        replies.repeat_or_refuse_cells(state, analyst, breakdown)
          else return :needs_tally(breakdown)
      )
    }
  }
}

fn observe(state: State, analyst: Str, call: Call) -> Observation fails nothing {
  attempt(state, analyst, call) catch refusal { :refused(refusal) }
}

// All that an analyst may know: the definition, their own budget and room, and the noisy answers
// to the current version. The rows, the version's number and everything else may differ.
spec fn look_alike(a: State, b: State, analyst: Str) -> Bool {
  identical(a.dataset.definition, b.dataset.definition)
    and a.ledger.budgets.row(analyst) == b.ledger.budgets.row(analyst)
    and room_of(a.ledger, analyst) == room_of(b.ledger, analyst)
    and every key_text: Text {
      a.ledger.stored(a.dataset.current_version(), key_text)
        == b.ledger.stored(b.dataset.current_version(), key_text)
    }
}

// This compares whole responses and refusals, including their headers.
pub fn rows_change_no_reply(a: State, b: State, analyst: Str, call: Call) -> ProofOnly<Bool>
    fails nothing {
  claim result

  (first, second) = (observe(a, analyst, call), observe(b, analyst, call))
  proof_only(not look_alike(a, b, analyst) or identical(first, second))
}
