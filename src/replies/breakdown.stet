// The replies to POST /breakdowns.
part of replies

data CellResponse {
  groups: List<Predicate>,
  key_text: Text,
  count: Int,
  epsilon: Cost,
  repeated: Bool,
}

CellResponse is Json { key_text as "key" }

pub type BreakdownResponse {
  cells: List<CellResponse>,
  omitted: Size? = none,
  charged: Amount,
  remaining: Amount,
}

BreakdownResponse is Json

pub fn breakdown(state: State, asked: AskedBreakdown) -> Frozen<Breakdown> {
  claim if succeeds {
    state.dataset.definition is some(definition)
      and identical(result.value, Breakdown.read(asked, definition.columns))
  }

  Frozen.of(Breakdown.read(asked, state.dataset.defined().columns))
}

// The reply to a breakdown that needs no count. Returns none for one with a new cell that `analyst`
// may add.
pub fn repeat_or_refuse_cells(state: State, analyst: Str, asked: Breakdown) -> Response? {
  spec current = state.dataset.current_version()
  spec is_stored = every cell in asked.cells { state.ledger.stored(current, cell.text) is not none }

  claim if state.dataset.definition is some(definition) {
    if is_stored {
      succeeds and result is some(response) and any describe_cells(_, _, _) returned whole {
        has_every_cell(whole, asked, current, state.ledger, state.ledger, analyst)
          and sends(response, whole, asked.min_size)
      }
    } else if may_add(state.ledger, analyst, definition.epsilon) {
      succeeds and result is none
    } else {
      fails
    }
  }

  (version, cost) = (state.dataset.current_version(), state.dataset.defined().epsilon)
  outcomes = try state.ledger.repeats_or_refusals(analyst, version, asked, cost)
  trim_and_encode(describe_cells(asked, outcomes, state.ledger.budget_of(analyst)), asked)
}

// Has the ledger answer a breakdown that has been counted, and returns every cell. The caller has
// to save the ledger before it passes those to `trim_and_encode`.
pub fn record_cells(edit ledger: Ledger, analyst: Str, tally: Tally) -> BreakdownResponse {
  // Neither the choice to refuse nor the refusal depends on the counts.
  claim fails
    == (has_new(old ledger, tally.cells) and not may_add(old ledger, analyst, tally.epsilon))
  claim if fails refusal {
    identical(refusal, refusal_for(lack_of(old ledger, analyst, tally.epsilon)))
      and noise.draw never called
  }

  claim if succeeds {
    has_every_cell(result, tally.breakdown, tally.version, old ledger, ledger, analyst)
  }

  outcomes = ledger.answer_cells(analyst, tally)
  describe_cells(tally.breakdown, outcomes, ledger.budget_of(analyst))
}

fn describe_cells(asked: Breakdown, outcomes: [Outcome], budget: Budget) -> BreakdownResponse {
  require outcomes.size == asked.cells.size

  claim fails == any outcome in outcomes { outcome is :refused(_) }
  claim if fails refusal {
    any outcome in outcomes {
      outcome is :refused(lack) and identical(refusal, refusal_for(lack))
    }
  }

  claim if succeeds {
    result.remaining == budget.remaining()
      and result.omitted is none
      and is_charge(result.charged, outcomes)
      and result.cells.size == outcomes.size
      and every at in 0..outcomes.size {
        shows_outcome(result.cells[at], asked.axes, asked.cells[at], outcomes[at])
      }
  }

  var cells = List<CellResponse>(), charged: Amount = 0
  for at, cell in asked.cells {
    invariant is_charge(charged, outcomes[..at]) and cells.size == at and every done in 0..at {
      shows_outcome(cells[done], asked.axes, asked.cells[done], outcomes[done])
    }

    (answer, repeated) = granted(outcomes[at])
    if not repeated { charged = answer.epsilon }
    cells.push(CellResponse {
      groups: group_texts(asked.axes, cell.picks),
      key_text: cell.text,
      count: answer.count,
      epsilon: answer.epsilon,
      repeated,
    })
  }

  BreakdownResponse { cells, charged, remaining: budget.remaining() }
}

// The reply to a breakdown, whether it's a repeat or its new cells have just been saved.
pub fn trim_and_encode(take whole: BreakdownResponse, asked: Breakdown) -> Response {
  claim sends(result, old whole, asked.min_size)

  http.json_of(200, omit_small(whole, asked.min_size))
}

// This goes by the noisy counts. If it went by the exact ones, an analyst could find them for free,
// by raising `min_size` until a cell vanished.
fn omit_small(take whole: BreakdownResponse, min_size: MinSize?) -> BreakdownResponse {
  claim is_trimmed(result, old whole, min_size)

  least = min_size else return whole
  cells = whole.cells.filter(cell => cell.count >= least)
  BreakdownResponse { ..whole, omitted: whole.cells.size - cells.size, cells }
}
