// The routes that analysts may call. Each reply comes from replies.stet.
import error
import json { Json }
import server/api_keys
import server/config
import server/http { Request, Response, SignedIn }
import server/saved_state
import server/slots
import server/verbs { Verbs }
import ./breakdowns { AskedBreakdown, Breakdown }
import ./counts
import ./questions { Predicate }
import ./replies { BreakdownResponse }
import ./state { State, database }

pub fn add_routes(edit router: http.Router<Text>) {
  // These take an analyst's API key, and not the owner's session.
  router.with(http.Options { caller_kinds: ["team_key"] }, group => {
    group.read("GET /budget", show_budget)

    // A count may take seconds. Without a time limit of its own, only a few on each core could go
    // on past the limit on CPU time.
    group.with(http.Options { time_limit: 60s }, counting => {
      counting.write("POST /counts", ask)

      // A breakdown may have 122 predicates of 8,000 bytes, and JSON may take six for each byte.
      counting.with(http.Options { max_body: 6_000_000, cpu: 2s }, large => {
        large.write("POST /breakdowns", ask_breakdown)
      })
    })
  })

  router.with(
    http.Options { caller_kinds: ["_", "team_key"] },
    group => group.read("GET /table", show_table),
  )
}

// The analyst whose API key the caller sent.
fn name_of(caller: SignedIn<Text>) -> Text {
  api_keys.team_of(database.members(), caller) else fail error.new(401, "the key has been revoked")
}

// True if the library has said that the caller's API key is this analyst's.
spec fn is_name_of(caller: SignedIn<Text>, analyst: Str) -> Bool {
  any api_keys.team_of(_, who) returned some(name) { identical(who, caller) and name == analyst }
}

fn show_table(_: SignedIn<Text>) -> Response {
  claim if succeeds {
    any replies.table(_) returned reply { identical(reply, result) }
  }

  replies.table(database.state())
}

fn show_budget(caller: SignedIn<Text>) -> Response {
  claim if succeeds {
    any replies.budget(_, analyst) returned reply {
      is_name_of(caller, analyst) and identical(reply, result)
    }
  }

  analyst = name_of(caller)
  replies.budget(database.state(), analyst)
}

spec fn is_snapshot(state: State) -> Bool {
  any saved_state.Database<State>.state(_) returned seen { identical(seen.value, state) }
}

// An analyst's questions take turns, so that each sees what the last one cost before it's counted.
// Otherwise a budget for one would have hundreds counted, and their times could be averaged.
fn in_turn(caller: SignedIn<Text>, respond: fn() -> Response fails error.Error) -> Response {
  slots.run_when_free(name_of(caller), () => 1, 20s, respond)
    else fail error.new(429, "too many of your questions are waiting", code: "busy")
}

// The store would take answers until a request had under 2 MB to work in, and the largest repeats
// need about 8 MB. So new answers stop sooner.
fn check_memory() {
  if not config.has_memory_for_growth(10_000_000) {
    fail error.new(507, "the memory that's left is kept for repeats")
  }
}

// main.stet claims that noise is only drawn inside this function, which is how it's proved that no
// draw is sent unsaved. So this has to stay just one change to the store. The claim can't name
// `Database.change` itself, because Stet fails to prove it of the library's function.
//
// It isn't `database.write`, which would keep the response for an idempotency key, and that would
// outlive its version of the table. The ledger already makes a retry free.
inline fn save<T: Copy + Owned>(caller: SignedIn<Text>, change: saved_state.Edit<State, T>) -> T {
  database.change(caller, change)
}

data Asked is Json { predicate: Predicate }

fn ask(caller: SignedIn<Text>, request: Request, asked: Asked) -> Response {
  claim answer.calls.size <= 1
  claim before answer(who, _, passed) { identical(who, caller) and passed == asked }
  claim if succeeds {
    any answer(_, _, _) returned reply { identical(reply, result) }
  }

  in_turn(caller, () => answer(caller, request, asked))
}

// The question is read and counted in one snapshot, and answered for that version even if the table
// changes meanwhile. Starting again instead could go on for as long as the owner kept writing.
fn answer(caller: SignedIn<Text>, request: Request, asked: Asked) -> Response {
  // There's one snapshot, and the question is what was asked, read with that snapshot's columns.
  claim saved_state.Database<State>.state.calls.size <= 1
  claim before replies.repeat_or_refuse(state, analyst, key_text) {
    is_name_of(caller, analyst) and any replies.question(read_in, predicate) returned question {
      is_snapshot(state)
        and identical(read_in, state)
        and predicate == asked.predicate
        and key_text == question.text
    }
  }

  claim before counts.count(_, state, counted) {
    is_snapshot(state) and any replies.question(read_in, predicate) returned question {
      identical(read_in, state) and predicate == asked.predicate and identical(question, counted)
    }
  }

  // The ledger gets the caller's own name, and that count with the version that it was made at.
  claim before replies.record_answer(_, analyst, exact) {
    is_name_of(caller, analyst)
      and any counts.count(_, _, _) returned counted { identical(counted, exact) }
  }

  // The reply is sent as it is, and a new count only once it has been saved.
  claim if succeeds {
    (any replies.repeat_or_refuse(_, _, _) returned some(reply) { identical(reply, result) })
      or any saved_state.Database<State>.change<Response>(_, _, _) returned reply {
        identical(reply, result)
      }
  }

  // The API key is looked up again, since it may have been revoked while the question waited.
  (analyst, seen) = (name_of(caller), database.state())
  question = request.compute(() => replies.question(seen, asked.predicate))
  if replies.repeat_or_refuse(seen, analyst, question.text) is some(response) { return response }
  check_memory()

  // Another analyst may answer it during the count, or the owner lower the budget, so the change
  // checks both again.
  exact = counts.count(request, seen, question)

  save(caller, (state, _) => {
    claim if succeeds {
      any replies.record_answer(_, _, _) returned reply { identical(reply, result) }
    }

    claim if succeeds {
      state.ledger.stored(exact.version, exact.key_text) is not none
    }

    replies.record_answer(edit state.ledger, analyst, exact)
  })
}

fn ask_breakdown(caller: SignedIn<Text>, request: Request, asked: AskedBreakdown) -> Response {
  claim answer_breakdown.calls.size <= 1
  claim before answer_breakdown(who, _, passed) {
    identical(who, caller) and identical(passed, asked)
  }

  claim if succeeds {
    any answer_breakdown(_, _, _) returned reply { identical(reply, result) }
  }

  in_turn(caller, () => answer_breakdown(caller, request, asked))
}

// True if `breakdown` is what was asked, read with the columns of the request's snapshot.
spec fn was_read(breakdown: Breakdown, asked: AskedBreakdown, state: State) -> Bool {
  is_snapshot(state) and any replies.breakdown(read_in, sent) returned read {
    identical(read_in, state) and identical(sent, asked) and identical(read.value, breakdown)
  }
}

// This takes the same steps as `answer`, for the same reasons.
fn answer_breakdown(caller: SignedIn<Text>, request: Request, asked: AskedBreakdown) -> Response {
  claim saved_state.Database<State>.state.calls.size <= 1
  claim before replies.repeat_or_refuse_cells(state, analyst, breakdown) {
    is_name_of(caller, analyst) and was_read(breakdown, asked, state)
  }

  claim before counts.count_cells(_, state, breakdown) { was_read(breakdown, asked, state) }
  claim before replies.record_cells(_, analyst, tally) {
    is_name_of(caller, analyst)
      and any counts.count_cells(_, _, _) returned counted { identical(counted, tally) }
  }

  // A reply takes longer to write if it has more cells. So new counts have no say in that until
  // they're saved, or a full disk would give away free timings of one draw after another.
  claim before replies.omit_small(_, _) {
    if counts.count_cells called { saved_state.Database<State>.change returned _ }
  }

  // What's sent is what the change saved, trimmed by the `min_size` that was asked for.
  claim if succeeds {
    (any replies.repeat_or_refuse_cells(_, _, _) returned some(reply) { identical(reply, result) })
      or any replies.trim_and_encode(whole, breakdown) returned reply {
        identical(reply, result)
          and (any replies.breakdown(_, _) returned read { identical(read.value, breakdown) })
          and any saved_state.Database<State>.change<BreakdownResponse>(_, _, _) returned saved {
            identical(saved, whole)
          }
      }
  }

  (analyst, seen) = (name_of(caller), database.state())
  breakdown = request.compute(() => replies.breakdown(seen, asked))
  if replies.repeat_or_refuse_cells(seen, analyst, breakdown) is some(response) { return response }
  check_memory()

  tally = counts.count_cells(request, seen, breakdown)
  whole = save(caller, (state, _) => {
    claim if succeeds {
      any replies.record_cells(_, _, _) returned reply { identical(reply, result) }
    }

    replies.record_cells(edit state.ledger, analyst, tally)
  })

  replies.trim_and_encode(whole, breakdown)
}
