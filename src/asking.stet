// The routes that analysts may call. Each reply comes from replies.stet.
import error
import json { Json }
import server/api_keys
import server/http { Request, Response, SignedIn }
import server/rules
import server/verbs { Verbs }
import ./counts
import ./questions { Predicate }
import ./replies
import ./state { database }

pub fn add_routes(edit router: http.Router<Text>) {
  // These take an analyst's key, and not the owner's session.
  router.with(http.Options { caller_kinds: ["team_key"] }, group => {
    group.read("GET /budget", show_budget)
    group.write("POST /counts", ask)
  })

  router.with(
    http.Options { caller_kinds: ["_", "team_key"] },
    group => group.read("GET /table", show_table),
  )
}

// The analyst whose key the caller sent.
fn name_of(caller: SignedIn<Text>) -> Text {
  api_keys.team_of(database.members(), caller) else fail error.new(401, "the key has been revoked")
}

fn show_table(_: SignedIn<Text>) -> Response { replies.table(database.state()) }

fn show_budget(caller: SignedIn<Text>) -> Response {
  analyst = name_of(caller)
  replies.budget(database.state(), analyst)
}

data Asked is Json { predicate: Predicate }

// The question is read and counted in one snapshot, and answered for that version even if the table
// changes meanwhile. Starting again instead could go on for as long as the owner kept writing.
fn ask(caller: SignedIn<Text>, request: Request, asked: Asked) -> Response {
  (analyst, seen) = (name_of(caller), database.state())
  question = request.compute(() => replies.question(seen, asked.predicate))
  if replies.settled(seen, analyst, question.text) is some(response) { return response }

  // Others may answer it or spend the budget during the count, so the change checks both again.
  exact = counts.count(request, seen, question)

  // The ledger already makes a retry free. A response that was kept for an idempotency key would
  // outlive its version of the table.
  author = rules.caller(caller).ignore_idempotency_key()
  database.write(request, author, (state, _) => replies.counted(edit state.ledger, analyst, exact))
}
