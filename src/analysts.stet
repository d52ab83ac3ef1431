// The routes by which the owner grants analysts their budgets.
import error
import json { Json }
import server/http { Request, Response, Staff }
import server/verbs { Verbs }
import ./epsilon { Amount }
import ./ledger { Budget }
import ./state { database }

pub fn add_routes(edit router: http.Router<Text>) {
  router.write("PUT /analysts/:name", set_budget)
}

const name_letters = ascii_set("abcdefghijklmnopqrstuvwxyz0123456789_-")
type Name = Text where 1 <= it.size <= 64 and it.bytes.all(byte => name_letters.has(byte))

data AnalystResponse is Json { name: Text, budget: Amount, spent: Amount, remaining: Amount }

fn describe(name: Str, budget: Budget) -> AnalystResponse {
  AnalystResponse { name, budget: budget.limit, spent: budget.spent, remaining: budget.remaining() }
}

data Grant is Json { budget: Amount }

fn set_budget(owner: Staff<Text>, request: Request, name: Name, grant: Grant) -> Response {
  database.write(request, owner, (state, _) => {
    budget = state.ledger.set_limit(name, grant.budget) else fail error.conflict(
      "the analyst has already spent more than that",
      code: "already_spent",
    )
    http.json_of(200, describe(name, budget))
  })
}
