// Analysts, their budgets and their API keys. An analyst is a team of server/api_keys, so the
// budget belongs to their name, and a new key doesn't bring a fresh one.
import error
import json { Json }
import server/account
import server/api_keys
import server/http { Request, Response, SignedIn, Staff }
import server/members
import server/verbs { Verbs }
import ./epsilon { Amount }
import ./ledger { Budget }
import ./state { database, owner_role }

pub fn add_routes(edit router: http.Router<Text>) {
  router.read("GET /analysts", list)
  router.write("PUT /analysts/:name", set_budget)
  router.read("GET /analysts/:name/keys", list_keys)
  router.with(members.slow, group => group.write("POST /analysts/:name/keys", create_key))
  router.write("DELETE /analysts/:name/keys/:id", revoke_key)
}

const name_letters = ascii_set("abcdefghijklmnopqrstuvwxyz0123456789_-")
type Name = Text where 1 <= it.size <= 64 and it.bytes.all(byte => name_letters.has(byte))

pub data AnalystResponse is Json { name: Text, budget: Amount, spent: Amount, remaining: Amount }

pub fn describe(name: Str, budget: Budget) -> AnalystResponse {
  AnalystResponse { name, budget: budget.limit, spent: budget.spent, remaining: budget.remaining() }
}

data Grant is Json { budget: Amount }

fn set_budget(owner: Staff<Text>, request: Request, name: Name, grant: Grant) -> Response {
  database.write(request, owner, (state, _) => {
    budget = state.ledger.set_limit(name, grant.budget) else fail error.conflict(
      "the analyst has already spent more than that",
      code: "already_spent",
    )
    http.json_of(200, describe(name, budget))
  })
}

type PageSize = Int where 1 <= it <= 1_000
data Wanted is http.Query { from: Text = "", limit: PageSize = 100 }
data AnalystsResponse is Json { analysts: List<AnalystResponse>, next: Text? }

fn list(_: Staff<Text>, request: Request, wanted: Wanted) -> AnalystsResponse {
  database.read(request, state => {
    budgets = state.ledger.budgets.all()
    page = budgets.page(wanted.from, wanted.limit, (name, budget) => describe(name, budget))
    AnalystsResponse { analysts: page.items, next: page.next }
  })
}

data KeysResponse is Json { keys: List<api_keys.Key> }

fn list_keys(_: Staff<Text>, name: Name) -> KeysResponse {
  _ = error.found(database.state().ledger.budgets.get(name))
  KeysResponse { keys: api_keys.list(database.members(), :team(name)) }
}

data NewKey is Json { label: Text = "", password: account.Password? = none }

// A key outlasts a session, so ten minutes after logging in, the owner has to send their password.
// `api_keys.create` can't take a Staff, so this checks the role itself.
fn create_key(caller: SignedIn<Text>, request: Request, name: Name, new: NewKey) -> Response {
  api_keys.create(
    request,
    caller,
    new.password,
    new.label,
    database,
    password_grace: 10m,
    (state, tx, key) => {
      if tx.role < owner_role { fail error.forbidden() }
      _ = error.found(state.ledger.budgets.get(name))
      http.json_of(201, key)
    },
    rights: :team(name),
  )
}

fn revoke_key(owner: Staff<Text>, request: Request, name: Name, id: Str) -> Response {
  database.write(request, owner, (_, tx) => {
    api_keys.revoke(edit tx, :team(name), id)
    http.empty(204)
  })
}
