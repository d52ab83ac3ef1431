# Answer Once, Repeat Free

An HTTP service that answers counting questions about a sensitive table with noise, and draws down
the analyst's privacy budget for each new one. It reduces every predicate to a canonical key, stores
the noisy answer under that key, and gives it for free to anyone who asks again in any words. So the
noise can't be averaged away.

## Running it

    stet build
    OWNER_NAME=olive OWNER_PASSWORD='a long password' tmp/main

It listens on 127.0.0.1:8080 (`HOST`, `PORT`) and keeps its data, unencrypted, in data/ (`DATA`). The
owner's account is made at the first start. In another shell, the owner sets up the table and an analyst:

    api() { curl -s -X "$2" "127.0.0.1:8080$3" -H "Authorization: Bearer $1" ${4:+--json "$4"}; echo; }
    field() { python3 -c "import json, sys; print(json.load(sys.stdin)['$1'])"; }

    OWNER=$(curl -s 127.0.0.1:8080/login --json '{"name": "olive", "password": "a long password"}' | field token)
    api $OWNER PUT /table '{"epsilon": 0.1, "columns": [
      {"name": "age", "type": "integer", "min": 0, "max": 120},
      {"name": "region", "type": "category", "values": ["north", "south"]},
      {"name": "smoker", "type": "boolean"}]}'
    api $OWNER POST /rows '{"put": {"p1": {"age": 70, "region": "north", "smoker": false}}}'
    api $OWNER PUT /analysts/ann '{"budget": 1}'
    ANN=$(api $OWNER POST /analysts/ann/keys '{"label": "laptop"}' | field key)

Ann pays for her first question, and not for its rephrasing. The count that you get will differ.

    api $ANN POST /counts '{"predicate": "region = \"north\" and age > 60"}'
    # {"key":"age >= 61 and region = \"north\"","count":7,"epsilon":0.100,"repeated":false,"charged":0.100,"remaining":0.900}
    api $ANN POST /counts '{"predicate": "age >= 61 and region != \"south\" and age > 18"}'
    # {"key":"age >= 61 and region = \"north\"","count":7,"epsilon":0.100,"repeated":true,"charged":0.000,"remaining":0.900}

| Route | For | What it does |
|-|-|-|
| `POST /counts` | analyst | Answers a `predicate`. A new question that the budget can't cover gets 402 |
| `GET /budget` | analyst | Their `budget`, and what's `spent` and `remaining` |
| `GET /table` | both | The columns, and the `epsilon` that a new question costs |
| `PUT /table` | owner | Sets those. The columns can change only while there are no rows |
| `POST /rows` | owner | Applies `put` (rows by id) and `remove` (ids), all or nothing |
| `PUT /analysts/:name` | owner | Adds an analyst, or sets their total `budget` |
| `GET /analysts` | owner | Lists budgets. For more, pass the reply's `next` as `?from=` |
| `POST`, `GET /analysts/:name/keys` | owner | Creates or lists API keys. Ten minutes after login, creating one needs the `password` |
| `DELETE /analysts/:name/keys/:id` | owner | Revokes one |
| `POST /login`, `/logout`, `/password` | owner | The last takes `password` and `new_password` |
| `GET /healthz` | anyone | Says whether the server is up |

A predicate compares columns with values by `=`, `!=`, `<`, `<=`, `>`, `>=` and `in (…)`, and categories
also by `contains`, `starts_with` and `like`. Conditions combine by `and`, `not`, parentheses and `or`,
whose alternatives may differ in only one column. `true` counts every row. The noise is discrete
Laplace with a scale of 1/epsilon, so a count can be negative.

### Changing the owner
There's one owner, who is whoever `OWNER_NAME` last named. To hand the table over, or if the password is lost
or stolen, restart with a new name and `OWNER_PASSWORD`. That ends the old owner's sessions and logins.
Analysts' keys go on working, so revoke any that the old owner may have kept. Naming an earlier owner
brings them back with the password that they had, since `OWNER_PASSWORD` is only used for a new name.

### If an answer can't be saved
A count is only sent once it's on disk. If the disk is full, or the server dies first, the draw is thrown
away: nobody has seen it, nobody pays for it, and the next request draws again. So a key may have several
draws at one version, but only one is ever saved or sent. After an error that leaves the outcome unknown,
ask again. Either the answer was saved with its charge and is now a repeat, or neither was saved.

## What's proved
**Keys**
- A predicate that's answered has a key that selects just the possible rows that it's true of, through any
  comparison, `in`, `not`, `and` and `or`. Two that are equivalent get the same key, and so the same stored
  answer. Order and repetition don't matter, and canonicalizing a key leaves it unchanged.
- The proof starts from the parsed predicate. It takes the filter library's word on which of a category's
  or a boolean's values pass a comparison, and the decimal library's on which integers a number such as
  60.5 lies between. It doesn't say which predicates are refused.

**Rows and counts**
- Applying a batch stores its values, removes the ids that it lists, and changes no other row. That the
  owner's routes pass on what was sent is only tested.
- On every route, the table gets a new version exactly when its rows or columns change, and only the
  owner changes the table or grants a budget.
- Counting gives the number of rows that the key selects. The cache is given that number, under that key
  and version. That the cache gives the same number back is only tested.

**Noise and budgets**
- A new answer is that number plus exactly one draw of noise, at the epsilon that's charged. A repeat gets
  the stored answer, and draws and costs nothing. The ledger answers a new question exactly when the
  analyst's budget covers it, and otherwise draws and costs nothing.
- Noise is only drawn inside a change to the store. No route replaces or removes a stored answer, and on
  every route, what an analyst has spent moves by exactly the cost of the answers that they added.
- `POST /counts` reads and counts the question in one snapshot of the table. It gives the ledger that
  count, that snapshot's version and the name that the caller's key belongs to. The reply's count is the
  stored one.

**What an analyst can learn**
- Take two tables with any rows and any version numbers. If their definitions, their current noisy
  answers and the analyst's budget are the same, so is every reply or refusal that needs no new count.
- Once a question is counted, whether it's refused doesn't depend on the count. Its reply has just the
  key, the stored answer and the analyst's budget in it.
- The compiler keeps the rows private to src/dataset.stet, and an exact count to src/counts.stet. Only
  `POST /rows` may ask for the number of rows, and only it, the cache and the ledger for the version's number.
- That covers the three routes in src/asking.stet. It doesn't cover panics, or the headers and refusals that
  the server library adds, such as a 507 when the disk or memory is full. Nor does it cover timing, or the
  429 for a question that has waited too long. A new question's time does depend on the rows (see NOTES.md).

These proofs rely on the server library's store, and its check of who is calling, working as they say.
They're about calls that return, and don't rule out a panic.

## What's checked as it runs
- A key's text reads back as the same key, for every question. That's why predicates that differ on a
  possible row never share an answer.
- No budget's spending is over its limit. The rules that are proved for every route are also checked on
  every change.

## What's only tested
- Parsing a predicate, which ones are refused, and the two libraries' verdicts above. Generated predicates
  are compared with the filter library on every row of a small table, and decimals with their digits.
- Which batches and definitions are accepted, the cache of exact counts, and the noise's distribution.
- That the whole server sends an analyst the same bytes, headers and refusals included, for two tables
  that differ in size and version but not in the noisy counts that were asked for.
- That an answer is saved with its charge before anyone is sent it, under simultaneous requests, crashes,
  power loss and a full disk.
- That an analyst who sends many questions at once has the rows counted only for those that they can pay for.
- That a replaced owner is shut out. To the proofs, the owner is anyone who's signed in with that role.
- Who may call each route, and the largest sizes, on a table of a million rows.
