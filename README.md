# Answer Once, Repeat Free

An HTTP service that answers counting questions about a sensitive table with noise, and draws down
the analyst's privacy budget for each new one. It reduces every predicate to a canonical key, stores
the noisy answer under that key, and gives it for free to anyone who asks again in any words. So the
noise can't be averaged away.

## Running it

    stet build
    OWNER_NAME=olive OWNER_PASSWORD='a long password' tmp/main

It listens on 127.0.0.1:8080 (`HOST`, `PORT`) and keeps its data, unencrypted, in data/ (`DATA`). The
owner's account is made at the first start. In another shell, the owner sets up the table and an analyst:

    api() { curl -s -X "$2" "127.0.0.1:8080$3" -H "Authorization: Bearer $1" ${4:+--json "$4"}; echo; }
    field() { python3 -c "import json, sys; print(json.load(sys.stdin)['$1'])"; }

    OWNER=$(curl -s 127.0.0.1:8080/login --json '{"name": "olive", "password": "a long password"}' | field token)
    api $OWNER PUT /table '{"epsilon": 0.1, "columns": [
      {"name": "age", "type": "integer", "min": 0, "max": 120},
      {"name": "region", "type": "category", "values": ["north", "south"]},
      {"name": "smoker", "type": "boolean"}]}'
    api $OWNER POST /rows '{"put": {"p1": {"age": 70, "region": "north", "smoker": false}}}'
    api $OWNER PUT /analysts/ann '{"budget": 1}'
    ANN=$(api $OWNER POST /analysts/ann/keys '{"label": "laptop"}' | field key)

Ann pays for her first question, and not for its rephrasing. The count that you get will differ.

    api $ANN POST /counts '{"predicate": "region = \"north\" and age > 60"}'
    # {"key":"age >= 61 and region = \"north\"","count":7,"epsilon":0.100,"repeated":false,"charged":0.100,"remaining":0.900}
    api $ANN POST /counts '{"predicate": "age >= 61 and region != \"south\" and age > 18"}'
    # {"key":"age >= 61 and region = \"north\"","count":7,"epsilon":0.100,"repeated":true,"charged":0.000,"remaining":0.900}

| Route | For | What it does |
|-|-|-|
| `POST /counts` | analyst | Answers a `predicate`. A new question that the budget can't cover gets 402 |
| `GET /budget` | analyst | Their `budget`, and what's `spent` and `remaining` |
| `GET /table` | both | The columns, and the `epsilon` that a new question costs |
| `PUT /table` | owner | Sets those. The columns can change only while there are no rows |
| `POST /rows` | owner | Applies `put` (rows by id) and `remove` (ids), all or nothing |
| `PUT /analysts/:name` | owner | Adds an analyst, or sets their total `budget` |
| `GET /analysts` | owner | Lists budgets. For more, pass the reply's `next` as `?from=` |
| `POST`, `GET /analysts/:name/keys` | owner | Creates or lists API keys. Ten minutes after login, creating one needs the `password` |
| `DELETE /analysts/:name/keys/:id` | owner | Revokes one |
| `POST /login`, `/logout`, `/password` | owner | The last takes `password` and `new_password` |
| `GET /healthz` | anyone | Says whether the server is up |

A predicate compares columns with values by `=`, `!=`, `<`, `<=`, `>`, `>=` and `in (…)`, and categories
also by `contains`, `starts_with` and `like`. Conditions combine by `and`, `not`, parentheses and `or`,
whose alternatives may differ in only one column. `true` counts every row. The noise is discrete
Laplace with a scale of 1/epsilon, so a count can be negative.

## What's proved
- Two lists of conditions get the same key exactly when they select the same possible rows. So order
  and repetition don't matter, and canonicalizing a key leaves it unchanged. Keys that are joined by
  `or`, if that's accepted, select just the rows that any of them does.
- No route replaces or removes the answer that's stored for a key and a table version.
- The ledger answers a repeat with the stored answer, and then draws no noise and changes nothing. It
  answers a new question exactly when the analyst's budget covers it, with at most one draw, and
  otherwise draws and charges nothing.
- On every route, what an analyst has spent moves by exactly the cost of the answers that they added.
- Only one function counts the rows that a key selects, and only the ledger may have noise added to its
  result. That noise is drawn at the question's epsilon. The compiler keeps the exact number private to
  src/counts.stet, and the rows to src/dataset.stet.

These proofs rely on the server library's store working as it says.

## What's checked as it runs
- A key's text reads back as the same key. That's checked for every question.
- Only the owner changes the table or grants a budget, no budget's spending is over its limit, and the
  table gets a new version exactly when its rows or columns change. Those are checked on every change.

## What's only tested
- Turning a predicate's text into conditions, such as `age > 60` into the ages from 61. Generated
  predicates are compared with the filter library's own verdict on every row of a small table.
- Counting the rows, the cache of exact counts, and the noise's distribution.
- That a request reaches the ledger with the right analyst, key and version, and that the reply shows
  what the ledger decided. The tests include simultaneous requests, crashes, power loss and a full disk.
- Who may call each route, and the largest sizes, on a table of a million rows.
