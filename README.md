# Answer Once, Repeat Free

This HTTP service lets analysts count the rows of a sensitive table, such as a list of patients, without seeing
them. It adds noise to each count, and charges each new question to the analyst's privacy budget.

Noise can be averaged away by asking again. So the service reduces each question to one canonical *key*, stores the
noisy answer under it, and repeats that answer for free to anyone who asks in any words, until the table changes.

## Running it
Build the server and start it. The first start creates the account of the table's owner.

    stet build
    OWNER_NAME=olive OWNER_PASSWORD='a long password' tmp/main

It listens on 127.0.0.1:8080 and keeps its data, unencrypted, in data/. Set `HOST`, `PORT` or `DATA` to change those.

In another shell, the owner defines the table, adds a row, and gives Ann a budget and an API key. The table's
`epsilon` is what each new question costs, and a smaller one means more noise.

    api() { curl -s -X "$2" "127.0.0.1:8080$3" -H "Authorization: Bearer $1" --json "$4"; echo; }
    field() { python3 -c "import json, sys; print(json.load(sys.stdin)['$1'])"; }

    OWNER=$(curl -s 127.0.0.1:8080/login --json '{"name": "olive", "password": "a long password"}' | field token)
    api $OWNER PUT /table '{"epsilon": 0.1, "columns": [
      {"name": "age", "type": "integer", "min": 0, "max": 120},
      {"name": "region", "type": "category", "values": ["north", "south"]},
      {"name": "smoker", "type": "boolean"}]}'
    api $OWNER POST /rows '{"put": {"p1": {"age": 70, "region": "north", "smoker": false}}}'
    api $OWNER PUT /analysts/ann '{"budget": 1}'
    ANN=$(api $OWNER POST /analysts/ann/keys '{"label": "laptop"}' | field key)

Ann pays for her first question, and not for its rephrasing. She then pays once for a *breakdown* by region, in
which each *cell* is a question of its own, and the first is the one that she has already asked.

    api $ANN POST /counts '{"predicate": "region = \"north\" and age > 60"}'
    # {"key":"age >= 61 and region = \"north\"","count":7,"epsilon":0.100,"repeated":false,"charged":0.100,"remaining":0.900}
    api $ANN POST /counts '{"predicate": "age >= 61 and region != \"south\" and age > 18"}'
    # {"key":"age >= 61 and region = \"north\"","count":7,"epsilon":0.100,"repeated":true,"charged":0.000,"remaining":0.900}
    api $ANN POST /breakdowns '{"predicate": "age > 60", "by": [{"column": "region"}]}'
    # {"cells":[
    #   {"groups":["region = \"north\""],"key":"age >= 61 and region = \"north\"","count":7,"epsilon":0.100,"repeated":true},
    #   {"groups":["region = \"south\""],"key":"age >= 61 and region = \"south\"","count":-4,"epsilon":0.100,"repeated":false}
    #  ],"charged":0.100,"remaining":0.800}

Only the `count` fields vary with the noise. You'll get other numbers than 7 and -4, but the same one wherever 7 is
shown. The noise is discrete Laplace with a scale of 1/epsilon, so a count can be negative.

| Route | For | What it does |
|-|-|-|
| `POST /counts`, `POST /breakdowns` | analyst | Answers a question or a breakdown |
| `GET /budget` | analyst | Shows what they have spent and have left |
| `GET /table` | both | Shows the columns and the epsilon |
| `PUT /table` | owner | Sets those, though the columns can change only while there are no rows |
| `POST /rows` | owner | Applies a batch of `put` (rows by id) and `remove` (ids), all or nothing |
| `PUT /analysts/:name`, `GET /analysts` | owner | Sets an analyst's total `budget`, or lists the analysts |
| `POST`, `GET /analysts/:name/keys` | owner | Creates or lists API keys |
| `DELETE /analysts/:name/keys/:id` | owner | Revokes an API key |
| `POST /login`, `/logout`, `/password` | owner | Logs in or out, or changes `password` to `new_password` |
| `GET /healthz` | anyone | Says whether the server is up |

A predicate compares columns with values by `=`, `!=`, `<`, `<=`, `>`, `>=` and `in (…)`, and categories also by
`contains`, `starts_with` and `like`. Conditions combine by `and`, `not`, parentheses and `or`, whose alternatives may
differ in only one column. The predicate `true` counts every row.

A breakdown's cells take one group from each axis in `by`, and its `predicate` is optional. An axis is a column's
values, as above, or bands such as `{"column": "age", "cuts": [18, 65]}`, or predicates that don't overlap, such as
`{"groups": ["smoker", "not smoker and age > 60"]}`. Add a `min_size` to omit the cells whose count is under it, and
`omitted` says how many those were. They're still drawn, stored and paid for.

NOTES.md has the limits and the finer rules.

## What the owner should know
- **The table's privacy loss is the sum of all analysts' spending,** since they share their answers. Choose the budgets
  by their total.
- **Epsilon covers adding or removing one row.** Changing a row can move it between cells, so it can count twice in a
  breakdown.
- **Changing rows one at a time leaks.** An analyst who asks again after each change counts the changes exactly, so
  change rows in batches.
- **An analyst who asks between the batches of a load pays for a count of part of the table.** Adding a value to a
  category takes such a reload, since every row has to be removed first.
- **Restoring a backup leaks, and nothing notices.** Later answers and charges are forgotten, so those questions draw
  fresh noise, which can be averaged with the old, and their cost is given back. A journal that loses its end after a
  crash gives second draws in the same way.
- **A removed row can stay in the data folder for up to a day.**
- **`min_size` goes by the noisy count,** so a cell that's shown may really have fewer people, and one that's omitted may
  have more. At an epsilon of 0.1, about one empty cell in five passes a `min_size` of 10.
- **Timing tells a little.** A request that fails after its count, as on a full disk, is free, so an analyst could time
  many. That shows roughly how many rows there are, and how varied their values are. On 200,000 rows, a count took up to
  65% longer when four columns mixed small and large numbers than when they were all 0.
- **Each analyst may store 16 MB of answers,** which is about 110,000 short ones. Answers stay in memory for good, and
  those from before a change count too. An analyst who reaches the limit gets only repeats, and needs a new name to go on.
- **Allow memory for the rows and for every analyst's 16 MB.** Once the data is within 10 MB of 70% of the memory
  limit (`STET_MEMORY`), all new questions get 507. If more rows or an earlier release's answers fill the rest, a large
  repeat may get 500 until you raise the limit.
- **Long lists of groups are slow on a large table.** On a million rows, 100 groups of 99 conditions take 15 s or more,
  and may time out.
- **If the owner's password is lost or stolen,** restart with a new `OWNER_NAME` and `OWNER_PASSWORD`, which shuts the old
  owner out. Analysts' API keys go on working, so revoke any that the old owner may have kept.

## What's proved
A "possible row" is any row that the columns allow, whether or not the table has it.

- A key selects just the possible rows that its predicate is true of. Predicates that are true of the same possible rows
  get the same key, so order and repetition don't matter, and a key's own key is itself.
- Only the owner changes the table or grants a budget. A batch puts and removes just the rows that it names, and the
  table gets a new version exactly when its rows or columns change.
- A new answer is the number of rows that its key selects, in one version of the table, plus one draw of noise at the
  epsilon that's charged. It's stored under that version, and is never replaced or removed.
- A repeat gets the stored answer and draws nothing. A request costs exactly one epsilon if it draws any noise, and
  otherwise nothing. The reply has the stored answers, the charge and what's left.
- A request passes the checks on budget and room exactly when it has nothing new, or the analyst can pay and is under
  their 16 MB. One that doesn't pass draws no noise. New answers use only the room of whoever paid.
- Only the cells of one breakdown share a charge, and no possible row is in two of them. A cell selects just the possible
  rows that pass the predicate and its groups, and is left out exactly when there are none.
- `min_size` omits just the cells whose noisy count is under it, once they're saved, and `omitted` is their number.
- The rows reach an analyst's reply only through noisy answers, and no question is refused because of its count. The
  code that writes a reply can't see the rows, how many there are, the version's number or an exact count.

The proofs start once a request has been parsed. They don't promise an answer, since a busy or full server may refuse
even a repeat. They don't cover timing, the 507 for lack of memory, or the headers and errors that the server library
adds. They trust the libraries to save each change, say who is calling, return what was cached, and compare values.

Two more rules are checked as the server runs. Every key's text has to read back as that key, which is why different
questions never share an answer, and nobody's spending may be over their budget.

## What's only tested
- Predicates are parsed and compared rightly, the right requests are refused as invalid, and the owner's routes pass on
  what was sent.
- The noise has the right distribution, which is what makes it private, and no two cells are given the same draw.
- The cache returns the right exact counts.
- A breakdown has the groups that were asked for, in order, and each cell has the key that it has when asked alone.
- Answers are saved with their charge before they're sent, through races, crashes, power loss and a full disk.
- An analyst is sent the same bytes for two tables that differ, but not in the noisy counts that were asked for.
- A request's time is within 5% whichever rows match, and an analyst who sends many at once has the rows counted only for
  those that they can pay for.
- There's one owner, a replaced one is shut out, and each route admits the right callers.
- Earlier releases' data opens, and the room that its answers and a breakdown's cells take is measured rightly.
- The largest requests are answered, one condition on any category has a key that fits, and the largest repeats still work
  on a full server. slow/crowd.py, which is run by hand, has forty analysts ask at once about a million rows.

`stet prove` checks the proofs, and `stet test --scripts` runs the tests.
