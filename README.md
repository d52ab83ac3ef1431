# Answer Once, Repeat Free

An HTTP service that answers counting questions about a sensitive table with noise, and draws down
the analyst's privacy budget for each new one. It reduces every predicate to a canonical key, stores
the noisy answer under that key, and gives it for free to anyone who asks again in any words. So the
noise can't be averaged away. A whole breakdown, such as patients by region and age band, costs as much as
one question.

## Running it

    stet build
    OWNER_NAME=olive OWNER_PASSWORD='a long password' tmp/main

It listens on 127.0.0.1:8080 (`HOST`, `PORT`) and keeps its data, unencrypted, in data/ (`DATA`). The
owner's account is made at the first start. In another shell, the owner sets up the table and an analyst:

    api() { curl -s -X "$2" "127.0.0.1:8080$3" -H "Authorization: Bearer $1" ${4:+--json "$4"}; echo; }
    field() { python3 -c "import json, sys; print(json.load(sys.stdin)['$1'])"; }

    OWNER=$(curl -s 127.0.0.1:8080/login --json '{"name": "olive", "password": "a long password"}' | field token)
    api $OWNER PUT /table '{"epsilon": 0.1, "columns": [
      {"name": "age", "type": "integer", "min": 0, "max": 120},
      {"name": "region", "type": "category", "values": ["north", "south"]},
      {"name": "smoker", "type": "boolean"}]}'
    api $OWNER POST /rows '{"put": {"p1": {"age": 70, "region": "north", "smoker": false}}}'
    api $OWNER PUT /analysts/ann '{"budget": 1}'
    ANN=$(api $OWNER POST /analysts/ann/keys '{"label": "laptop"}' | field key)

Ann pays for her first question, and not for its rephrasing. The count that you get will differ.

    api $ANN POST /counts '{"predicate": "region = \"north\" and age > 60"}'
    # {"key":"age >= 61 and region = \"north\"","count":7,"epsilon":0.100,"repeated":false,"charged":0.100,"remaining":0.900}
    api $ANN POST /counts '{"predicate": "age >= 61 and region != \"south\" and age > 18"}'
    # {"key":"age >= 61 and region = \"north\"","count":7,"epsilon":0.100,"repeated":true,"charged":0.000,"remaining":0.900}

| Route | For | What it does |
|-|-|-|
| `POST /counts` | analyst | Answers a `predicate`. A new one gets 402 without the budget, or 507 without the room |
| `POST /breakdowns` | analyst | Answers each cell of a breakdown `by` one to three axes, for one charge |
| `GET /budget` | analyst | Their `budget`, and what's `spent` and `remaining` |
| `GET /table` | both | The columns, and the `epsilon` that a new question costs |
| `PUT /table` | owner | Sets those. The columns can change only while there are no rows |
| `POST /rows` | owner | Applies `put` (rows by id) and `remove` (ids), all or nothing |
| `PUT /analysts/:name` | owner | Adds an analyst, or sets their total `budget` |
| `GET /analysts` | owner | Lists budgets. For more, pass the reply's `next` as `?from=` |
| `POST`, `GET /analysts/:name/keys` | owner | Creates or lists API keys. Ten minutes after login, creating one needs the `password` |
| `DELETE /analysts/:name/keys/:id` | owner | Revokes one |
| `POST /login`, `/logout`, `/password` | owner | The last takes `password` and `new_password` |
| `GET /healthz` | anyone | Says whether the server is up |

A predicate compares columns with values by `=`, `!=`, `<`, `<=`, `>`, `>=` and `in (…)`, and categories
also by `contains`, `starts_with` and `like`. Conditions combine by `and`, `not`, parentheses and `or`,
whose alternatives may differ in only one column. `true` counts every row. The noise is discrete
Laplace with a scale of 1/epsilon, so a count can be negative.

A predicate and its key may each have 8,000 bytes, and any key can be sent back as a predicate. A key that has no
room to name its categories' values gives their positions in `GET /table`, counting from 0. So among 1,000
diagnoses, `diagnosis contains "neoplasm"` may have the key `diagnosis.position in (0, 4, 8, …)`. That leaves
room for conditions on any three categories, whatever their values. With more, a key may be too long, and get 400.

### Breakdowns
Nobody is in two cells of a breakdown, so one epsilon pays for all of its new cells. Here the second cell is
the question that Ann has already asked.

    api $ANN POST /breakdowns '{"by": [{"column": "region"}, {"column": "age", "cuts": [61]}]}'
    # {"cells":[
    #   {"groups":["region = \"north\"","age <= 60"],"key":"age <= 60 and region = \"north\"","count":-4,"epsilon":0.100,"repeated":false},
    #   {"groups":["region = \"north\"","age >= 61"],"key":"age >= 61 and region = \"north\"","count":7,"epsilon":0.100,"repeated":true},
    #   {"groups":["region = \"south\"","age <= 60"],"key":"age <= 60 and region = \"south\"","count":12,"epsilon":0.100,"repeated":false},
    #   {"groups":["region = \"south\"","age >= 61"],"key":"age >= 61 and region = \"south\"","count":0,"epsilon":0.100,"repeated":false}
    #  ],"charged":0.100,"remaining":0.800}

| An axis | Its groups |
|-|-|
| `{"column": "region"}` | Each declared value, in order. Integers ascend, and false precedes true |
| `{"column": "age", "cuts": [18, 65]}` | An integer column's bands: up to 17, 18 to 64, and 65 up |
| `{"groups": ["smoker", "not smoker and age > 60"]}` | 1 to 100 predicates, no two of which a possible row passes |

A cell takes one group from each axis, the last changing fastest, and an optional `predicate` narrows every
cell. Cells that no possible row could pass are left out. A cell is an ordinary question, so it's free to ask
alone afterwards, and a breakdown with no new cell is free too. There may be 2,000 cells, with 8,000 bytes in
a cell's key and 1,000,000 bytes of keys in all, counting those in `groups`. NOTES.md has the other limits.

To omit the small cells, add a `min_size` from 1 to 1,000,000,000. The reply has the cells whose `count` is at
least that, and `omitted` says how many others there were. The price is that of the whole breakdown, so this
repeat is free.

    api $ANN POST /breakdowns '{"by": [{"column": "region"}, {"column": "age", "cuts": [61]}], "min_size": 10}'
    # {"cells":[
    #   {"groups":["region = \"south\"","age <= 60"],"key":"age <= 60 and region = \"south\"","count":12,"epsilon":0.100,"repeated":true}
    #  ],"omitted":3,"charged":0.000,"remaining":0.800}

**`min_size` goes by the noisy count,** since going by the exact one would give it away. So a cell that's shown
may really have fewer people, and one that's omitted may have more. The cell above has nobody in it. At an
epsilon of 0.1, about one empty cell in five passes a `min_size` of 10, and at an epsilon of 1, one in 30,000.

### What the owner should know
- **Epsilon covers adding or removing one row.** Changing a row can move it from one cell to another, so it
  can count twice in a breakdown.
- **The table's privacy loss is the sum of all analysts' spending,** since they share their answers. Choose
  the budgets by their total.
- **Timing tells a little.** A count takes the same steps for every row, whether or not it matches. A refusal for
  lack of budget, room or memory comes before the count. But a request can still fail after it, as on a full disk,
  and those timings are free, so an analyst could average many. They would show:
  - roughly how many rows the table has, since each one is read.
  - a trace of how varied the values are, through the processor's caches and how rows are stored. Breakdowns of
    200,000 rows took 2 to 4% longer on a column of random values than on a constant one, and no longer when
    every row passed than when none did.
- **Changing rows one at a time leaks.** A change makes old questions new, so an analyst who asks again after
  each one counts the changes exactly. Change rows in batches.
- **Restoring a backup leaks.** It forgets later answers and charges, so those questions draw fresh noise, which
  can be averaged with the old, and their cost is given back.
- **Each analyst may store 16 MB of answers.** That's 16,000,000 bytes, where an answer counts as its key and 100
  more, so about 110,000 short ones. Answers stay in memory for good, and those to old versions count too. At the
  limit, that analyst's new questions and breakdowns get 507 `over_quota` and cost nothing. Repeats are still answered.
  The limit can't be raised, so an analyst who reaches it needs a new name.
- **Allow memory for the rows and for every analyst's 16 MB.** Once the server's data is within 10 MB of 70% of
  its memory limit (`STET_MEMORY`), everyone's new questions get 507, so that the rest is left for repeats. More
  rows can still fill that, as can an earlier release's answers. A large repeat may then get 500 until it's raised.
- **Long lists of groups are slow on a large table,** since every row is tested against each group's conditions.
  On a million rows, 100 groups of three conditions take under 2 s. With 99 each they take 15 s or more, and may
  reach a request's limit of 60 s.

### Changing the owner
There's one owner, who is whoever `OWNER_NAME` last named. To hand the table over, or if the password is lost
or stolen, restart with a new name and `OWNER_PASSWORD`. That ends the old owner's sessions and logins.
Analysts' keys go on working, so revoke any that the old owner may have kept. Naming an earlier owner
brings them back with the password that they had, since `OWNER_PASSWORD` is only used for a new name. Data from
the first release may have several owners, and the server won't start on it until `OWNER_NAME` says which is meant.

### If an answer can't be saved
A count is only sent once it's on disk. If the disk is full, or the server dies first, the draw is thrown
away: nobody has seen it, nobody pays for it, and the next request draws again. So a key may have several
draws at one version, but only one is ever saved or sent. After an error that leaves the outcome unknown,
ask again. Either the answer was saved with its charge and is now a repeat, or neither was saved. The same
goes for all the new cells of a breakdown together.

## What's proved
A "possible row" is any row that the columns allow, whether or not the table has it.

**Keys**
- A question's key selects just the possible rows that its predicate is true of.
- Two predicates that are true of the same possible rows get the same key, and so the same stored answer. Order
  and repetition don't matter, and canonicalizing a key leaves it unchanged.

**Rows and counts**
- A batch stores the rows that it puts, removes the ids that it lists, and changes no other row.
- The table gets a new version exactly when its rows or columns change.
- Only the owner changes the table or grants a budget.
- The exact count for a question or a cell is the number of rows that its key selects. All of a request's counts
  are of one version of the table, and its answers are stored under that version.

**Noise and budgets**
- A new answer is the exact count plus one draw of noise, at the epsilon that's charged.
- A repeat gets the stored answer. It draws no noise and costs nothing.
- A stored answer is never replaced or removed.
- A request that draws any noise costs its caller exactly one epsilon, and any other costs nothing.
- A request passes the checks on budget and room exactly when it has nothing new, or the budget covers one epsilon
  and the analyst is under their 16 MB. One that doesn't pass draws no noise.
- Nobody who has reached the 16 MB stores another answer, and new answers use only the room of whoever paid. That a
  breakdown's cells and an earlier release's answers are measured rightly is only tested.
- A reply has the stored answers, what the caller was charged, and what they have left.

**Breakdowns**
- No possible row is in two cells of a breakdown, and only the cells of one breakdown can share a charge.
- A cell's key selects just the possible rows that pass the predicate and the cell's groups. A cell is left out
  as impossible exactly when there are none.
- There's one draw of noise for each new cell. That no two cells are given the same draw is only tested.
- With `min_size`, the reply has just the cells whose noisy count is at least that, unchanged and in order.
  Those and `omitted` add up to all the cells, and the price is the same. Without it, the reply has every cell
  and no `omitted`. No cell is omitted until the new ones have been saved.

**What's in an analyst's replies**
- A reply or refusal that needs no new count depends only on the request, the columns, the epsilon, the
  analyst's budget and room, and the current version's stored answers. It doesn't depend on the rows or the version's number.
- After a count, the rows reach the reply only through the noisy answers. The service never refuses a question
  because of what its count is.
- The compiler keeps the rows, their number, the version's number and the exact counts from the code that
  writes an analyst's reply.

**What the proofs leave out**
- **They don't show that an analyst learns nothing else.** They don't cover how long a request takes, or the
  headers and errors that the server library adds. Nor do they cover the 507 for lack of memory. The time, and whether a
  busy or full server gives up, can depend on the table's size. See "Timing tells a little" above.
- **They don't promise an answer.** Even a valid question or a repeat may fail, as with a 429 after a long wait,
  or a 5xx from a panic or a server that's short of time, memory or disk.
- **They start once a request has been parsed,** and don't say which requests are refused as invalid.
- **They trust the libraries** to save each change, to say who is calling, to give back the exact count that
  was cached, to compare a category or a boolean with a value, and to place a number such as 60.5 between two integers.

## What's checked as it runs
- A key's text reads back as the same key, for every question, group and cell. That's why predicates that differ on a
  possible row never share an answer.
- Nobody's spending is over their budget.
- Every change is also checked against the proved rules on versions, the owner, stored answers, charges and room.

## What's only tested
- Parsing a predicate, and the libraries' comparisons. Generated predicates are compared with the filter library
  on every row of a small table, and decimals with their digits.
- Which predicates, breakdowns, values of `min_size`, batches and definitions are accepted, and that the owner's
  routes pass on what was sent.
- The cache of exact counts, and that the noise has the right distribution, which is what makes it private.
- That the whole server sends an analyst the same bytes, headers and refusals included, for two tables
  that differ in size and version but not in the noisy counts that were asked for.
- That an answer, or all of a breakdown's, is saved with its charge before anyone is sent it, under
  simultaneous requests, crashes, power loss and a full disk.
- That a breakdown has the groups that were asked for, that its cells are in order, and that a cell has the key
  that it has when it's asked alone. Generated breakdowns are compared with a model that tries every row of a small table.
- That an analyst who sends many questions or breakdowns at once has the rows counted only for those that they can pay for.
- That a request's time is within 5% whichever rows match, for each kind of condition and axis, and for refusals
  when an analyst's room or the disk is full.
- That the largest repeats are still answered once analysts have filled a server of 128 MB.
- That one condition on any category has a key that fits.
- That forty analysts who ask at once about a million rows of 100 columns are all answered. That's slow/crowd.py,
  which is run by hand.
- That there's one owner, and that a replaced one is shut out. To the proofs, the owner is anyone who's signed in with that role.
- Who may call each route, and the largest sizes, on a table of a million rows of three columns.
