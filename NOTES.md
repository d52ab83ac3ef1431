# Notes

## Rules that must always hold
1. Rephrasing a question doesn't make it new. Predicates that select the same possible rows have one
   key, whatever the order or repetition of their conditions, and a key's own key is itself.
2. I get the answer to the question that I asked. Predicates that differ on a possible row never
   share a key, and a count is of the table's current version.
3. A question has one answer for a table version, whether it's asked alone or as a cell. Everyone gets that
   answer, even if they ask at the same moment, or after a crash. Noise is drawn at most once for it, not
   counting a draw that couldn't be saved, which nobody sees or pays for.
4. A repeated question costs nothing, even to someone whose budget is gone.
5. I pay exactly one epsilon for a request that draws any noise, and nothing for any other. It's refused,
   and draws nothing, unless that much is available. Nobody spends more than the owner granted.
6. No row and no exact count ever reaches an analyst, not even through which cells are omitted.
7. Only the owner changes the table or grants a budget, and there's never more than one owner.
8. No possible row is in two cells that share a charge.
9. The cells that I'm shown and `omitted` add up to the number of cells that I'd get without `min_size`.
   Without it, a reply has every cell and no `omitted`.
10. What another analyst stores never takes away an answer that I've paid for.
11. A request that costs me nothing tells me nothing new about which rows match, not even by its time.

Rules 3 and 5 hold of the data that the server is started on. README.md warns of the ways to lose some of that.

## Other rules

### Questions
- Equivalence goes by the columns' declared ranges and values. With ages up to 120, `age < 200` is the question
  `true`, and `age > 200` is the question `false`, which is paid for like any other.
- A predicate gets 400 if it names an unknown column, or tests equality with a value or a position that a category lacks.
- A predicate and its key may each have 8,000 bytes, so any key can be sent back as a predicate. A predicate may
  nest 100 deep.
- Exactly when their names wouldn't fit, a key lists all its categories' values by position, counting from 0, as in
  `diagnosis.position in (0, 4)`. Conditions on any three categories then fit, and a key that's still too long gets
  400. A predicate may always use `.position in (…)` on a category, but no other test of a position.
- An analyst's questions and breakdowns take turns, whichever API keys they use, and one that has waited 20 s gets 429.
  Different analysts' counts share the cores, and a request may take 60 s in all.
- A request's new answers and their charge are saved together or not at all, and are sent as soon as they're saved. So after
  an error it's safe to ask again. An `idempotency-key` header is ignored.
- A 5xx has a random `x-request-id`, and a line in the log ties it to the server's own id for the request.

### Breakdowns
- A column's groups are its declared values in order, with integers ascending and false before true. Each cut starts a band,
  so `[18, 65]` gives up to 17, 18 to 64, and 65 up. The last axis changes fastest.
- The predicate and each group have to be ones that `POST /counts` would take, even if they end up in no cell.
- Groups of one axis get `overlapping_groups` if a possible row passes two, whatever the predicate. The
  message has the positions and keys of the first such pair. The keys stay out of the log.
- A breakdown may have 1 to 3 axes, 1 to 100 groups in a list, and 2,000 cells before any are left out. Its keys may have
  1,000,000 bytes in all, before JSON's escapes, counting those in `groups` and those of omitted cells. Past those, or for
  a cell's key that's too long, an unknown column or bad cuts, it gets `bad_breakdown`.
- A cut or a `min_size` may be written as 18 or 18.0. One that isn't whole gets `bad_breakdown`, as does
  a `min_size` outside 1 to 1,000,000,000, which is checked before the predicate and the axes.
- A body is malformed (`bad_request`) if it has no `by`, a null, a cut or a `min_size` that isn't a number, or
  an axis in none of the three forms. It may have 6 MB.

### Budgets and room
- A budget belongs to the analyst's name, and all of their API keys share it. It can't be set below what's
  been spent (409), and a new version of the table doesn't refill it. Analysts can't be deleted.
- An epsilon is from 0.001 to 10, and a budget from 0 to 1,000,000, each with up to three decimal places.
- An analyst's room is 16,000,000 bytes. Each answer that they paid for takes its key's bytes and 100 more, even if an
  earlier release stored it. The request that reaches the limit is answered whole.
- A request with anything new gets 402 without the budget, and otherwise 507 `over_quota` without the room. It isn't
  sent even its stored cells. Those refusals, and the one for lack of memory, come before the count. No refusal costs anything.

### The table
- Changing only the epsilon, or sending rows that are already there, makes no new version. A stored answer keeps the
  epsilon that it was drawn with.
- A change takes effect at once, so analysts can tell when there's been one. A request that overlaps it is answered, and
  charged, for either the old version or the new one. Only the owner is told the version's number and the number of rows.
- Every row has a value in every column. A batch that both puts and removes an id gets 400.
- A definition may have 1 MB and 100 columns, a category 1,000 values of 64 bytes, and an integer a range
  within ±10^15. A batch may have 4 MB and 10,000 ids, of 128 bytes each.
- A column's name is a lower-case word, and an analyst's has lower-case letters, digits, `_` and `-`. Each
  may have 64 bytes.

### The owner
- The owner is whoever `OWNER_NAME` last named. `OWNER_PASSWORD` is only used for a new name, so an earlier owner
  comes back with the password that they had. If a new name has no usable password, there's no owner until a restart
  mends that, and analysts are still served.
- Data from the first release may have several owners. Until `OWNER_NAME` says which is meant, the server exits with 2
  and says to set it.
- Ten minutes after logging in, the owner has to send their `password` to create an API key.
- `GET /analysts` lists them by name, `limit` at a time, which is 1 to 1,000 and by default 100. For more, pass the
  reply's `next` as `from`.
