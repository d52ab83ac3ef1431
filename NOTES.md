# Notes

## Open questions
- **Whose budget is it?** The spec speaks of the owner drawing down "a privacy budget", and of "each
  budget" belonging to a caller. Here each analyst has one, and the first to ask a question pays for
  it. Answers are shared, so the table's privacy loss is the sum of what all analysts have spent.
- **Who sets a question's cost?** The spec doesn't say. Here the owner sets one epsilon for the table.
  If analysts chose their own, one key could need several answers.
- **May a predicate join different columns by `or`?** The spec only speaks of a list of conditions.
  Here `age < 18 or age > 60` is answered, and `age > 60 or smoker` is refused at no cost. Telling
  whether two free formulas are equivalent can take exponential time, and missing an equivalence
  would draw fresh noise.
- **Does a draw count if nobody ever sees it?** The spec says that noise is drawn at most once. If a
  crash or a disk fault stops an answer from being saved, its draw is thrown away, unsent and unpaid
  for, and the next request draws again. So here rule 3 is kept for every draw that's saved or sent. To
  keep it for the others too, the noise would have to be derived from a stored secret and the key.
- **Should a new question take a fixed time?** It doesn't, and its time grows with the exact count. On
  2,000 rows of 100 columns, one timing over loopback gave the count to about 500 rows, where the noise at
  an epsilon of 0.001 is about 1,400. Each timing has to be paid for, unless answers can't be saved, as when
  the disk or memory is full. Closing this means holding every new answer for as long as the slowest count.
- **May analysts see when the table changes?** A change makes old questions new, so they can. If rows are
  added one at a time, an analyst who asks again after each counts them exactly, for one epsilon a row.
  That's a way around rule 6, so the owner should change rows in batches. The alternative is to publish
  changes on a fixed schedule, with a new version even if nothing changed.
- **How much may one analyst store?** Only their budget limits it, and answers stay in memory for good.
  At an epsilon of 0.001, a budget of 9 spent on the longest predicates filled a server of 128 MB, and then
  everyone's new questions got 507. The alternatives are a quota, or keeping the answers on disk.
- **May a backup be restored?** An older one forgets later answers and charges, so those questions draw
  fresh noise and their cost is given back, against rules 3 and 5. Nothing here notices a restore. To be safe,
  the ledger would need a copy of every change on another machine.

## Rules that must always hold
1. Rephrasing a question doesn't make it new. Predicates that select the same possible rows have one
   key, whatever the order or repetition of their conditions, and a key's own key is itself.
2. I get the answer to the question that I asked. Predicates that differ on a possible row never
   share a key, and a count is of the table's current version.
3. Noise is drawn at most once for a key and a table version. Everyone gets that same answer, even if
   they ask at the same moment, or after a crash.
4. A repeated question costs nothing, even to someone whose budget is gone.
5. A new question is refused unless its cost is available, and is charged exactly once. Nobody
   spends more than the owner granted.
6. No row and no exact count ever reaches an analyst.
7. Only the owner changes the table or grants a budget, and there's never more than one owner.

## Other rules
- Equivalence goes by the columns' declared ranges and values, and never by the rows. With ages up to
  120, `age < 200` is the same question as `true`.
- A predicate that no row could pass has the key `false`, and is paid for like any other.
- A predicate that names an unknown column, or tests equality with a value that a category lacks, gets
  400. No refusal costs anything.
- Sending rows that are already there, or changing only the epsilon, makes no new version. A stored
  answer keeps the epsilon that it was drawn with.
- A new version makes every question new, but refills no budget. Analysts aren't told its number, which
  could give away the number of rows. The owner is told both.
- A question that overlaps a change is answered, and charged, for either the old version or the new one.
- An analyst's questions take turns, whichever of their keys they use, so the rows aren't counted for one
  that they can't pay for. One that has waited 20 s gets 429.
- Answers to old versions are kept as the record of what was spent, but aren't served.
- `POST /counts` ignores an `idempotency-key` header. A retry is a repeat, unless the table has changed.
- A 5xx has a random `x-request-id`, and a line in the log ties it to the server's own id for the request.
- A budget belongs to the analyst's name, and all of their keys share it. It can't be set below what's
  been spent (409). Analysts can't be deleted, so revoke their keys instead.
- If `OWNER_NAME` is new and has no usable password, there's no owner until a restart mends that. Analysts
  are still served. If it's unset, the owner stays the same.
- Every row has a value in every column. A batch that both puts and removes an id gets 400.
- An epsilon is from 0.001 to 10, and a budget from 0 to 1,000,000, each with up to three decimal places.
- A predicate and its key may each have 8,000 bytes, and a predicate may nest 100 deep.
- A definition may have 1 MB and 100 columns, a category 1,000 values of 64 bytes, and an integer a range
  within ±10^15. A batch may have 4 MB and 10,000 rows, with ids of 128 bytes.
- A column's name is a lower-case word, and an analyst's has lower-case letters, digits, `_` and `-`. Each
  may have 64 bytes.
