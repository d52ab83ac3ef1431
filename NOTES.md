# Notes

## Rules that must always hold
1. Rephrasing a question doesn't make it new. Predicates that select the same possible rows have one
   key, whatever the order or repetition of their conditions, and a key's own key is itself.
2. I get the answer to the question that I asked. Predicates that differ on a possible row never
   share a key, and a count is of the table's current version.
3. A question has one answer for a table version, whether it's asked alone or as a cell. Everyone gets that
   answer, even if they ask at the same moment, or after a crash. Noise is drawn at most once for it, not
   counting a draw that couldn't be saved, which nobody sees or pays for.
4. A repeated question costs nothing, even to someone whose budget is gone.
5. I pay exactly one epsilon for a request that draws any noise, and nothing for any other. It's refused,
   and draws nothing, unless that much is available. Nobody spends more than the owner granted.
6. No row and no exact count ever reaches an analyst, not even through which cells are omitted.
7. Only the owner changes the table or grants a budget, and there's never more than one owner.
8. No possible row is in two cells that share a charge.
9. The cells that I'm shown and `omitted` add up to the number of cells that I'd get without `min_size`.
   Without it, a reply has every cell and no `omitted`.
10. What another analyst stores never takes away an answer that I've paid for.
11. A request that costs me nothing tells me nothing new about which rows match, not even by its time.

## Other rules
- Each analyst has a budget, and the first to ask a question pays for it. Answers are shared by all.
- The owner sets one epsilon for the table. Analysts don't choose what a question costs.
- A predicate can't join different columns by `or`. `age < 18 or age > 60` is answered, and
  `age > 60 or smoker` gets 400.
- A new answer is sent as soon as it's saved, and not after a fixed time, so its time depends on the table's size.
- A change to the table takes effect at once, so analysts can tell when there's been one.
- An answer takes the room of the analyst who paid for it, even if an earlier release stored it. The request that
  reaches their limit is answered whole. Someone who lacks both budget and room gets 402.
- A backup may be restored, and nothing notices. Rules 3 and 5 then hold only of what the backup has: later
  questions draw fresh noise, and their cost is given back.
- Equivalence goes by the columns' declared ranges and values, and never by the rows. With ages up to
  120, `age < 200` is the same question as `true`.
- A predicate that no row could pass has the key `false`, and is paid for like any other.
- A predicate that names an unknown column, or tests equality with a value that a category lacks, gets
  400. No refusal costs anything.
- Sending rows that are already there, or changing only the epsilon, makes no new version. A stored
  answer keeps the epsilon that it was drawn with.
- A new version makes every question new, but refills no budget. Analysts aren't told its number, which
  could give away the number of rows. The owner is told both.
- A question or a whole breakdown that overlaps a change is answered, and charged, for either the old
  version or the new one.
- An analyst's questions and breakdowns take turns, whichever of their keys they use, so the rows aren't
  counted for one that they can't pay for. One that has waited 20 s gets 429.
- Different analysts' counts share the cores, and a question or a breakdown may take 60 s in all.
- Answers to old versions are kept as the record of what was spent, but aren't served.
- `POST /counts` and `POST /breakdowns` ignore an `idempotency-key` header. A retry is a repeat, unless the
  table has changed.
- A 5xx has a random `x-request-id`, and a line in the log ties it to the server's own id for the request.
- A budget belongs to the analyst's name, and all of their keys share it. It can't be set below what's
  been spent (409). Analysts can't be deleted, so revoke their keys instead.
- If `OWNER_NAME` is new and has no usable password, there's no owner until a restart mends that. Analysts
  are still served. If it's unset, the owner stays the same, and on data that has several owners the server
  exits with 2 and says to set it.
- Every row has a value in every column. A batch that both puts and removes an id gets 400.
- An epsilon is from 0.001 to 10, and a budget from 0 to 1,000,000, each with up to three decimal places.
- A predicate and its key may each have 8,000 bytes, and a predicate may nest 100 deep.
- A key lists all of its categories' values by position exactly when their names wouldn't fit. A predicate may
  always use `.position in (…)`, but no other test of a position. One that the category lacks gets 400.
- A definition may have 1 MB and 100 columns, a category 1,000 values of 64 bytes, and an integer a range
  within ±10^15. A batch may have 4 MB and 10,000 rows, with ids of 128 bytes.
- A column's name is a lower-case word, and an analyst's has lower-case letters, digits, `_` and `-`. Each
  may have 64 bytes.

### Breakdowns
- A cell is the question "the predicate and these groups". It's left out only if no possible row could pass
  it, so one with no rows is answered. Cells and single counts share their stored answers.
- With `min_size`, a cell whose noisy count is below it is omitted from the reply. It's still drawn, stored and
  paid for, and counts toward the limits, so a reply may show a charge and no new cell.
- Each new cell gets its own noise, at today's epsilon. The new cells and their one charge are saved
  together or not at all. An analyst who can't pay gets 402, and not even the stored cells.
- Groups of one axis get `overlapping_groups` if a possible row passes two, whatever the predicate. The
  message has the positions and keys of the first such pair. The keys stay out of the log.
- A breakdown may have 1 to 3 axes, 1 to 100 groups in a list, 2,000 cells before any are left out, 8,000
  bytes in a cell's key, and 1,000,000 bytes of keys in its reply, counting those in `groups`. Past those, or
  for an unknown column or bad cuts, it gets `bad_breakdown`. Keys are measured before JSON's escapes.
- A cut or a `min_size` may be written as 18 or 18.0. A number that isn't whole gets `bad_breakdown`, as does
  a `min_size` outside 1 to 1,000,000,000. That's checked before the predicate and the axes.
- A body is malformed (`bad_request`) if it has no `by`, a null, a cut or a `min_size` that isn't a number, or
  an axis in none of the three forms. It may have 6 MB, which holds the longest predicates however they're escaped.
- The predicate and each group have to be ones that `POST /counts` would take, even if they end up in no cell.
