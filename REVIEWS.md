# Reviews

## 2027-01-07, second review, at 97d72e4
No new bug. This looked where the review below didn't, and everything here was seen in the built server. The code
hasn't changed since that review, so its bug and its gaps are still open.

### For the owner to decide
1. **An analyst who asks during a reload pays for a count of part of the table, with no warning.** Adding one value
   to a category gets 409 `has_rows`, so every row has to be removed and put back, 10,000 at a time. With 30,000
   smokers, `smoker` gave 10,000 after the first batch, and cost another epsilon once the load was done. That follows
   NOTES.md, but no route pauses questions, or swaps in a whole table.
2. **A short, ordinary question can be refused for the length of its key.** Declare 1,000 diagnoses named like
   `D000 malignant neoplasm of some organ`, of which 250 are neoplasms. `diagnosis contains "neoplasm"` gets 400, "the
   predicate's key would have over 8,000 bytes". So does a breakdown by diagnosis with that predicate, though its
   cells' keys are short and the same breakdown without it is answered. NOTES.md gives the limit.
3. **A journal that loses its end after a crash is accepted, which gives a second draw.** After a kill, I cut off
   the last five answers. The server started, logged that it had removed an incomplete line, and treated those five
   questions as new. This is the known gap for backups by another way. After a clean stop, the same cut was refused.
4. **A removed row stays on disk for a while.** After its removal, its id and values could still be read in
   data/state.1. The store's guide says that this can last a day, and neither README.md nor NOTES.md mentions it.
5. **Data from the first release can still have two owners.** That release added an owner for each new
   `OWNER_NAME`. Started on such data with `OWNER_NAME` unset, today's build served both. Setting it left just one.

### What else was tried, and held
- Upgrading data from 826039e kept the answers and the spending, and a breakdown reused an old answer as a cell.
  Going back to that build afterwards was refused.
- Eight analysts got 8,136 breakdowns while the owner made 576 versions, through five kills and five clean stops.
  Each reply was of one version that was current during the request, no version had two answers, and the charges added up.
- An analyst with no budget held their own turn for 30 s, and queued from 40 bodies of 6 MB to 1,500 of 60 KB behind it.
  On servers of 256 MB and 1 GB, the owner's writes all succeeded, and so did another analyst's new questions, within 30 ms.
- On four cores, 100 questions and breakdowns sent at once by two keys, on a budget for one, had the rows counted once.
  None of 16 odd headers, such as bad idempotency keys and timeouts, made a request fail after its count.
- With memory full of answers or of rows (17 million at 512 MB), the server restarted, and the owner could be replaced.
- At a limit on the journal's size, new breakdowns got 507 and cost nothing. A new count was answered once it was lifted.
- A changed byte in the journal, or a missing or empty journal, was refused. With the data folder removed or
  replaced while in use, new questions got 503, though `/healthz` still said ok.
- 32 batches of nearly 4 MB at once, and 50 analysts at once on 99 categories of 1,000 values. Only the heaviest
  breakdown, which takes 2 s alone, overloaded it, and 18 of those 50 got 503 at 30 s.
- About 75 oddly written predicates, nesting of 100 and 101, odd budgets, cells, row ids and analysts' names, and
  paging through 252 analysts. No row's id reached the log. A row's integer can't be written as 70.0, though a cut can.

## 2027-01-07, at b1cda39
One bug, and some gaps for the owner to decide. Everything below was seen in the built server.

### Bug: on a large table, questions asked together get 500, for free, and depending on the rows
**Input.** Set an epsilon of 0.001 and 100 columns, in this order: a boolean `sick`, 98 integers from 0 to 9,
and an integer `n`. Load 1,000,000 rows with `sick` true, zeros, and `n` from 0 up. Twelve analysts with ample
budgets each send one `POST /counts` at the same moment, `sick and n > K`, each with a different small K.

**Right answer.** Twelve counts. Each question is valid and affordable, and takes 0.5 s alone. Twenty breakdowns
of the same rows, sent together, are all answered. And README.md said that each timing of a count has to be paid
for, unless answers can't be saved.

**What it did.** After about 2 s, three got 500 `unsure`: "this needs more CPU time than a request's limit of
250 ms: it may have been done, so check before you try again". The log has twelve counts, and nine were charged.
With `not sick and n > K`, which no row passes, all twelve were answered. So the free refusal depends on the rows.

| Cores | Analysts at once | 500s when every row passes | 500s when none does |
|-|-|-|-|
| 4 | 9 | 0 | 0 |
| 4 | 12 | 3 | 0 |
| 4 | 20 | 8 | 1 |
| 2 | 6 | 1 | 0 |
| 1 | 3 | 1 | 0 |

It takes a slow count. With 40 analysts on 4 cores, it showed on 400,000 rows of 100 columns, but not on
100,000, nor on 1,000,000 rows of 20 columns or 3,000,000 of three.

### For the owner to decide
README.md or NOTES.md names each of these gaps. The first is worse than they made it sound.

1. **One analyst can fill the memory, and then time their way to a nearly exact count, for free.** This defeats
   rule 6. The server had `STET_MEMORY=128M`, an epsilon of 0.001, and 2,000 rows of 100 columns: `sick` first,
   then `c0` and others that were always 0, and an id `n`.
   - Ann spent about 2.4 on long breakdowns and predicates, in under a minute, until new questions got 507.
   - She then sent `sick and n != U`, `c0 = 0 and n != U` and `c0 = 1 and n != U` 6,000 times each, with a new
     unused U every time. That took under 25 s over loopback. All got 507, and cost nothing.
   - The first one's median time, between the other two, gives the share of rows that are sick. Scaled by 2,000,
     it gave 637, 1,412 and 32 in three runs, where the true counts were 637, 1,412 and 55. The noise at that
     epsilon is about 1,400.
2. **One analyst can stop everyone's new questions,** in the same way. A budget of 0.72 filled a server of 1 GB in
   about a minute. Stored single counts were still served, and the owner could log in, remove a row and revoke a key.
   At 128 MB, large breakdowns got 500 `unsure` and not 507, and so did the repeat of a stored one with long keys.
3. **Rows that are added one at a time can be counted exactly.** Asking `false` after each of 100 chances found all
   28 additions, for 0.028 in all.
4. **Restoring a backup gives a second draw.** `age = 77` was -73 before and 237 after, and its first charge was forgotten.
5. **`min_size` shows empty cells.** At an epsilon of 0.1, 19% of a million empty cells had a count of 10 or more,
   as README.md says. Going by the noisy count is right, since the exact one would break rule 6.

### What else was tried, and held
- 15,000 generated predicates and 3,852 breakdowns with `min_size`, against a separate model of keys, counts,
  charges and omitted cells. The 250 tables had columns named like keywords, labels with quotes and odd Unicode,
  and ranges at ±10^15.
- Odd numbers such as `1e999999999`, deep nesting, repeated JSON names, the largest bodies, and 21 request headers.
- Strangers, analysts and the owner on each other's routes, revoked keys, odd owner names, and changes of owner.
- Eight kills while 18 callers were asking. All 8,444 answers that had been sent were kept, with their charges.
  Forty analysts who asked one question at once shared one charge, and hanging up during a count didn't dodge it.
- A second server on the same data and a journal cut in half were both refused. Data behind a link opened.
- The noise's spread at four epsilons, and README.md's example.
- A contrived 2.4 MB breakdown of `like` patterns, from an analyst with no budget, ran until its 503 at 30 s.
  Another analyst's repeats still took under 10 ms. A plain one of 1,000 diagnoses by two regions takes 0.5 s.
