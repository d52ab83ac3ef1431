# Notes

## Open questions
- **Whose budget is it?** The spec speaks of the owner drawing down "a privacy budget", and of "each
  budget" belonging to a caller. Here each analyst has one, and the first to ask a question pays for
  it. Answers are shared, so the table's privacy loss is the sum of what all analysts have spent.
- **Who sets a question's cost?** The spec doesn't say. Here the owner sets one epsilon for the table.
  If analysts chose their own, one key could need several answers.
- **May a predicate join different columns by `or`?** The spec only speaks of a list of conditions.
  Here `age < 18 or age > 60` is answered, and `age > 60 or smoker` is refused at no cost. Telling
  whether two free formulas are equivalent can take exponential time, and missing an equivalence
  would draw fresh noise.

## Rules that must always hold
1. Rephrasing a question doesn't make it new. Predicates that select the same possible rows have one
   key, whatever the order or repetition of their conditions, and a key's own key is itself.
2. I get the answer to the question that I asked. Predicates that differ on a possible row never
   share a key, and a count is of the table's current version.
3. Noise is drawn at most once for a key and a table version. Everyone gets that same answer, even if
   they ask at the same moment, or after a crash.
4. A repeated question costs nothing, even to someone whose budget is gone.
5. A new question is refused unless its cost is available, and is charged exactly once. Nobody
   spends more than the owner granted.
6. No row and no exact count ever leaves the service.
7. Only the owner changes the table or grants a budget.
