// Canonical keys. A key gives, for each column, the values that a row may have there. It's worked
// out from the columns' declared ranges, and never from the rows, so it reveals nothing about them.
// questions.stet writes a key as text, and other modules call that a `key_text`.
import ./values { Code, Span, Values, covers }

// A row passes if its value in `column` is one of `allowed`.
pub data Condition { column: Size, allowed: Values }

// True if a table could hold `row`. `domains` has the range of each column.
pub spec fn is_possible(row: [Int], domains: [Span]) -> Bool {
  row.size == domains.size
    and every at in 0..row.size { domains[at].low <= row[at] <= domains[at].high }
}

pub spec fn passes(row: [Int], conditions: [Condition]) -> Bool {
  every condition in conditions {
    condition.column < row.size and covers(condition.allowed.spans, row[condition.column])
  }
}

pub spec fn are_within(conditions: [Condition], domains: [Span]) -> Bool {
  every condition in conditions { condition.column < domains.size }
}

pub type Key { pub readonly allowed: List<Values> }
  // Contradictions in different columns all select nothing, so they share one form.
  claim @allowed.all(set => set.spans.is_empty()) or not @allowed.any(set => set.spans.is_empty())

pub spec fn Key.selects(self, row: [Int]) -> Bool {
  row.size == @allowed.size and every at in 0..row.size { covers(@allowed[at].spans, row[at]) }
}

// The key of the predicate that joins `conditions` by `and`.
pub fn canonicalize(conditions: [Condition], domains: [Span]) -> Key {
  require conditions.all(condition => condition.column < domains.size)

  claim result.allowed.size == domains.size
  claim every row: [Int] {
    result.selects(row) == (is_possible(row, domains) and passes(row, conditions))
  }

  allowed = List.filled_by(domains.size, column => allowed_in(column, domains[column], conditions))
  prove every row: [Int] {
    if is_possible(row, domains) and passes(row, conditions) {
      every at in 0..row.size { covers(allowed[at].spans, row[at]) }
    }
  }

  if allowed.any(set => set.spans.is_empty()) {
    Key { allowed: List.filled(domains.size, Values.empty()) }
  } else {
    Key { allowed }
  }
}

// The values of one column that none of the conditions rules out.
fn allowed_in(column: Size, domain: Span, conditions: [Condition]) -> Values {
  claim every code: Int {
    covers(result.spans, code)
      == (domain.low <= code <= domain.high and every condition in conditions {
        condition.column != column or covers(condition.allowed.spans, code)
      })
  }

  var ruled_out = List<Span>()
  for at, condition in conditions {
    invariant every code: Int {
      covers(ruled_out, code)
        == (domain.low <= code <= domain.high and any done in conditions[..at] {
          done.column == column and not covers(done.allowed.spans, code)
        })
    }

    if condition.column == column { ruled_out.extend(condition.allowed.complement(domain).spans) }
  }

  Values.of(ruled_out).complement(domain)
}

// The key as a predicate, with one condition for each column.
pub fn Key.conditions(self) -> List<Condition> {
  claim result.size == @allowed.size
  claim every at in 0..result.size {
    result[at].column == at and result[at].allowed == @allowed[at]
  }

  claim every row: [Int] {
    if row.size == @allowed.size { passes(row, result) == @selects(row) }
  }

  List.filled_by(@allowed.size, column => Condition { column, allowed: @allowed[column] })
}

// Like `conditions`, without those that every possible row passes.
pub fn Key.restrictions(self, domains: [Span]) -> List<Condition> {
  require domains.size == @allowed.size

  claim are_within(result, domains)
  claim every row: [Int] {
    if is_possible(row, domains) { passes(row, result) == @selects(row) }
  }

  @conditions().filter(one => not one.allowed.complement(domains[one.column]).spans.is_empty())
}

// It tests every condition. If it stopped at one that failed, a count's time would tell an analyst
// how many rows pass.
pub fn all_pass(row: [Code], conditions: [Condition]) -> Bool {
  claim result == passes(row, conditions)

  var passed = true
  for condition in conditions { passed &= condition.allowed.has(row[condition.column]) }

  passed
}

// It tests every column. If it stopped at one that failed, a count's time would tell an analyst how
// many rows match.
pub fn Key.matches(self, row: [Code]) -> Bool {
  require row.size == @allowed.size

  claim result == @selects(row)

  var passed = true
  for column, set in @allowed { passed &= set.has(row[column]) }

  passed
}

// True if no possible row passes.
pub fn Key.is_impossible(self) -> Bool {
  claim result == not any row: [Int] { @selects(row) }

  prove @allowed.any(set => set.spans.is_empty()) or @selects(@allowed.map(set => lowest(set)))
  @allowed.any(set => set.spans.is_empty())
}

// True if some row passes both keys.
pub fn Key.meets(self, other: Key) -> Bool {
  require other.allowed.size == @allowed.size

  claim result == any row: [Int] { @selects(row) and other.selects(row) }

  spec var shared: [Int] = []
  for column, set in @allowed {
    // `shared` is the start of a row that passes both.
    invariant shared.size == column and every at in 0..column {
      covers(@allowed[at].spans, shared[at]) and covers(other.allowed[at].spans, shared[at])
    }

    if not set.meets(other.allowed[column]) { return false }
    spec shared = shared + [values.common_code(set, other.allowed[column])]
  }

  true
}

// Conditions for the predicate that joins `keys` by `or`. Returns none if the keys that select any
// rows differ in more than one column, since a list of conditions can't usually express that.
pub fn either(keys: [Key], domains: [Span]) -> List<Condition>? {
  require not domains.is_empty(), keys.all(key => key.allowed.size == domains.size)

  claim if result is some(joined) { are_within(joined, domains) }
  claim if result is some(joined) {
    every row: [Int] {
      if is_possible(row, domains) { passes(row, joined) == keys.any(key => key.selects(row)) }
    }
  }

  possible = keys.filter(key => not key.allowed[0].spans.is_empty())
  first = possible.first() else return [Condition { column: 0, allowed: Values.empty() }]
  differs =
    List.filled_by(domains.size, at => possible.any(key => key.allowed[at] != first.allowed[at]))
  varying = differs.find(true) else 0
  if differs[varying + 1..].has(true) { return none }

  prove every key in possible {
    every at in 0..domains.size { at == varying or key.allowed[at] == first.allowed[at] }
  }

  var conditions = first.conditions()
  conditions[varying].allowed = allowed_by_any(possible, varying)
  prove every row: [Int] {
    if is_possible(row, domains) {
      passes(row, conditions)
        == (covers(conditions[varying].allowed.spans, row[varying])
          and every at in 0..row.size { at == varying or covers(first.allowed[at].spans, row[at]) })
    }
  }

  prove every row: [Int] {
    if is_possible(row, domains) {
      passes(row, conditions) == any key in possible { key.selects(row) }
    }
  }

  conditions
}

fn allowed_by_any(keys: [Key], column: Size) -> Values {
  require keys.all(key => column < key.allowed.size)

  claim every code: Int {
    covers(result.spans, code) == any key in keys { covers(key.allowed[column].spans, code) }
  }

  Values.of(keys.flat_map(key => key.allowed[column].spans))
}

// Two predicates have the same key exactly when no possible row tells them apart.
pub proof fn equivalent_means_same_key(a: [Condition], b: [Condition], domains: [Span]) {
  require are_within(a, domains), are_within(b, domains)

  claim (canonicalize(a, domains) == canonicalize(b, domains)) == every row: [Int] {
    not is_possible(row, domains) or passes(row, a) == passes(row, b)
  }

  same_rows_same_key(canonicalize(a, domains), canonicalize(b, domains))
}

pub proof fn order_and_repeats_are_ignored(a: [Condition], b: [Condition], domains: [Span]) {
  require are_within(a, domains)
  require every condition in a { b.has(condition) }, every condition in b { a.has(condition) }

  claim canonicalize(a, domains) == canonicalize(b, domains)

  equivalent_means_same_key(a, b, domains)
}

pub proof fn a_key_is_its_own_key(conditions: [Condition], domains: [Span]) {
  require are_within(conditions, domains)

  claim canonicalize(canonicalize(conditions, domains).conditions(), domains)
    == canonicalize(conditions, domains)

  key = canonicalize(conditions, domains)
  same_rows_same_key(canonicalize(key.conditions(), domains), key)
}

pub proof fn same_rows_same_key(a: Key, b: Key) {
  require a.allowed.size == b.allowed.size

  claim if every row: [Int] { a.selects(row) == b.selects(row) } { a == b }

  if every row: [Int] { a.selects(row) == b.selects(row) } {
    prove every at in 0..a.allowed.size { a.allowed[at] == b.allowed[at] } by {
      prove every code: Int {
        covers(a.allowed[at].spans, code) == covers(b.allowed[at].spans, code)
      } by {
        allows_as_much(a, b, at, code)
        allows_as_much(b, a, at, code)  // The same holds the other way around.
      }

      values.same_codes_same_values(a.allowed[at], b.allowed[at])
    }
  }
}

// If `a` allows a code, it selects some row that has it, and so `b` has to allow it too.
proof fn allows_as_much(a: Key, b: Key, column: Int, code: Int) {
  require a.allowed.size == b.allowed.size, 0 <= column < a.allowed.size
  require every row: [Int] { a.selects(row) == b.selects(row) }

  claim if covers(a.allowed[column].spans, code) { covers(b.allowed[column].spans, code) }

  if covers(a.allowed[column].spans, code) {
    row = range_list(0, a.allowed.size)
      .map(at => if at == column { code } else { lowest(a.allowed[at]) })
    prove a.selects(row)
    prove b.selects(row) and row[column] == code
  }
}

spec fn lowest(set: Values) -> Int { set.spans.first()?.low else 0 }
