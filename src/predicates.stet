// Reads an analyst's predicate, such as `age > 60 and region = "north"`, as a key.
import decimal { Unbounded }
import error
import filters { Comparison, Filter, Operand, Value }
import ./columns { Column, Columns }
import ./keys { Condition, Key }
import ./values { Span, Values }

// Fails with 400 if the predicate isn't valid for these columns.
pub fn read_key(predicate: Str, columns: Columns) -> Key {
  keys.canonicalize(conditions_of(filters.parse(predicate), false, columns), domains_of(columns))
}

fn domains_of(columns: Columns) -> List<Span> { columns.map(column => column.domain()) }

fn invalid(take reason: error.Sentence) -> error.Error {
  error.bad_request(reason, code: "bad_predicate")
}

// The parser limits how deep this recurses.
fn conditions_of(filter: Filter, is_negated: Bool, columns: Columns) -> List<Condition> {
  match filter {
    :all_of(parts) => join(parts, needs_all: not is_negated, is_negated, columns)
    :any_of(parts) => join(parts, needs_all: is_negated, is_negated, columns)
    :none_of(parts) => join(parts, needs_all: not is_negated, not is_negated, columns)
    :compare(:field(name), _, :value(_))
        | :compare(:value(_), _, :field(name))
        | :one_of(:field(name), _) => {
      at = columns.find_where(column => name.levels_up == 0 and column.name() == name.text)
        else fail invalid("the predicate names a column that the table doesn't have")
      column = columns[at]
      passing = if column is :integer(_) {
        numbers_passing(filter, column.domain())
      } else {
        labels_passing(filter, column)
      }

      [
        Condition {
          column: at,
          allowed: if is_negated { passing.complement(column.domain()) } else { passing },
        },
      ]
    }
    :is_null(_) => fail invalid("no column is ever null")
    :compare(_, _, _) | :one_of(_, _) | :exists(_, _) =>
      fail invalid("each condition has to compare one column with a value")
  }
}

// Joins `parts` by `and` if `needs_all`, and otherwise by `or`. `is_negated` applies to each part.
fn join(parts: [Filter], needs_all: Bool, is_negated: Bool, columns: Columns) -> List<Condition> {
  each_part = parts.map(part => conditions_of(part, is_negated, columns))
  if needs_all { return each_part.flat_map(conditions => conditions) }
  domains = domains_of(columns)
  keys.either(each_part.map(conditions => keys.canonicalize(conditions, domains)), domains)
    else fail invalid(
      "the alternatives of an `or`, or of a negated `and`, may differ in only one column"
    )
}

// The values of a category or a boolean that pass `test`, found by trying each of them.
fn labels_passing(test: Filter, column: Column) -> Values {
  domain = column.domain()
  labels = List.filled_by(domain.high + 1, code => column.value(code))

  // A misspelled label would otherwise spend the analyst's budget on a count of nothing.
  named: List<Value> = match test {
    :compare(:value(value), :equal, _) | :compare(_, :equal, :value(value)) => [value]
    :one_of(_, listed) => listed
    else => []
  }

  if not named.all(value => labels.has(value)) {
    fail invalid("the predicate names a value that its column doesn't have")
  }

  var passing = List<Span>()
  for code, label in labels {
    passes = test.evaluate(_ => label, (_, _) => none)
      else fail invalid("a column is compared with a value of another type")
    if passes { passing.push(Span { low: code, high: code }) }
  }

  Values.of(passing)
}

// The integers of `domain` that pass `test`.
fn numbers_passing(test: Filter, domain: Span) -> Values {
  Values.of(match test {
    :compare(_, comparison, :value(value)) => span_passing(comparison, value, domain)
    :compare(:value(value), comparison, _) => span_passing(mirrored(comparison), value, domain)
    :one_of(_, listed) => listed.flat_map(value => span_passing(:equal, value, domain))
    else => panic("only a comparison with a value gets here")
  })
}

// The comparison that means the same once its sides are swapped, if it compares numbers.
table mirrored(comparison: Comparison) -> Comparison {
  :less     => :greater
  :at_most  => :at_least
  :greater  => :less
  :at_least => :at_most
  else      => comparison
}

// The integers of `domain` that compare so with `value`, as one span or none.
fn span_passing(comparison: Comparison, value: Value, domain: Span) -> List<Span> {
  number = match value {
    :int(n) => Unbounded.of_int(n)
    :decimal(n) => n
    else => fail invalid("a column is compared with a value of another type")
  }

  at_least = first_where(domain, code => Unbounded.of_int(code).compare(number) >= 0)
  above = first_where(domain, code => Unbounded.of_int(code).compare(number) > 0)
  (low, high) = match comparison {
    :equal => (at_least, above - 1)
    :less => (Int(domain.low), at_least - 1)
    :at_most => (Int(domain.low), above - 1)
    :greater => (above, Int(domain.high))
    :at_least => (at_least, Int(domain.high))
    :contains | :starts_with | :like => fail invalid("only a category can be searched as text")
  }

  if low <= high { [Span { low, high }] } else { [] }
}

// The first code from which `holds` is true, or one past the end if there's none. A search needs no
// arithmetic on the analyst's number, which may be 60.5 or 1e999.
fn first_where(domain: Span, holds: fn(Int) -> Bool) -> Int {
  var low: Int = domain.low, high: Int = domain.high + 1
  while low < high {
    middle = low + (high - low) / 2
    if holds(middle) { high = middle } else { low = middle + 1 }
  }

  low
}
