// Reads an analyst's predicate, such as `age > 60 and region = "north"`, as a key.
import error
import filters { Filter, Name, Value }
import ./columns { Column, Columns }
import ./keys { Condition, Key, is_possible, passes }
import ./meaning { accepts, could_hold, label_passes, number_passes }
import ./numbers
import ./values { Span, Values, covers }

// Fails with 400 if the predicate isn't valid for these columns.
pub fn read_key(predicate: Str, columns: Columns) -> Key {
  key_for(filters.parse(predicate), columns)
}

fn key_for(filter: Filter, columns: Columns) -> Key {
  claim if succeeds {
    result.allowed.size == columns.size and every row: [Int] {
      result.selects(row) == (could_hold(columns, row) and accepts(filter, columns, row))
    }
  }

  keys.canonicalize(conditions_of(filter, false, columns), domains_of(columns))
}

pub fn domains_of(columns: Columns) -> List<Span> {
  claim result.size == columns.size
  claim every row: [Int] { is_possible(row, result) == could_hold(columns, row) }

  columns.map(column => column.domain())
}

fn invalid(take reason: error.Sentence) -> error.Error {
  error.bad_request(reason, code: "bad_predicate")
}

// The parser limits how deep this recurses.
fn conditions_of(filter: Filter, is_negated: Bool, columns: Columns) -> List<Condition> {
  claim if succeeds {
    every condition in result { condition.column < columns.size }
  }

  claim if succeeds {
    every row: [Int] {
      if could_hold(columns, row) {
        passes(row, result) == (accepts(filter, columns, row) != is_negated)
      }
    }
  }

  match filter {
    :all_of(parts) => join(parts, needs_all: not is_negated, is_negated, columns)
    :any_of(parts) => join(parts, needs_all: is_negated, is_negated, columns)
    :none_of(parts) => join(parts, needs_all: not is_negated, not is_negated, columns)
    :compare(:field(name), _, :value(_))
        | :compare(:value(_), _, :field(name))
        | :one_of(:field(name), _) => {
      at = find_column(name, columns)
      passing = if columns[at] is :integer(_) {
        numbers_passing(filter, columns[at].domain())
      } else {
        labels_passing(filter, columns[at])
      }

      [condition_on(at, passing, is_negated, columns)]
    }
    // The filter library takes a dotted name for a field of a related row. So it reads
    // `region.position in (0, 2)` as "there exists a region whose position is in (0, 2)".
    :exists(name, test) if test is :one_of(:field(Name { text: "position", levels_up: 0 }), _) => {
      at = find_column(name, columns)
      [condition_on(at, positions_passing(test, columns[at]), is_negated, columns)]
    }
    :is_null(_) => fail invalid("no column is ever null")
    :compare(_, _, _) | :one_of(_, _) | :exists(_, _) =>
      fail invalid("each condition has to compare one column with a value")
  }
}

fn find_column(name: Name, columns: Columns) -> Size {
  columns.find_where(column => name.levels_up == 0 and column.name() == name.text)
    else fail invalid("the predicate names a column that the table doesn't have")
}

// The condition that the column `at` has one of `passing`, or if `is_negated`, any other value.
fn condition_on(at: Size, take passing: Values, is_negated: Bool, columns: Columns) -> Condition {
  Condition {
    column: at,
    allowed: if is_negated { passing.complement(columns[at].domain()) } else { passing },
  }
}

// Joins `parts` by `and` if `needs_all`, and otherwise by `or`. `is_negated` applies to each part.
fn join(parts: [Filter], needs_all: Bool, is_negated: Bool, columns: Columns) -> List<Condition> {
  claim if succeeds {
    every condition in result { condition.column < columns.size }
  }

  claim if succeeds {
    every row: [Int] {
      if could_hold(columns, row) {
        passes(row, result)
          == if needs_all {
            every part in parts { accepts(part, columns, row) != is_negated }
          } else {
            any part in parts { accepts(part, columns, row) != is_negated }
          }
      }
    }
  }

  each_part = parts.map(part => conditions_of(part, is_negated, columns))
  prove every at in 0..parts.size {
    every row: [Int] {
      if could_hold(columns, row) {
        passes(row, each_part[at]) == (accepts(parts[at], columns, row) != is_negated)
      }
    }
  }

  if needs_all { return each_part.flat_map(conditions => conditions) }
  domains = domains_of(columns)
  alternatives = each_part.map(conditions => keys.canonicalize(conditions, domains))
  keys.either(alternatives, domains) else fail invalid(
    "the alternatives of an `or`, or of a negated `and`, may differ in only one column"
  )
}

// The values of a category or a boolean that pass `test`, found by trying each of them.
fn labels_passing(test: Filter, column: Column) -> Values {
  require column is not :integer(_)

  claim if succeeds {
    every code: Int {
      covers(result.spans, code) == label_passes(test, column, code)
    }
  }

  domain = column.domain()
  labels = List.filled_by(domain.high + 1, code => column.value(code))

  // A misspelled label would otherwise spend the analyst's budget on a count of nothing.
  named: List<Value> = match test {
    :compare(:value(value), :equal, _) | :compare(_, :equal, :value(value)) => [value]
    :one_of(_, listed) => listed
    else => []
  }

  if not named.all(value => labels.has(value)) {
    fail invalid("the predicate names a value that its column doesn't have")
  }

  var passing = List<Span>()
  for code, label in labels {
    invariant every other: Int {
      covers(passing, other) == (other < code and label_passes(test, column, other))
    }

    does_pass = meaning.verdict(test, label)
      else fail invalid("a column is compared with a value of another type")
    if does_pass { passing.push(Span { low: code, high: code }) }
  }

  Values.of(passing)
}

// The values of a category that `test` lists by their positions, as in `region.position in (0, 2)`.
fn positions_passing(test: Filter, column: Column) -> Values {
  claim if succeeds {
    every code: Int {
      covers(result.spans, code) == (column.has(code) and number_passes(test, code))
    }
  }

  if column is not :category(_) { fail invalid("only a category's values have positions") }
  domain = column.domain()
  if test is :one_of(_, listed)
      and not listed.all(value => value is :int(at) and domain.low <= at <= domain.high) {
    fail invalid("the predicate names a position that its column doesn't have")
  }

  numbers_passing(test, domain)
}

// The integers of `domain` that pass `test`.
fn numbers_passing(test: Filter, domain: Span) -> Values {
  claim if succeeds {
    every code: Int {
      covers(result.spans, code)
        == (domain.low <= code <= domain.high and number_passes(test, code))
    }
  }

  spans = match test {
    :compare(_, comparison, :value(value)) => numbers.span_passing(:left, comparison, value, domain)
    :compare(:value(value), comparison, _) =>
      numbers.span_passing(:right, comparison, value, domain)
    :one_of(_, listed) =>
      listed.flat_map(value => numbers.span_passing(:left, :equal, value, domain))
    else => panic("only a comparison with a value gets here")
  } catch mismatch {
    fail invalid(match mismatch {
      :not_a_number => "a column is compared with a value of another type"
      :only_for_text => "only a category can be searched as text"
    })
  }

  Values.of(spans)
}
