// What a predicate means, for claims. It goes row by row, and knows nothing of sets or keys.
import filters { Filter, Value }
import ./columns { Column }
import ./numbers { compares }

// True if a table with these columns could hold `row`.
pub spec fn could_hold(columns: [Column], row: [Int]) -> Bool {
  row.size == columns.size and every at in 0..row.size { columns[at].has(row[at]) }
}

pub spec fn accepts(filter: Filter, columns: [Column], row: [Int]) -> Bool {
  match filter {
    :all_of(parts) => every part in parts { accepts(part, columns, row) }
    :any_of(parts) => any part in parts { accepts(part, columns, row) }
    :none_of(parts) => not any part in parts { accepts(part, columns, row) }
    :compare(:field(name), _, :value(_))
      | :compare(:value(_), _, :field(name))
      | :one_of(:field(name), _) => columns.find_where(
        column => name.levels_up == 0 and column.name() == name.text
      ) is some(at)
        and at < row.size
        and if columns[at] is :integer(_) {
          number_passes(filter, row[at])
        } else {
          label_passes(filter, columns[at], row[at])
        }
    // This is how the library reads `region.position in (0, 2)`.
    :exists(name, test) => columns.find_where(
      column => name.levels_up == 0 and column.name() == name.text
    ) is some(at)
      and at < row.size
      and number_passes(test, row[at])
    else => false
  }
}

pub spec fn number_passes(test: Filter, number: Int) -> Bool {
  match test {
    :compare(_, comparison, :value(value)) => compares(number, :left, comparison, value)
    :compare(:value(value), comparison, _) => compares(number, :right, comparison, value)
    :one_of(_, listed) => any value in listed { compares(number, :left, :equal, value) }
    else => false
  }
}

// For a category or a boolean, the filter library decides.
pub spec fn label_passes(test: Filter, column: Column, code: Int) -> Bool {
  value_of(column, code) is some(label) and verdict(test, label) == some(true)
}

// The code calls this too, since a proof can't tell that two calls with closures agree. So no claim
// checks it, and predicates.tests does.
pub fn verdict(test: Filter, label: Value) -> Bool? { test.evaluate(_ => label, (_, _) => none) }

spec fn value_of(column: Column, code: Int) -> Value? {
  if not column.has(code) { return none }
  match column {
    :integer(_) => :int(code)
    :category(category) => :text(category.values[code])
    :boolean(_) => :bool(code == 1)
  }
}
