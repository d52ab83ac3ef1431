// The table's columns, as the owner declares them. They're public to analysts, so a column's range
// has to be what's possible, and not what the rows happen to hold.
import filters
import json { Json }
import ./epsilon { Cost }
import ./values { Code, Span }

const name_letters = ascii_set("abcdefghijklmnopqrstuvwxyz0123456789_")

// True if a predicate can use `text` as a name without quoting it.
fn is_plain_word(text: Str) -> Bool {
  text.get(0) is some(first)
    and first.is_letter()
    and text.bytes.all(byte => name_letters.has(byte))
    and text is not ("true" | "false" | "null" | "not")
}

type Name = Text
  where it.size <= 64 and is_plain_word(it),
    "must be a lower-case word of up to 64 bytes, other than true, false, null and not"

type Label = Text
  where 1 <= it.size <= 64 and it.bytes.all(byte => byte >= ' '),
    "must have 1 to 64 bytes, and no control characters"

pub data Integer { name: Name, min: Code, max: Code } where min <= max, "min can't be above max"

pub data Category { name: Name, values: List<Label> }
  where 1 <= values.size <= 1_000 and Set.of(values).size == values.size,
    "must have 1 to 1,000 different values"

pub data Boolean { name: Name }

pub type Column = integer(Integer) | category(Category) | boolean(Boolean)
pub Column is Json { tag = :member("type") }

pub fn Column.name(self) -> Str {
  match self {
    :integer(column) => column.name
    :category(column) => column.name
    :boolean(column) => column.name
  }
}

// True if a row may have `code` here. A category's is its position, and false and true are 0 and 1.
pub spec fn Column.has(self, code: Int) -> Bool {
  match self {
    :integer(column) => column.min <= code <= column.max
    :category(column) => 0 <= code < column.values.size
    :boolean(_) => code == 0 or code == 1
  }
}

pub fn Column.domain(self) -> Span {
  claim every code: Int { @has(code) == (result.low <= code <= result.high) }

  match self {
    :integer(column) => Span { low: column.min, high: column.max }
    :category(column) => Span { low: 0, high: column.values.size - 1 }
    :boolean(_) => Span { low: 0, high: 1 }
  }
}

// The value that a code stands for.
pub fn Column.value(self, code: Code) -> filters.Value {
  match self {
    :integer(_) => :int(code)
    :category(column) => :text(column.values[code])
    :boolean(_) => :bool(code == 1)
  }
}

// Reads one column's values. It's made once for a batch of rows, since searching a category's list
// for each row would hold up every other change.
pub type ValueReader { pub readonly column: Column, label_codes: Map<Text, Code> }
  claim if @column is :category(category) {
    every label, code in @label_codes { category.values.get(code) == label }
  }

pub fn ValueReader.new(column: Column) -> ValueReader {
  claim result.column == column

  var label_codes = Map<Text, Code>()
  if column is :category(category) {
    for code, label in category.values { label_codes[label] = code }
  }

  ValueReader { column, label_codes }
}

// True if `code` is this column's for the value that the owner wrote.
pub spec fn Column.stands_for(self, code: Int, sent: json.Tree) -> Bool {
  @has(code) and match self {
    :integer(_) => sent.as_int() is some(number) and number == code
    :category(column) => sent is :text(label) and label == column.values[code]
    :boolean(_) => sent is :bool(value) and value == (code == 1)
  }
}

// The code for a value that the owner wrote, or none if the column can't hold it.
pub fn ValueReader.code(self, sent: json.Tree) -> Code? {
  claim if result is some(code) { @column.stands_for(code, sent) }

  match @column {
    :integer(column) => {
      number = try sent.as_int()
      if column.min <= number <= column.max { number } else { none }
    }
    :category(_) => @label_codes.get(try sent.as_text())
    :boolean(_) => if try sent.as_bool() { 1 } else { 0 }
  }
}

pub type Columns = List<Column>
  where 1 <= it.size <= 100 and Set.of(it.map(column => column.name())).size == it.size,
    "must be 1 to 100 columns with different names"

// `epsilon` is what each new question costs.
pub data Definition { columns: Columns, epsilon: Cost }
pub Definition is Json
