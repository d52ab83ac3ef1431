// A question is a key along with its text, which analysts see and answers are stored under.
import error
import filters
import ./columns { Column, Columns }
import ./keys { Key }
import ./meaning { accepts, could_hold }
import ./predicates
import ./values { Code, Span, Values }

// A predicate or a key's text. They have one limit, so that any key can be asked as a predicate. It
// also has to fit in a key of the store.
pub type Predicate = Text where it.size <= 8_000, "can have at most 8,000 bytes"

pub type Question { pub readonly key: Key, pub readonly text: Predicate }

// Fails with 400 if the predicate isn't valid for these columns.
pub fn Question.read(predicate: Predicate, columns: Columns) -> Question {
  // The key selects just the rows that the predicate accepts.
  claim if succeeds {
    filters.parse(predicate) returns filter and every row: [Int] {
      result.key.selects(row) == (could_hold(columns, row) and accepts(filter, columns, row))
    }
  }

  claim if succeeds { result.key.allowed.size == columns.size }

  Question.of(predicates.read_key(predicate, columns), columns) else fail error.bad_request(
    "the predicate's key would have over 8,000 bytes",
    code: "bad_predicate",
  )
}

// Returns none if the key's text would be too long.
pub fn Question.of(take key: Key, columns: Columns) -> Question? {
  claim if result is some(question) {
    question.key == old key
      and predicates.read_key(question.text, columns) returns read_back
      and read_back == question.key
  }

  text = Predicate.of(key_text(key, columns, :labels))
    else try Predicate.of(key_text(key, columns, :positions))

  // Otherwise two keys could have one text, and so share an answer.
  read_back = predicates.read_key(text, columns) catch _ { panic("a key's text can't be read") }
  if read_back != key { panic("a key's text reads as another key") }
  Question { key, text }
}

// How a key lists a category's values. One condition's labels can take 66,000 bytes, and its
// positions about 2,500.
type Listing = labels | positions

// Careful: stored answers are found by this text, so changing how a key is written would draw fresh
// noise for questions that have already been answered.
fn key_text(key: Key, columns: Columns, listing: Listing) -> Text {
  var conditions = List<Text>()
  for at, column in columns {
    (allowed, others) = (key.allowed[at], key.allowed[at].complement(column.domain()))
    if allowed.spans.is_empty() { return "false" }
    if others.spans.is_empty() { continue }

    listed = alternatives(column, allowed, listing)
    positive = if listed.size == 1 { listed[0] } else { "({listed.join(" or ")})" }
    negative = "not ({alternatives(column, others, listing).join(" or ")})"
    conditions.push(if negative.size < positive.size { negative } else { positive })
  }

  if conditions.is_empty() { "true" } else { conditions.join(" and ") }
}

// Conditions that together cover `set`. Only a category's values have positions.
fn alternatives(column: Column, set: Values, listing: Listing) -> List<Text> {
  if column is :category(_) and listing is :positions {
    [by_position(column, set)]
  } else {
    by_value(column, set)
  }
}

// One condition for the set's single values, and one for each of its ranges of numbers.
fn by_value(column: Column, set: Values) -> List<Text> {
  var singles = List<Text>(), ranges = List<Text>()
  for span in set.spans {
    if column is :integer(_) and span.low < span.high {
      ranges.push(range_text(column, span))
    } else {
      for code in span.low..=span.high { singles.push(literal(column, code)) }
    }
  }

  match singles {
    [] => ranges
    [single] => ["{column.name()} = {single}"] + ranges
    else => ["{column.name()} in ({singles.join(", ")})"] + ranges
  }
}

// One condition for the whole set, as in `region.position in (0, 2)`.
fn by_position(column: Column, set: Values) -> Text {
  var positions = List<Text>()
  for span in set.spans {
    for code in span.low..=span.high { positions.push("{code}") }
  }

  "{column.name()}.position in ({positions.join(", ")})"
}

fn range_text(column: Column, span: Span) -> Text {
  (from, to) = ("{column.name()} >= {span.low}", "{column.name()} <= {span.high}")
  if span.low == column.domain().low { return to }
  if span.high == column.domain().high { return from }
  "{from} and {to}"
}

fn literal(column: Column, code: Code) -> Text {
  match column {
    :integer(_) => "{code}"
    :category(category) => `"` + category.values[code].replace(`\`, `\\`).replace(`"`, `\"`) + `"`
    :boolean(_) => "{code == 1}"
  }
}

// Two questions have the same text, and so share an answer, exactly when no possible row tells
// their predicates apart.
pub proof fn equivalent_means_same_text(a: Predicate, b: Predicate, columns: Columns) {
  claim if Question.read(a, columns) returns first
      and Question.read(b, columns) returns second
      and filters.parse(a) returns first_filter
      and filters.parse(b) returns second_filter {
    (first.text == second.text) == every row: [Int] {
      not could_hold(columns, row)
        or accepts(first_filter, columns, row) == accepts(second_filter, columns, row)
    }
  }

  if Question.read(a, columns) returns first and Question.read(b, columns) returns second {
    keys.same_rows_same_key(first.key, second.key)
  }
}
