import ./samples { Formula, SmallBreakdown, boolean, category, columns_of, integer, patients }

fn read(body: Str, columns: Columns) -> Breakdown {
  Breakdown.read(json.decode<AskedBreakdown>(body), columns)
}

fn keys_of(body: Str) -> List<Text> {
  read(body, patients().columns).cells.map(cell => "{cell.text}")
}

// Returns why it's a bad breakdown, or none if it's accepted.
fn refusal(body: Str, columns: Columns) -> Text? {
  asked = json.decode<AskedBreakdown>(body)
  _ = Breakdown.read(asked, columns) catch e {
    expect e.status == 400 and e.code == "bad_breakdown"
    return e.public_message()
  }

  none
}

test "the last axis changes fastest" {
  expect keys_of(`{"by":[{"column":"smoker"},{"column":"age","cuts":[18]}]}`) == [
    "age <= 17 and smoker = false",
    "age >= 18 and smoker = false",
    "age <= 17 and smoker = true",
    "age >= 18 and smoker = true",
  ]
}

test "a cell is left out if no possible row passes it" {
  expect keys_of(`{"by":[{"column":"age","cuts":[18]},{"column":"age","cuts":[65]}]}`)
    == ["age <= 17", "age >= 18 and age <= 64", "age >= 65"]
  expect keys_of(`{"predicate":"age > 200","by":[{"column":"region"}]}`).is_empty()
}

test "a breakdown has one to three axes" {
  axes = each(0..=4)
  body = "\{\"by\":[{List.filled(axes, "\{\"column\":\"smoker\"}").join(",")}]}"
  expect (refusal(body, patients().columns) is none) == (1 <= axes <= 3)
}

test "a breakdown may have 2,000 cells, counting those that are left out" {
  columns = columns_of([
    integer("a", 0, 1_999),
    integer("b", 0, 2_000),
    integer("c", 0, 2),
    integer("d", 0, 666),
    integer("e", 0, 1_000_000_000_000_000),
  ])
  expect read(`{"by":[{"column":"a"}]}`, columns).cells.size == 2_000
  by = each(`{"column":"b"}`, `{"column":"c"},{"column":"d"}`, `{"column":"e"}`)
  expect refusal("\{\"predicate\":\"false\",\"by\":[{by}]}", columns)?.contains("2,000") == true
}

test "an axis may have 1,999 cuts" {
  cuts = List.filled_by(each(1_999, 2_000), at => at + 1)
  body = "\{\"by\":[{json.object().put("column", "n").put("cuts", cuts).finish()}]}"
  expect (refusal(body, columns_of([integer("n", 0, 9_999)])) is none) == (cuts.size == 1_999)
}

// A predicate about `n` that's its own key, and has exactly `size` bytes.
fn key_of_size(size: Int) -> Text {
  (count, longer) = ((size - 5) / 7, (size - 5) % 7)
  numbers =
    List.filled_by(count, at => "{2 * at + if at < count - longer { 10_000 } else { 100_000 }}")
  key = "n in ({numbers.join(", ")})"
  expect key.size == size
  key
}

test "a cell's key may have 8,000 bytes" {
  size = each(8_000, 8_001)
  body = "\{\"predicate\":\"{key_of_size(size - " and a = 0".size)}\",\"by\":[\{\"column\":\"a\"}]}"
  expect refusal(body, columns_of([integer("n", 0, 999_999), integer("a", 0, 1)]))
    == if size == 8_000 { none } else { some("a cell's key would have over 8,000 bytes") }
}

// Each of the 250 cells has a group of 7 bytes, as in `a = 100`, and a key 12 longer than the
// predicate's. The other 100 are left out, and take no room.
test "a reply may have 1,000,000 bytes of keys, counting its groups'" {
  size = each(3_981, 3_982)
  body = "\{\"predicate\":\"{key_of_size(size)} and a >= 100\",\"by\":[\{\"column\":\"a\"}]}"
  expect refusal(body, columns_of([integer("n", 0, 999_999), integer("a", 0, 349)]))
    == if size == 3_981 { none } else { some("the reply would have over 1,000,000 bytes of keys") }
}

fn text_of(formula: Formula) -> Text {
  Question.read(Predicate(formula.text()), samples.small().columns).text
}

test "the cells are the model's, each with the key that it has when it's asked alone" (
  small: SmallBreakdown,
) {
  breakdown = Breakdown.read(small.asked() else return, samples.small().columns) catch e {
    expect if e.code == "overlapping_groups" {
      small.overlaps()
    } else {
      e.code == "bad_predicate" and small.has_alternatives()
    }

    return
  }

  expected = small.cells()
  expect not small.overlaps() and breakdown.cells.size == expected.size
  for at, cell in breakdown.cells {
    expect cell.text == text_of(:all(expected[at]))
    expect group_texts(breakdown.axes, cell.picks)
      == expected[at][1..].map(group => Predicate(text_of(group)))
  }

  cell_keys = breakdown.cells.map(cell => predicates.read_key(cell.text, samples.small().columns))
  for row in samples.small_rows() { expect cell_keys.count(key => key.matches(row)) <= 1 }
}

type LabelCount = Int where 1 <= it <= 1_000
type Padding = Int where 0 <= it <= 60
type Marks = List<Bool> where 1 <= it.size <= 20

// The marks repeat along the values, so they can pick out few or many, in runs or scattered.
test "one condition is answered on any category, alone, as a predicate and as a group" (
  fewer: LabelCount,
  shorter: Padding,
  marks: Marks,
) {
  name = each(Text("in"), "n".repeat(64))
  is_marked = List.filled_by(1_001 - fewer, at => marks[at % marks.size])
  labels = List.filled_by(is_marked.size, at => {
    at.zero_pad(3) + (if is_marked[at] { "+" } else { "-" }) + `"`.repeat(60 - shorter)
  })

  columns = columns_of([category(name, labels), boolean("x")])
  predicate = "`{name}` contains '+'"
  question = Question.read(Predicate(predicate), columns)
  expect List.filled_by(labels.size, at => question.key.matches([at, 0])) == is_marked
  expect Question.read(question.text, columns) == question

  under = read("\{\"predicate\":\"{predicate}\",\"by\":[\{\"column\":\"x\"}]}", columns)
  beside = read("\{\"by\":[\{\"groups\":[\"{predicate}\"]},\{\"column\":\"x\"}]}", columns)
  expected = ["not x", "x"]
    .map(other => Question.read(Predicate("{predicate} and {other}"), columns).text)
    .filter(text => text != "false")
  expect under.cells.map(cell => cell.text) == expected
  expect beside.cells.map(cell => cell.text) == expected
}
