import ./samples { boolean, category, columns_of, patients }

// Answers are stored under these texts, so they have to stay the same in later releases.
test "how keys are written" {
  (predicate, expected) = each(
    (
      `smoker and region = 'north' and age > 60`,
      `age >= 61 and region = "north" and smoker = true`,
    ),
    ("age < 18 and not smoker", "age <= 17 and smoker = false"),
    ("age < 65 and age > 17", "age >= 18 and age <= 64"),
    ("age > 64 or age < 18", "(age <= 17 or age >= 65)"),
    ("age in (9, 7, 2, 3, 1)", "(age in (7, 9) or age >= 1 and age <= 3)"),
    ("age != 30", "not (age = 30)"),
    (`region in ("west", "north")`, `region in ("north", "west")`),
    (`region != "east"`, `not (region = "east")`),
    ("age > 200 and smoker", "false"),
    ("age >= 0", "true"),
  )

  expect Question.read(predicate, patients().columns).text == expected
}

test "a key's text is its own key" (formula: samples.Formula) {
  columns = samples.small().columns

  // predicates.tests has these.
  _ = predicates.read_key(formula.text(), columns) catch _ { return }
  question = Question.read(Predicate.of(formula.text()) else return, columns)
  expect Question.read(question.text, columns) == question
}

test "names that look like operators, and labels with quotes, read back" {
  name = each("and", "or", "in", "like", "contains", "starts_with", "any")
  columns = columns_of([category(name, [`a"b`, `a\`, "a'é", "b", "c", "d"]), boolean("x")])
  expect Question.read("x and `{name}` starts_with 'a'", columns).text
    == `not (` + name + ` in ("b", "c", "d")) and x = true`
  expect Question.read("`{name}` in ('a\"b', 'a\\\\')", columns).text
    == name + ` in ("a\"b", "a\\")`
}

// Each has 1,000 values of 30 bytes, which end in 0 and 1 by turns.
fn wards(names: [Text]) -> Columns {
  labels = List.filled_by(1_000, at => "{at.zero_pad(28)}-{at % 2}")
  columns_of(names.map(name => category(name, labels)))
}

// Answers are stored under these texts too.
test "a key that has no room for its categories' values gives their positions" {
  (low, even) = (List.filled_by(300, at => "{at}"), List.filled_by(500, at => "{2 * at}"))
  (predicate, expected) = each(
    (`a like "%-0"`, "a.position in ({even.join(", ")})"),
    ("a >= '{300.zero_pad(28)}'", "not (a.position in ({low.join(", ")}))"),
    (
      "a like '%-0' and b contains '999'",
      "a.position in ({even.join(", ")}) and b.position in (999)",
    ),
  )

  expect Question.read(Predicate(predicate), wards(["a", "b"])).text == expected
}

test "a key has room for any three conditions on categories, but maybe not for four" {
  names = List.filled_by(4, at => "{"n".repeat(63)}{at}")
  conditions = names.map(name => "{name} like '%-0'")
  expect Question.read(Predicate(conditions[..3].join(" and ")), wards(names)).text.size > 7_000
  expect Question.read(Predicate(conditions.join(" and ")), wards(names)) fails error.Error {
    status: 400,
    ..,
  }
}
