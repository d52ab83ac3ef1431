import json
import ./columns { Definition }
import ./samples { category, patients }

fn columns_of(column: Str) -> Columns {
  json.decode<Definition>("\{\"epsilon\":1,\"columns\":[{column}]}").columns
}

// Answers are stored under these texts, so they have to stay the same in later releases.
test "how keys are written" {
  (predicate, expected) = each(
    (
      `smoker and region = 'north' and age > 60`,
      `age >= 61 and region = "north" and smoker = true`,
    ),
    ("age < 18 and not smoker", "age <= 17 and smoker = false"),
    ("age < 65 and age > 17", "age >= 18 and age <= 64"),
    ("age > 64 or age < 18", "(age <= 17 or age >= 65)"),
    ("age in (9, 7, 2, 3, 1)", "(age in (7, 9) or age >= 1 and age <= 3)"),
    ("age != 30", "not (age = 30)"),
    (`region in ("west", "north")`, `region in ("north", "west")`),
    (`region != "east"`, `not (region = "east")`),
    ("age > 200 and smoker", "false"),
    ("age >= 0", "true"),
  )

  expect Question.read(predicate, patients().columns).text == expected
}

test "a key's text is its own key" (formula: samples.Formula) {
  columns = samples.small().columns

  // predicates.tests has these.
  _ = predicates.read_key(formula.text(), columns) catch _ { return }
  question = Question.read(Predicate.of(formula.text()) else return, columns)
  expect Question.read(question.text, columns) == question
}

test "names that look like operators, and labels with quotes, read back" {
  name = each("and", "or", "in", "like", "contains", "starts_with", "any")
  columns = columns_of(
    category(name, [`a"b`, `a\`, "a'é", "b", "c", "d"]) + `,{"type":"boolean","name":"x"}`
  )
  expect Question.read("x and `{name}` starts_with 'a'", columns).text
    == `not (` + name + ` in ("b", "c", "d")) and x = true`
  expect Question.read("`{name}` in ('a\"b', 'a\\\\')", columns).text
    == name + ` in ("a\"b", "a\\")`
}

test "a short predicate whose key would be too long is refused" {
  labels = List.filled_by(1_000, at => "{at.zero_pad(30)}-{at % 2}")
  expect Question.read(`ward like "%-0"`, columns_of(category("ward", labels))) fails error.Error {
    status: 400,
    ..,
  }
}
