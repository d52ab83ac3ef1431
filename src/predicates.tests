import ./samples { patients }

fn key_of(predicate: Str) -> Key { read_key(predicate, patients().columns) }

test "a predicate has the same key in other words" {
  expect key_of(
    each(
      `region = "north" and age > 60`,
      `age > 60 and region = "north" and age > 60`,
      `age >= 61 and region in ('north', 'north')`,
      `60 < age and age > 18 and age < 1e999 and "north" = region`,
      `age > 60.5 and region not in ("south", "east", "west")`,
      "age > 60 and region.position in (0) and not region.position in (3, 1)",
      `not (age <= 60 or region != "north")`,
      `age >= 60 and age != 60 and region starts_with "N" and (smoker or not smoker)`,
      `(age > 60 and age < 90 or age >= 90 or false) and region like "%rth" and true`,
      `region = "north" and age > 60 and smoker or region = "north" and age > 60 and not smoker`,
    )
  ) == key_of(`age > 60 and region = "north"`)
}

test "predicates that nothing can pass have one key, as do those that everything does" {
  expect key_of(each("age > 120", "age = 60.5", "smoker and not smoker", "region in ()"))
    == key_of("false")
  expect key_of(each("age >= -9223372036854775808", "age != 121", "age < 5 or age > 4"))
    == key_of("true")
}

test "a predicate that doesn't suit the table is refused" {
  expect key_of(
    each(
      "",
      "age >",
      "height > 1",
      "^age > 1",
      `age = "old"`,
      "age contains 6",
      "age",
      "age = null",
      "age > 2026-01-01",
      "age = age",
      "1 = 1",
      "visits.any()",
      `region = "nrth"`,
      "region > 1",
      `region in ("north", 1)`,
      "smoker = 1",
      "region.position in (4)",
      "region.position in (-1)",
      "region.position in (0.5)",
      `region.position in ("north")`,
      "region.position > 1",
      "region.size in (1)",
      "age.position in (1)",
      "height.position in (1)",
      "age > 60 or smoker",
      "not (age > 60 and smoker)",
    )
  ) fails error.Error { status: 400, .. }
}

test "a key selects the rows that the filter library says its predicate does" (
  formula: samples.Formula,
) {
  (predicate, columns) = (formula.text(), samples.small().columns)
  key = read_key(predicate, columns) catch e {
    expect formula.has_alternatives(false) and e.reason.contains("differ in only one column")
    return
  }

  expect samples.small_rows().map(row => key.matches(row)) == formula.truth_table()
}
