import ./samples { Formula, patients }

fn groups_of(axis: Str) -> List<Text> {
  Axis.read(json.decode<AskedAxis>(axis), 1, patients().columns).groups.map(group => "{group.text}")
}

test "a column has a group for each value, in its declared order" {
  expect groups_of(`{"column":"region"}`)
    == [`region = "north"`, `region = "south"`, `region = "east"`, `region = "west"`]
  expect groups_of(`{"column":"smoker"}`) == ["smoker = false", "smoker = true"]
  expect groups_of(`{"column":"age"}`) == List.filled_by(121, age => "age = {age}")
}

test "each cut starts a band" {
  cuts = each("18,65", "18.0,6.5e1")
  expect groups_of("\{\"column\":\"age\",\"cuts\":[{cuts}]}")
    == ["age <= 17", "age >= 18 and age <= 64", "age >= 65"]
  expect groups_of(`{"column":"age","cuts":[1,120]}`)
    == ["age = 0", "not (age in (0, 120))", "age = 120"]
}

test "listed groups keep their order, and needn't cover everyone or anyone" {
  expect groups_of(`{"groups":["smoker","not smoker and age > 60","age > 200","false"]}`)
    == ["smoker = true", "age >= 61 and smoker = false", "false", "false"]
}

test "cuts have to be whole, ascending and inside the column's range" {
  cuts = each("65,18", "18,18", "0", "121", "", "18.5", "1e30", "1e99999999999999999999", "-1,18")
  expect groups_of("\{\"column\":\"age\",\"cuts\":[{cuts}]}") fails error.Error {
    code: "bad_breakdown",
    ..,
  }
}

test "an axis that doesn't suit the table is refused" {
  (axis, code) = each(
    (`{"column":"height"}`, "bad_breakdown"),
    (`{"column":"region","cuts":[1]}`, "bad_breakdown"),
    (`{"column":"smoker","cuts":[1]}`, "bad_breakdown"),
    (`{"groups":[]}`, "bad_breakdown"),
    (`{"groups":["age > 60 or smoker"]}`, "bad_predicate"),
    (`{"groups":["age >= 65","smoker"]}`, "overlapping_groups"),
    (`{"groups":["age < 5","age = 9","age in (4, 7)"]}`, "overlapping_groups"),
  )

  expect groups_of(axis) fails error.Error { status: 400, code: code, .. }
}

test "a list may have 100 groups" {
  ages = List.filled_by(101, age => "age = {age}")
  expect groups_of(json.object().put("groups", ages[..100]).finish()) == ages[..100]
  expect groups_of(json.object().put("groups", ages).finish()) fails error.Error {
    code: "bad_breakdown",
    ..,
  }
}

test "an axis has to be in one of the three forms" {
  axis = each(
    `{}`,
    `{"cuts":[18]}`,
    `{"column":"age","groups":["true"]}`,
    `{"groups":["true"],"cuts":[18]}`,
    `{"column":"age","cuts":null}`,
    `{"column":"age","cuts":["18"]}`,
  )

  expect json.try_decode<AskedAxis>(axis) is none
}

test "two groups are refused exactly when the filter library passes a row for both" (
  first: Formula,
  second: Formula,
) {
  columns = samples.small().columns
  listed = [first, second].filter_map(formula => Predicate.of(formula.text()))

  // predicates.tests has the ones that are refused.
  for predicate in listed {
    _ = Question.read(predicate, columns) catch _ { return }
  }

  if listed.size < 2 { return }
  (a, b) = (first.truth_table(), second.truth_table())
  asked = AskedAxis { groups: listed }
  if List.filled_by(a.size, row => a[row] and b[row]).has(true) {
    expect Axis.read(asked, 1, columns) fails error.Error { code: "overlapping_groups", .. }
  } else {
    expect Axis.read(asked, 1, columns).groups.size == 2
  }
}
