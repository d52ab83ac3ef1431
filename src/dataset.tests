import ./predicates
import ./samples { patient, patients }

fn with_one_patient() -> Dataset {
  var dataset = Dataset()
  dataset.define(patients())
  dataset.change_rows(Map.of_pairs([("p1", patient(70))]), [])
  dataset
}

test "only a real change makes a new version" {
  var dataset = with_one_patient()
  first = dataset.version
  dataset.change_rows(Map.of_pairs([("p1", patient(70))]), ["unknown"])
  dataset.define(Definition { ..patients(), epsilon: 1 })
  expect dataset.version == first

  dataset.change_rows(Map.of_pairs([("p1", patient(71)), ("p2", patient(5))]), [])
  expect dataset.version == first + 1 and dataset.size() == 2
  dataset.change_rows(Map(), ["p1", "p1"])
  expect dataset.version == first + 2 and dataset.size() == 1
}

test "the columns can change only while there are no rows" {
  var dataset = with_one_patient()
  expect dataset.define(samples.small()) fails error.Error { status: 409, .. }
  dataset.change_rows(Map(), ["p1"])
  emptied = dataset.version
  dataset.define(samples.small())
  expect dataset.version == emptied + 1
}

test "a row has to have just the table's columns, each with one of its values" {
  sent = json.decode<SentRow>(
    each(
      `{"age":121,"region":"north","smoker":true}`,
      `{"age":-1,"region":"north","smoker":true}`,
      `{"age":1.5,"region":"north","smoker":true}`,
      `{"age":null,"region":"north","smoker":true}`,
      `{"age":1,"region":"North","smoker":true}`,
      `{"age":1,"region":"north","smoker":1}`,
      `{"age":1,"region":"north"}`,
      `{"age":1,"region":"north","smoker":true,"height":2}`,
    )
  )

  var dataset = with_one_patient()
  expect dataset.change_rows(Map.of_pairs([("p2", sent)]), []) fails error.Error { status: 400, .. }
}

type Age = Int where 0 <= it <= 120

test "a count is of each id's latest row" (changes: List<(u8, Age?)>, limit: Age) {
  var dataset = Dataset(), ages = Map<u8, Int>()
  dataset.define(patients())
  for (id, change) in changes {
    if change is some(age) {
      dataset.change_rows(Map.of_pairs([("{id}", patient(age))]), [])
      ages[id] = age
    } else {
      dataset.change_rows(Map(), ["{id}"])
      _ = ages.swap_remove(id)
    }
  }

  key = predicates.read_key("age > {limit}", patients().columns)
  expect dataset.count(key) == ages.count((_, age) => age > limit)
}

type Id = Int where 0 <= it < 12
type SmallRow = Int where 0 <= it < 48  // a position in `samples.small_rows`
type SmallBatch = List<(Id, SmallRow?)>

// The model has no codes or keys. It asks the filter library about each row's values.
test "a count over all the columns is of the rows that the filter library passes" (
  batches: List<SmallBatch>,
  formula: samples.Formula,
) {
  var dataset = Dataset(), model = Map<Id, SmallRow>()
  dataset.define(samples.small())
  for batch in batches {
    (was, version) = (copy model, dataset.version)
    var put = Map<RowId, SentRow>(), remove = List<RowId>()
    for id, change in Map.of_pairs(batch) {
      if change is some(row) {
        put["{id}"] = samples.small_sent_row(row)
        model[id] = row
      } else {
        remove.push("{id}")
        _ = model.swap_remove(id)
      }
    }

    dataset.change_rows(put, remove)
    expect (dataset.version == version) == (model == was)
  }

  // predicates.tests has the ones that are refused.
  key = predicates.read_key(formula.text(), samples.small().columns) catch _ { return }
  passes = formula.truth_table()
  expect dataset.count(key) == model.count((_, row) => passes[row])
}

// It has one copy of the first of `samples.small_rows`, two of the second, and so on.
fn with_every_row() -> Dataset {
  var dataset = Dataset()
  dataset.define(samples.small())
  for at in 0..samples.small_rows().size {
    copies = List.filled_by(at + 1, n => (RowId("{at}-{n}"), samples.small_sent_row(at)))
    dataset.change_rows(Map.of_pairs(copies), [])
  }

  dataset
}

test "each possible row is counted by its own values, and by no others" {
  dataset = with_every_row()
  for at, row in samples.small_rows() {
    region = samples.Region.all[row[1]].name
    predicate = "age = {row[0]} and region = '{region}' and smoker = {row[2] == 1}"
    expect dataset.count(predicates.read_key(predicate, samples.small().columns)) == at + 1
  }
}

test "each cell's count is of the rows that the filter library passes" (
  small: samples.SmallBreakdown,
) {
  // breakdowns.tests has the ones that are refused.
  breakdown = Breakdown.read(small.asked() else return, samples.small().columns) catch _ { return }
  expect with_every_row().count_cells(breakdown) == small.cells().map(cell => {
    passes = samples.Formula.all(cell).truth_table()
    Size(List.filled_by(passes.size, at => if passes[at] { at + 1 } else { 0 }).sum())
  })
}

// Different pairs of these groups are told apart by different columns, and some rows are in none.
test "listed groups are counted as they would be alone, in any order" {
  var groups: List<Text> = [
    "age < 2 and smoker",
    "age in (2, 4) and region = 'north'",
    "region in ('south', 'west') and not smoker",
    "false",
    "age in (3, 5) and smoker",
  ]

  groups.swap(0, each(0..5))
  groups.swap(4, each(0..5))
  (dataset, columns) = (with_every_row(), samples.small().columns)
  body = "\{\"by\":[{json.object().put("groups", groups).finish()}]}"
  expect dataset.count_cells(Breakdown.read(json.decode<breakdowns.AskedBreakdown>(body), columns))
    == groups
      .filter(group => group != "false")
      .map(group => dataset.count(predicates.read_key(group, columns)))
}
