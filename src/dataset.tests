import ./predicates
import ./samples { patient, patients }

fn with_one_patient() -> Dataset {
  var dataset = Dataset()
  dataset.define(patients())
  dataset.change_rows(Map.of_pairs([("p1", patient(70))]), [])
  dataset
}

test "only a real change makes a new version" {
  var dataset = with_one_patient()
  first = dataset.version
  dataset.change_rows(Map.of_pairs([("p1", patient(70))]), ["unknown"])
  dataset.define(Definition { ..patients(), epsilon: 1 })
  expect dataset.version == first

  dataset.change_rows(Map.of_pairs([("p1", patient(71)), ("p2", patient(5))]), [])
  expect dataset.version == first + 1 and dataset.size() == 2
  dataset.change_rows(Map(), ["p1", "p1"])
  expect dataset.version == first + 2 and dataset.size() == 1
}

test "the columns can change only while there are no rows" {
  var dataset = with_one_patient()
  expect dataset.define(samples.small()) fails error.Error { status: 409, .. }
  dataset.change_rows(Map(), ["p1"])
  emptied = dataset.version
  dataset.define(samples.small())
  expect dataset.version == emptied + 1
}

test "a row has to have just the table's columns, each with one of its values" {
  cells = json.decode<Cells>(
    each(
      `{"age":121,"region":"north","smoker":true}`,
      `{"age":-1,"region":"north","smoker":true}`,
      `{"age":1.5,"region":"north","smoker":true}`,
      `{"age":null,"region":"north","smoker":true}`,
      `{"age":1,"region":"North","smoker":true}`,
      `{"age":1,"region":"north","smoker":1}`,
      `{"age":1,"region":"north"}`,
      `{"age":1,"region":"north","smoker":true,"height":2}`,
    )
  )

  var dataset = with_one_patient()
  expect dataset.change_rows(Map.of_pairs([("p2", cells)]), []) fails error.Error {
    status: 400,
    ..,
  }
}

type Age = Int where 0 <= it <= 120

test "a count is of each id's latest row" (changes: List<(u8, Age?)>, limit: Age) {
  var dataset = Dataset(), ages = Map<u8, Int>()
  dataset.define(patients())
  for (id, change) in changes {
    if change is some(age) {
      dataset.change_rows(Map.of_pairs([("{id}", patient(age))]), [])
      ages[id] = age
    } else {
      dataset.change_rows(Map(), ["{id}"])
      _ = ages.swap_remove(id)
    }
  }

  key = predicates.read_key("age > {limit}", patients().columns)
  expect dataset.count(key) == ages.count((_, age) => age > limit)
}
