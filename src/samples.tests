// A table of patients, for the tests of other modules.
import filters
import json
import ./breakdowns { AskedBreakdown }
import ./columns { Columns, Definition }
import ./dataset { SentRow }
import ./values { Code }

pub const patients_json = """
  \{"columns":[\{"type":"integer","name":"age","min":0,"max":120},
  \{"type":"category","name":"region","values":["north","south","east","west"]},
  \{"type":"boolean","name":"smoker"}],"epsilon":0.100}
  """.replace("\n", "")

pub fn patients() -> Definition {
  json.try_decode<Definition>(patients_json) else panic("the sample is valid")
}

pub fn patient(age: Int, region: Str = "north", smokes: Bool = false) -> SentRow {
  row = json.object().put("age", age).put("region", region).put("smoker", smokes).finish()
  json.try_decode<SentRow>(row) else panic("that's an object")
}

// This and the next two return one column of a definition, as JSON.
pub fn integer(name: Str, min: Int, max: Int) -> Text {
  json.object().put("type", "integer").put("name", name).put("min", min).put("max", max).finish()
}

pub fn category(name: Str, labels: List<Text>) -> Text {
  json.object().put("type", "category").put("name", name).put("values", labels).finish()
}

pub fn boolean(name: Str) -> Text {
  json.object().put("type", "boolean").put("name", name).finish()
}

// Each of `columns` is JSON, as is `epsilon`.
pub fn definition_json(columns: [Text], epsilon: Str = "1") -> Text {
  "\{\"columns\":[{columns.join(",")}],\"epsilon\":{epsilon}}"
}

pub fn columns_of(columns: [Text]) -> Columns {
  json.decode<Definition>(definition_json(columns)).columns
}

// The table with ages from 0 to 5, so that a test can try every possible row.
pub fn small() -> Definition {
  json.try_decode<Definition>(patients_json.replace("120", "5")) else panic("the sample is valid")
}

pub fn small_rows() -> List<List<Code>> {
  List.filled_by(6 * 4 * 2, at => [at / 8, at / 2 % 4, at % 2])
}

// The row at this position in `small_rows`, as the owner would send it.
pub fn small_sent_row(at: Int) -> SentRow {
  row = small_rows()[at]
  patient(row[0], Region.all[row[1]].name, row[2] == 1)
}

pub table Operator | sign: Str {
  equal            | "="
  unequal          | "!="
  less             | "<"
  at_most          | "<="
  greater          | ">"
  at_least         | ">="
}

pub type Region = north | south | east | west
pub type Search = contains | starts_with | like
pub type Pattern = Int where 0 <= it < 6
const patterns: List<Text> = ["", "TH", "s", "%st", "_o%", "west"]
pub type Halves = Int where -3 <= it <= 13

// A predicate about the small table, for tests to generate.
pub type Formula =
  | age(Operator, Halves)
  | age_on_right(Operator, Halves)
  | age_in(List<Halves>)
  | region(Operator, Region)
  | region_in(List<Region>)
  | region_on_right(Operator, Region)
  | region_search(Search, Pattern)
  | smoker
  | smoker_compared(Operator, Bool)
  | negated(Formula)
  | all(List<Formula>)
  | any(List<Formula>)

fn number(halves: Halves) -> Text { "{F64(halves) / 2.0}" }

pub fn Formula.text(self) -> Text {
  match self {
    :age(operator, halves) => "age {operator.sign} {number(halves)}"
    :age_on_right(operator, halves) => "{number(halves)} {operator.sign} age"
    :age_in(listed) => "age in ({listed.map(halves => number(halves)).join(", ")})"
    :region(operator, region) => "region {operator.sign} '{region.name}'"
    :region_in(listed) => "region in ({listed.map(region => "'{region.name}'").join(", ")})"
    :region_on_right(operator, region) => "'{region.name}' {operator.sign} region"
    :region_search(search, pattern) => "region {search.name} '{patterns[pattern]}'"
    :smoker => "smoker"
    :smoker_compared(operator, value) => "smoker {operator.sign} {value}"
    :negated(inner) => "not ({inner.text()})"
    :all(parts) => if parts.is_empty() {
      "true"
    } else {
      parts.map(part => "({part.text()})").join(" and ")
    }
    :any(parts) => if parts.is_empty() {
      "false"
    } else {
      parts.map(part => "({part.text()})").join(" or ")
    }
  }
}

// Whether each of `small_rows` passes, according to the filter library.
pub fn Formula.truth_table(self) -> List<Bool> {
  filter = filters.parse(@text())
  small_rows().map(row => {
    record = filters.Record.of_pairs([
      ("age", :int(row[0])),
      ("region", :text(Region.all[row[1]].name)),
      ("smoker", :bool(row[2] == 1)),
    ])
    filter.matches(record) else panic("the record has every field")
  })
}

// True if it has an `or`, or an `and` that's negated. Only those can be refused.
pub fn Formula.has_alternatives(self, is_negated: Bool) -> Bool {
  match self {
    :negated(inner) => inner.has_alternatives(not is_negated)
    :all(parts) =>
      (is_negated and parts.size > 1) or parts.any(part => part.has_alternatives(is_negated))
    :any(parts) =>
      (not is_negated and parts.size > 1) or parts.any(part => part.has_alternatives(is_negated))
    else => false
  }
}

pub type Cut = Int where 1 <= it <= 5
pub type Formulas = List<Formula> where 1 <= it.size <= 3

// An axis of the small table. `peeled` takes from each formula what the earlier ones pass, which
// makes a list whose groups don't overlap.
pub type SmallAxis =
  | ages
  | regions
  | smokers
  | bands(Cut, List<Cut>)
  | listed(Formulas)
  | peeled(Formulas)

pub type SmallAxes = List<SmallAxis> where 1 <= it.size <= 3

// A breakdown of the small table, for tests to generate. Its model goes row by row, and knows
// nothing of keys.
pub data SmallBreakdown { predicate: Formula?, by: SmallAxes }

fn rising(first: Cut, others: [Cut]) -> List<Cut> { Set.of([first] + others).keys().sorted() }

pub fn SmallAxis.groups(self) -> List<Formula> {
  match self {
    :ages => List.filled_by(6, age => Formula.age(:equal, 2 * age))
    :regions => Region.all.map(region => Formula.region(:equal, region))
    :smokers => [:negated(:smoker), :smoker]
    :bands(first, others) => {
      edges: List<Int> = [0] + rising(first, others).map(cut => Int(cut)) + [6]
      List.filled_by(edges.size - 1, at => {
        Formula.all([:age(:at_least, 2 * edges[at]), :age(:less, 2 * edges[at + 1])])
      })
    }
    :listed(formulas) => formulas
    :peeled(formulas) => List.filled_by(formulas.size, at => {
      Formula.all([formulas[at]] + formulas[..at].map(earlier => Formula.negated(earlier)))
    })
  }
}

fn SmallAxis.json(self) -> Text {
  match self {
    :ages => `{"column":"age"}`
    :regions => `{"column":"region"}`
    :smokers => `{"column":"smoker"}`
    :bands(first, others) =>
      json.object().put("column", "age").put("cuts", rising(first, others)).finish()
    :listed(_) | :peeled(_) =>
      json.object().put("groups", @groups().map(group => group.text())).finish()
  }
}

pub fn SmallBreakdown.json(self) -> Text {
  by = "\"by\":[{@by.map(axis => axis.json()).join(",")}]"
  predicate = @predicate else return "\{{by}}"
  "\{\"predicate\":{json.quote(predicate.text())},{by}}"
}

// Returns none if a predicate is too long.
pub fn SmallBreakdown.asked(self) -> AskedBreakdown? { json.try_decode<AskedBreakdown>(@json()) }

// Each cell that a possible row passes, as its predicate and then its groups.
pub fn SmallBreakdown.cells(self) -> List<List<Formula>> {
  var cells: List<List<Formula>> = [[@predicate else :all([])]]
  for axis in @by {
    cells = cells.flat_map(cell => axis.groups().map(group => cell + [group]))
  }

  cells.filter(cell => Formula.all(cell).truth_table().has(true))
}

pub fn SmallBreakdown.overlaps(self) -> Bool {
  @by.any(axis => {
    tables = axis.groups().map(group => group.truth_table())
    List.filled_by(small_rows().size, row => tables.count(passes => passes[row])).any(n => n > 1)
  })
}

// True if its predicate or one of its groups is of a kind that may be refused.
pub fn SmallBreakdown.has_alternatives(self) -> Bool {
  @predicate?.has_alternatives(false) == true
    or @by.any(axis => axis.groups().any(group => group.has_alternatives(false)))
}
