// A breakdown is many questions, called cells, that no possible row passes two of. That's why they
// can share one charge. It's worked out from the declared columns, and never from the rows.
import json { Json }
import ./axes { AskedAxis, Axis, invalid, max_cells }
import ./columns { Columns }
import ./keys { Key }
import ./predicates
import ./questions { Predicate, Question }
import ./values { Code }

const max_axes = 3
const max_key_bytes = 1_000_000

pub data AskedBreakdown { predicate: Predicate = "true", by: List<AskedAxis> }
pub AskedBreakdown is Json

// `picks` has the position of the cell's group in each axis.
pub data Cell { picks: List<Size>, question: Question }

pub type Breakdown {
  pub readonly axes: List<Axis>,
  pub readonly cells: List<Cell>,
  positions: Map<List<Size>, Size>,  // of the cells, by their picks
}

// The position of the cell that `row` passes, if there is one.
pub fn Breakdown.cell_of(self, row: [Code]) -> Size? {
  at = try @positions.get(@axes.map(axis => axis.candidate(row)))
  if @cells[at].question.key.matches(row) { at } else { none }
}

// Fails with 400 if the breakdown isn't valid for these columns.
pub fn Breakdown.read(asked: AskedBreakdown, columns: Columns) -> Breakdown {
  if not (1 <= asked.by.size <= max_axes) { fail invalid("a breakdown has to have 1 to 3 axes") }
  predicate = Question.read(asked.predicate, columns)
  by = List.filled_by(asked.by.size, at => Axis.read(asked.by[at], at + 1, columns))
  var size = 1
  for axis in by { size *= axis.groups.size }
  if size > max_cells {
    fail invalid("the breakdown has {size} cells, and can have at most 2,000")
  }

  cells = cells_of(predicate.key, by, columns)
  var positions = Map<List<Size>, Size>()
  for at, cell in cells { positions[cell.picks] = at }
  Breakdown { axes: by, cells, positions }
}

// The keys are measured as they're made, since all of them together could fill a request's memory.
fn cells_of(predicate: Key, by: [Axis], columns: Columns) -> List<Cell> {
  var cells = List<Cell>(), key_bytes = 0
  for picks in combinations(by) {
    key = cell_key(predicate, by, picks, columns)
    if key.is_impossible() { continue }
    question =
      Question.of(key, columns) else fail invalid("a cell's key would have over 8,000 bytes")
    key_bytes += question.text.size + group_texts(by, picks).sum(text => text.size)
    if key_bytes > max_key_bytes {
      fail invalid("the reply would have over 1,000,000 bytes of keys")
    }

    cells.push(Cell { picks, question })
  }

  cells
}

// Each way to pick one group from each axis, with the last axis changing fastest.
fn combinations(by: [Axis]) -> List<List<Size>> {
  last = by.last() else return [[]]
  combinations(by[..by.size - 1])
    .flat_map(earlier => List.filled_by(last.groups.size, pick => earlier + [pick]))
}

fn cell_key(predicate: Key, by: [Axis], picks: [Size], columns: Columns) -> Key {
  var conditions = predicate.conditions()
  for at, axis in by { conditions.append(axis.groups[picks[at]].key.conditions()) }
  keys.canonicalize(conditions, predicates.domains_of(columns))
}

// Each picked group's own key, in the order of the axes.
pub fn group_texts(by: [Axis], picks: [Size]) -> List<Predicate> {
  List.filled_by(by.size, at => by[at].groups[picks[at]].text)
}
