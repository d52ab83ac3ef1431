// A breakdown is many questions, called cells, that no possible row passes two of. That's why they
// can share one charge. It's worked out from the declared columns, and never from the rows.
import decimal { Unbounded }
import json { Json }
import ./axes { AskedAxis, Axis, invalid, max_cells }
import ./columns { Columns }
import ./grid { Grid }
import ./keys { Key, passes }
import ./meaning { could_hold }
import ./predicates
import ./questions { Predicate, Question }
import ./values { Code }

const max_axes = 3
const max_key_bytes = 1_000_000

pub data AskedBreakdown {
  predicate: Predicate = "true",
  by: List<AskedAxis>,
  min_size: json.Number? = none,
}

pub AskedBreakdown is Json { null_is_none = false }

// The lowest noisy count that a reply shows. It has no say in which cells are answered.
pub type MinSize = Int where 1 <= it <= 1_000_000_000

// `picks` has the position of the cell's group in each axis. Only claims use `key`, since 2,000
// keys would take more memory than a full server has left for a repeat.
pub data Cell { picks: List<Size>, text: Predicate, key: ProofOnly<Key> }

pub type Breakdown {
  pub readonly predicate: Key,
  pub readonly axes: List<Axis>,
  pub readonly cells: List<Cell>,
  pub readonly min_size: MinSize?,
  grid: Grid,
}
  claim are_disjoint(@cells) and have_own_texts(@cells)
  claim every cell in @cells { are_picks(cell.picks, @axes) }
  claim @grid.group_counts.size == @axes.size
    and every at in 0..@axes.size { @grid.group_counts[at] == @axes[at].groups.size }
  claim @grid.listed.size == @cells.size and every at in 0..@cells.size {
    @grid.listed[at] == @cells[at].picks and every row: [Int] {
      @cells[at].key.selects(row)
        == (@predicate.selects(row) and is_in_groups(row, @axes, @cells[at].picks))
    }
  }
  claim every row: [Int] {
    if @predicate.selects(row) {
      every axis in @axes { axis.separates(row) }
    }
  }

// True if no row passes two of the cells.
spec fn are_disjoint(cells: [Cell]) -> Bool {
  every j in 0..cells.size {
    every i in 0..j {
      every row: [Int] {
        not (cells[i].key.selects(row) and cells[j].key.selects(row))
      }
    }
  }
}

spec fn have_own_texts(cells: [Cell]) -> Bool {
  every j in 0..cells.size {
    every i in 0..j { cells[i].text != cells[j].text }
  }
}

spec fn have_own_picks(cells: [Cell]) -> Bool {
  every j in 0..cells.size {
    every i in 0..j { cells[i].picks != cells[j].picks }
  }
}

spec fn are_picks(picks: [Size], by: [Axis]) -> Bool {
  picks.size == by.size and every at in 0..by.size { picks[at] < by[at].groups.size }
}

// True if `row` passes the group that's picked from each axis.
spec fn is_in_groups(row: [Int], by: [Axis], picks: [Size]) -> Bool {
  are_picks(picks, by)
    and every at in 0..by.size { passes(row, by[at].groups[picks[at]].conditions) }
}

// True if the cells are just the questions "the predicate and these groups" that a possible row
// could pass.
spec fn are_cells_of(cells: [Cell], predicate: Key, by: [Axis], columns: Columns) -> Bool {
  (every cell in cells { is_cell_of(cell, predicate, by, columns) }) and every picks: List<Size> {
    every row: [Int] {
      if could_hold(columns, row) and predicate.selects(row) and is_in_groups(row, by, picks) {
        any cell in cells { cell.picks == picks }
      }
    }
  }
}

spec fn is_cell_of(cell: Cell, predicate: Key, by: [Axis], columns: Columns) -> Bool {
  (any row: [Int] { cell.key.selects(row) }) and every row: [Int] {
    cell.key.selects(row)
      == (could_hold(columns, row) and predicate.selects(row) and is_in_groups(row, by, cell.picks))
  }
}

// The position of the cell whose groups `row` passes, or the number of cells if there's none. The
// row is in that cell if it passes the predicate too.
pub fn Breakdown.cell_of(self, row: [Code]) -> Size {
  claim result <= @cells.size and every at in 0..@cells.size {
    @cells[at].key.selects(row) == (result == at and @predicate.selects(row))
  }

  @grid.find(@axes.map(axis => axis.group_of(row)))
}

// Fails with 400 if the breakdown isn't valid for these columns.
pub fn Breakdown.read(asked: AskedBreakdown, columns: Columns) -> Breakdown {
  claim if succeeds {
    Question.read(asked.predicate, columns) returns read
      and are_cells_of(result.cells, read.key, result.axes, columns)
  }

  claim if succeeds {
    match asked.min_size {
      some(written) =>
        result.min_size is some(size) and Unbounded.read(written.source)?.int() == size
      none => result.min_size is none
    }
  }

  min_size = asked.min_size.map(written => read_min_size(written))
  if not (1 <= asked.by.size <= max_axes) { fail invalid("a breakdown has to have 1 to 3 axes") }
  predicate = Question.read(asked.predicate, columns)
  by = List.filled_by(asked.by.size, at => Axis.read(asked.by[at], at + 1, columns))
  var size = 1
  for axis in by { size *= axis.groups.size }
  if size > max_cells {
    fail invalid("the breakdown has {size} cells, and can have at most 2,000")
  }

  cells = cells_of(predicate.key, by, columns)
  grid = Grid(by.map(axis => axis.groups.size), cells.map(cell => cell.picks))
  Breakdown { predicate: predicate.key, axes: by, cells, min_size, grid }
}

fn read_min_size(written: json.Number) -> MinSize {
  if Unbounded.read(written.source)?.int() is some(whole) and MinSize.of(whole) is some(size) {
    return size
  }

  fail invalid("min_size has to be a whole number from 1 to 1,000,000,000")
}

// The keys are measured as they're made, since all of them together could fill a request's memory.
fn cells_of(predicate: Key, by: [Axis], columns: Columns) -> List<Cell> {
  proved require predicate.allowed.size == columns.size and every axis in by { axis.suits(columns) }

  claim if succeeds { are_cells_of(result, predicate, by, columns) }
  claim if succeeds {
    are_disjoint(result) and have_own_texts(result) and have_own_picks(result)
  }

  var cells = List<Cell>(), key_bytes = 0
  every_pick = combinations(by).keys()
  for done, picks in every_pick {
    invariant every cell in cells {
      is_cell_of(cell, predicate, by, columns) and every_pick[..done].has(cell.picks)
    }

    invariant every cell in cells {
      predicates.read_key(cell.text, columns) returns read_back and read_back == cell.key
    }

    invariant every earlier in every_pick[..done] {
      every row: [Int] {
        if could_hold(columns, row) and predicate.selects(row) and is_in_groups(row, by, earlier) {
          any cell in cells { cell.picks == earlier }
        }
      }
    }

    invariant are_disjoint(cells) and have_own_texts(cells) and have_own_picks(cells)

    key = cell_key(predicate, by, picks, columns)
    if key.is_impossible() { continue }
    question =
      Question.of(key, columns) else fail invalid("a cell's key would have over 8,000 bytes")
    key_bytes += question.text.size + group_texts(by, picks).sum(text => text.size)
    if key_bytes > max_key_bytes {
      fail invalid("the reply would have over 1,000,000 bytes of keys")
    }

    prove every cell in cells {
      every row: [Int] { not (cell.key.selects(row) and question.key.selects(row)) }
    } by {
      picks_follow_from_row(by, cell.picks, picks)
    }

    cells.push(Cell { picks, text: question.text, key: proof_only(question.key) })
  }

  cells
}

// Each way to pick one group from each axis, with the last axis changing fastest.
fn combinations(by: [Axis]) -> Set<List<Size>> {
  claim every picks: List<Size> { result.has(picks) == are_picks(picks, by) }

  var so_far = Set<List<Size>>.of([[]])
  for at, axis in by {
    invariant every picks: List<Size> { so_far.has(picks) == are_picks(picks, by[..at]) }

    so_far = with_next_pick(so_far, axis.groups.size)
  }

  so_far
}

fn with_next_pick(shorter: Set<List<Size>>, groups: Size) -> Set<List<Size>> {
  claim every picks: List<Size> {
    result.has(picks)
      == (picks.last() is some(last) and last < groups and shorter.has(picks[..picks.size - 1]))
  }

  var longer = Set<List<Size>>()
  for earlier in shorter {
    invariant every picks: List<Size> {
      longer.has(picks)
        == (picks.last() is some(last)
          and last < groups
          and shorter.has(picks[..picks.size - 1])
          and not _rest.has(picks[..picks.size - 1]))
    }

    spec was = longer
    for pick in 0..groups {
      invariant every picks: List<Size> {
        longer.has(picks)
          == (was.has(picks)
            or (picks.last() is some(last) and last < pick and picks[..picks.size - 1] == earlier))
      }

      longer.add(copy earlier + [pick])
    }
  }

  longer
}

fn cell_key(predicate: Key, by: [Axis], picks: [Size], columns: Columns) -> Key {
  proved require predicate.allowed.size == columns.size and every axis in by { axis.suits(columns) }
  proved require are_picks(picks, by)

  claim every row: [Int] {
    result.selects(row)
      == (could_hold(columns, row) and predicate.selects(row) and is_in_groups(row, by, picks))
  }

  var conditions = predicate.conditions()
  for at, axis in by {
    invariant every row: [Int] {
      if row.size == columns.size {
        passes(row, conditions)
          == (predicate.selects(row)
            and every done in 0..at { passes(row, by[done].groups[picks[done]].conditions) })
      }
    }

    conditions.extend(axis.groups[picks[at]].conditions)
  }

  keys.canonicalize(conditions, predicates.domains_of(columns))
}

// Each picked group's own key, in the order of the axes.
pub fn group_texts(by: [Axis], picks: [Size]) -> List<Predicate> {
  List.filled_by(by.size, at => by[at].groups[picks[at]].text)
}

proof fn picks_follow_from_row(by: [Axis], a: List<Size>, b: List<Size>) {
  claim every row: [Int] {
    if (every axis in by { axis.separates(row) })
        and is_in_groups(row, by, a)
        and is_in_groups(row, by, b) {
      a == b
    }
  }
}
