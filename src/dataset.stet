// The sensitive table. Its rows are private to this module, and no function returns one.
import error
import json
import server/store
import ./breakdowns { Breakdown }
import ./columns { Column, Definition, ValueReader }
import ./keys { Key }
import ./values { Code }

pub type RowId = Text where 1 <= it.size <= 128

// A row as the owner sends it, by the names of its columns.
pub type SentRow = Map<Text, json.Tree>

// A row as it's stored, with a code for each column.
data Row { codes: List<Code> }

pub type Dataset {
  // It's Frozen because every change to the store would otherwise copy it.
  pub readonly definition: Frozen<Definition>? = none,

  // This goes up by one whenever the rows or the columns change.
  version: Int = 0,
  rows: store.Table<Text, Row> = store.Table(),
}

pub Dataset is store.Tables

pub fn Dataset.new() -> Dataset { Dataset {} }

// If rows are added one at a time, the version's number is an exact count. So it's passed around in
// this type, which can't be printed or encoded, and main.stet lists who may take the number out.
pub type Version { changes: Int }

pub fn Version.number(self) -> Int { @changes }

pub fn Dataset.current_version(self) -> Version { Version { changes: @version } }

pub fn Dataset.size(self) -> Size { @rows.size() }

// The exact number of rows that `key` selects, for claims. No code can call this.
pub spec fn Dataset.selected(self, key: Key) -> Int { selected_in(@rows.contents(), key) }

spec fn selected_in(rows: SpecMap<Text, Row>, key: Key) -> Int {
  rows.entry_list().count(entry => key.selects(entry.value.codes))
}

// It reads every row, and takes the same steps whether or not that matches. A request may fail
// after its count, as on a full disk, and an analyst could average any number of those free
// timings. So nothing here may branch on a row's values, or stop early. test/timing.py measures
// that.
pub fn Dataset.count(self, key: Key) -> Size {
  claim result == @selected(key)

  var count = 0

  // These are the rows that the walk has still to give, though not in its order.
  spec var left = @rows.contents()
  for row in @rows.all() {
    invariant every id: Text { left.get(id) == _rest.rows_left().get(id) }
    invariant count + selected_in(left, key) == @selected(key)

    prove left.get(row.key()) == some(row.value())
    prove selected_in(left.without(row.key()), key)
      == selected_in(left, key) - (if key.selects(row.value().codes) { 1 } else { 0 })
    spec left = left.without(row.key())
    count += Int(key.matches(row.value().codes))
  }

  count
}

// The count for each cell. It reads every row just once, and takes the same steps whichever cell
// that's in, so that its time doesn't tell an analyst the counts.
pub fn Dataset.count_cells(self, breakdown: Breakdown) -> List<Size> {
  claim result.size == breakdown.cells.size
  claim every at in 0..result.size { result[at] == @selected(breakdown.cells[at].key) }

  spec cell_keys = breakdown.cells.map(cell => cell.key)

  // The last is for the rows that are in no cell.
  var counts = List<Size>.filled(breakdown.cells.size + 1, 0)
  spec var left = @rows.contents()
  for row in @rows.all() {
    invariant every id: Text { left.get(id) == _rest.rows_left().get(id) }
    invariant counts.size == cell_keys.size + 1 and every at in 0..cell_keys.size {
      counts[at] + selected_in(left, cell_keys[at]) == @selected(cell_keys[at])
    }

    prove left.get(row.key()) == some(row.value())
    prove every key in cell_keys {
      selected_in(left.without(row.key()), key)
        == selected_in(left, key) - (if key.selects(row.value().codes) { 1 } else { 0 })
    }

    spec left = left.without(row.key())
    codes = row.value().codes
    counts[breakdown.cell_of(codes)] += Int(breakdown.predicate.matches(codes))
  }

  counts.truncate(breakdown.cells.size)
  counts
}

// Returns the definition, or fails if there's none yet.
pub fn Dataset.defined(self) -> Frozen<Definition> {
  @definition else fail error.conflict("the owner hasn't defined the table yet", code: "no_table")
}

// A new epsilon alone doesn't make a new version, so the stored answers stay in use.
pub fn Dataset.define(edit self, take definition: Definition) {
  if not (@definition is some(current) and current.columns == definition.columns) {
    if @rows.size() > 0 {
      fail error.conflict("the columns can't change while the table has rows", code: "has_rows")
    }

    @version += 1
  }

  @definition = Frozen.of(definition)
}

spec fn Dataset.has_rows_of(self, other: Dataset) -> Bool {
  every id: Text { @rows.row(id) == other.rows.row(id) }
}

spec fn Row.stands_for(self, sent: SentRow, columns: [Column]) -> Bool {
  @codes.size == columns.size and every at in 0..columns.size {
    sent.get(columns[at].name()) is some(value) and columns[at].stands_for(@codes[at], value)
  }
}

// Adds or replaces the rows of `put`, and removes those of `remove`. If a row is invalid, this
// fails partway, and relies on the store to discard the change.
pub fn Dataset.change_rows(edit self, put: Map<RowId, SentRow>, remove: [RowId]) {
  claim identical(@definition, old @definition) and @rows.has_same_origin(old @rows)
  claim if succeeds {
    @version == old @version + (if @has_rows_of(old self) { 0 } else { 1 })
  }

  // Each row that's put has the values that were sent, and no other is changed unless it's removed.
  claim if succeeds {
    @definition is some(definition) and every id: RowId {
      match put.get(id) {
        some(sent) => @rows.row(id) is some(row) and row.stands_for(sent, definition.columns)
        none => @rows.row(id) == if remove.has(id) { none } else { (old @rows).row(id) }
      }
    }
  }

  columns = @defined().columns
  readers = columns.map(column => ValueReader(column))
  prove readers.map(reader => reader.column) == columns
  var has_changed = false
  for at, id in remove {
    invariant every other: RowId {
      @rows.row(other) == if remove[..at].has(other) { none } else { (old @rows).row(other) }
    }

    invariant has_changed == not @has_rows_of(old self)

    if put.has(id) { fail invalid("put.{id}", "is also being removed") }
    if @rows.has(id) {
      @rows.remove(id)
      has_changed = true
    }
  }

  for id, sent in put {
    invariant has_changed == not @has_rows_of(old self)

    // No id is edited twice, so a later edit can't undo an earlier one.
    invariant every other: RowId {
      if _rest.has(other) { @rows.row(other) == (old @rows).row(other) }
    }

    invariant every other: RowId {
      match put.get(other) {
        some(given) =>
          _rest.has(other) or (@rows.row(other) is some(done) and done.stands_for(given, columns))
        none => @rows.row(other) == if remove.has(other) { none } else { (old @rows).row(other) }
      }
    }

    row = read_row(id, sent, readers)
    if @rows.get(id) != some(row) {
      @rows.put(id, row)
      has_changed = true
    }
  }

  if has_changed { @version += 1 }
}

fn read_row(id: Str, sent: SentRow, readers: [ValueReader]) -> Row {
  claim if succeeds {
    result.stands_for(sent, readers.map(reader => reader.column))
  }

  codes = readers.map(reader => {
    name = reader.column.name()
    value = sent.get(name) else fail invalid("put.{id}.{name}", "is missing")
    reader.code(value) else fail invalid("put.{id}.{name}", "isn't one of the column's values")
  })

  if sent.size > readers.size {
    fail invalid("put.{id}", "has a column that the table doesn't")
  }

  Row { codes }
}

// The field is sent to the owner, but isn't logged, since it has a row's id in it.
fn invalid(field: Str, take reason: error.Sentence) -> error.Error {
  error.with_field(error.bad_request(reason, code: "bad_row"), field)
}

// True if the rows and the columns are as they were `before`, earlier in the same change.
pub fn Dataset.has_same_contents(self, before: Dataset) -> Bool {
  has_same_columns = match (@definition, before.definition) {
    (some(now), some(was)) => now.columns == was.columns
    (now, was) => now is none and was is none
  }

  has_same_columns and @rows.all_changes(before.rows, (_, _, _) => false)
}

// True if the version has gone up by one since `before` if the contents differ, and otherwise not.
pub fn Dataset.version_follows(self, before: Dataset) -> Bool {
  @version == before.version + (if @has_same_contents(before) { 0 } else { 1 })
}
