// One axis of a breakdown, which is a list of groups that no possible row passes two of. It's
// worked out from the declared columns, and never from the rows.
import decimal { Unbounded }
import error
import json { Json }
import ./columns { Column, Columns }
import ./keys { Condition, passes }
import ./meaning { could_hold }
import ./overlaps
import ./predicates
import ./questions { Predicate, Question }
import ./values { Code, Span, Values, are_in_order, every_code }

// The most that a breakdown may have, before any are left out.
pub const max_cells = 2_000
const max_listed = 100

// An axis as the analyst sends it. What it says is checked by `Axis.read`, whose refusals have
// their own codes.
pub data AskedAxis {
  column: Text? = none,
  cuts: List<json.Number>? = none,
  groups: List<Predicate>? = none,
}
  where if groups is none { column is not none } else { column is none and cuts is none },
    "must have either a column, with or without cuts, or groups"

pub AskedAxis is Json { null_is_none = false }

// A group has just the conditions that narrow it. A whole key has one for every column, and 2,000
// of those would take more memory than a full server has left for a repeat.
pub data Group { text: Predicate, conditions: List<Condition> }

// With bands, a row's group can be found without trying each one.
type Search = bands(column: Size, spans: List<Span>) | listed

pub type Axis { pub readonly groups: List<Group>, search: Search }
  claim if @search is :bands(column, spans) { are_bands(@groups, column, spans) }

// True if `code` is in the band at this position. Each cut is the lowest code of a band, and
// there's one more band below the first.
spec fn is_in_band(code: Int, cuts: [Code], at: Int) -> Bool {
  0 <= at <= cuts.size
    and (at == 0 or cuts[at - 1] <= code)
    and (at == cuts.size or code < cuts[at])
}

spec fn are_rising(cuts: [Code]) -> Bool {
  every j in 0..cuts.size {
    every i in 0..j { cuts[i] < cuts[j] }
  }
}

// True if the spans divide up all the codes, and each group is one of them in `column`.
spec fn are_bands(groups: [Group], column: Size, spans: [Span]) -> Bool {
  are_in_order(spans)
    and spans.first()?.low == every_code.low
    and spans.last()?.high == every_code.high
    and (every at in 1..spans.size { spans[at - 1].high + 1 == spans[at].low })
    and groups.size == spans.size
    and every at in 0..groups.size { is_band(groups[at], column, spans[at]) }
}

spec fn is_band(group: Group, column: Size, span: Span) -> Bool {
  every row: [Int] {
    passes(row, group.conditions) == (column < row.size and span.low <= row[column] <= span.high)
  }
}

// True if `row` passes at most one of the groups.
pub spec fn Axis.separates(self, row: [Int]) -> Bool {
  every later in 0..@groups.size {
    every earlier in 0..later {
      not (passes(row, @groups[earlier].conditions) and passes(row, @groups[later].conditions))
    }
  }
}

pub spec fn Axis.suits(self, columns: [Column]) -> Bool {
  (every group in @groups {
    every condition in group.conditions { condition.column < columns.size }
  })
    and every row: [Int] {
      if could_hold(columns, row) { @separates(row) }
    }
}

// The position of a group that `row` passes, or the number of groups if it passes none. It
// doesn't branch on the row's values, so that a count's time doesn't tell an analyst which groups
// the rows are in.
pub fn Axis.group_of(self, row: [Code]) -> Size {
  claim if result < @groups.size {
    passes(row, @groups[result].conditions)
  } else {
    result == @groups.size and every group in @groups { not passes(row, group.conditions) }
  }

  if @search is :bands(column, spans) { return values.last_started(spans, row[column]) }
  var found: Size = @groups.size
  for at, group in @groups {
    // The sum below sets `found` to `at` if the row passes, and otherwise leaves it.
    invariant if found < @groups.size {
      passes(row, @groups[found].conditions)
    } else {
      found == @groups.size and every done in 0..at { not passes(row, @groups[done].conditions) }
    }

    found += (at - found) * Int(keys.all_pass(row, group.conditions))
  }

  found
}

pub fn invalid(take reason: error.Sentence) -> error.Error {
  error.bad_request(reason, code: "bad_breakdown")
}

// Fails with 400 if the axis isn't valid for these columns. `number` is what a refusal calls it.
pub fn Axis.read(asked: AskedAxis, number: Int, columns: Columns) -> Axis {
  claim if succeeds { result.suits(columns) }

  if asked.groups is some(listed) { return of_predicates(listed, number, columns) }
  column = columns.find_where(declared => asked.column is some(name) and declared.name() == name)
    else fail invalid("axis {number} names a column that the table doesn't have")
  domain = columns[column].domain()
  cuts = if asked.cuts is some(written) {
    if columns[column] is not :integer(_) {
      fail invalid("axis {number} has cuts, but its column isn't an integer")
    }

    read_cuts(written, number, domain)
  } else {
    check_size(domain.high - domain.low + 1, number)
    List.filled_by(domain.high - domain.low, at => Code(domain.low + at + 1))
  }

  of_bands(column, cuts, columns)
}

// An axis that's too large by itself is refused before its groups are made.
fn check_size(groups: Int, number: Int) {
  if groups > max_cells {
    fail invalid("axis {number} has {groups} groups, and a breakdown can have at most 2,000 cells")
  }
}

fn read_cuts(written: [json.Number], number: Int, domain: Span) -> List<Code> {
  claim if succeeds { are_rising(result) }

  if written.is_empty() { fail invalid("axis {number} needs at least one cut") }
  check_size(written.size + 1, number)
  var cuts = List<Code>()
  for one in written {
    cut = Unbounded.read(one.source)?.int() else fail bad_cut(number, domain)
    if cut <= domain.low or cut > domain.high { fail bad_cut(number, domain) }
    if cuts.last() is some(last) and cut <= last {
      fail invalid("the cuts of axis {number} have to be strictly ascending")
    }

    cuts.push(cut)
  }

  cuts
}

fn bad_cut(number: Int, domain: Span) -> error.Error {
  invalid(
    "the cuts of axis {number} have to be whole, above {domain.low} and at most {domain.high}"
  )
}

fn of_bands(column: Size, cuts: [Code], columns: Columns) -> Axis {
  proved require column < columns.size and are_rising(cuts)

  claim result.suits(columns)
  claim result.groups.size == cuts.size + 1 and every at in 0..result.groups.size {
    every row: [Int] {
      if could_hold(columns, row) {
        passes(row, result.groups[at].conditions) == is_in_band(row[column], cuts, at)
      }
    }
  }

  spans = List.filled_by(cuts.size + 1, at => Span {
    low: if at == 0 { every_code.low } else { cuts[at - 1] },
    high: if at == cuts.size { every_code.high } else { cuts[at] - 1 },
  })

  groups = spans.map(span => band(column, span, columns))
  Axis { groups, search: :bands(column, spans) }
}

fn band(column: Size, span: Span, columns: Columns) -> Group {
  proved require column < columns.size

  claim is_band(result, column, span)
  claim every condition in result.conditions { condition.column == column }

  conditions: List<Condition> = [Condition { column, allowed: Values.of([span]) }]
  key = keys.canonicalize(conditions, predicates.domains_of(columns))
  question = Question.of(key, columns) else panic("a band's key is short")
  Group { text: question.text, conditions }
}

fn of_predicates(listed: [Predicate], number: Int, columns: Columns) -> Axis {
  claim if succeeds { result.suits(columns) }
  claim if succeeds {
    result.groups.size == listed.size and every at in 0..listed.size {
      Question.read(listed[at], columns) returns question
        and stands_for(result.groups[at], question, columns)
    }
  }

  if not (1 <= listed.size <= max_listed) {
    fail invalid("axis {number} has to have 1 to 100 groups")
  }

  asked = listed.map(predicate => Question.read(predicate, columns))
  check_disjoint(asked, number)
  domains = predicates.domains_of(columns)
  groups = asked.map(question => Group {
    text: question.text,
    conditions: question.key.restrictions(domains),
  })

  Axis { groups, search: :listed }
}

spec fn stands_for(group: Group, question: Question, columns: [Column]) -> Bool {
  group.text == question.text and every row: [Int] {
    if could_hold(columns, row) { passes(row, group.conditions) == question.key.selects(row) }
  }
}

fn check_disjoint(groups: [Question], number: Int) {
  claim fails == any later in 0..groups.size {
    any earlier in 0..later {
      any row: [Int] {
        groups[later].key.selects(row) and groups[earlier].key.selects(row)
      }
    }
  }

  for later, group in groups {
    if groups[..later].find_where(other => group.key.meets(other.key)) is some(earlier) {
      fail overlaps.refusal(groups, earlier, later, number)
    }
  }
}
