// Which integers pass a comparison with an analyst's number, which may be 60, 60.5 or 1e999.
import decimal { Unbounded }
import filters { Comparison, Value }
import ./values { Span, covers }

// One more than the largest code. All the numbers from here on pass the same codes.
const beyond = 1_000_000_000_000_001

// The side of a comparison's sign that the column is written on.
pub type Side = left | right

// True if `code` compares so with `value`.
pub spec fn compares(code: Int, side: Side, comparison: Comparison, value: Value) -> Bool {
  match value {
    :int(number) => is_true(code, side, comparison, number)
    else => in_halves(value) is some(halves) and is_true(2 * code, side, comparison, halves)
  }
}

// `held` is what the row has, and `number` is what the analyst wrote.
spec fn is_true(held: Int, side: Side, comparison: Comparison, number: Int) -> Bool {
  (left, right) = if side is :left { (held, number) } else { (number, held) }
  match comparison {
    :equal => left == right
    :less => left < right
    :at_most => left <= right
    :greater => left > right
    :at_least => left >= right
    :contains | :starts_with | :like => false
  }
}

pub type Mismatch = not_a_number | only_for_text

// The integers of `domain` that compare so with `value`, as one span or none.
pub fn span_passing(side: Side, comparison: Comparison, value: Value, domain: Span) -> List<Span> {
  claim succeeds
    == (value is (:int(_) | :decimal(_)) and comparison is not (:contains | :starts_with | :like))
  claim if succeeds {
    every code: Int {
      covers(result, code)
        == (domain.low <= code <= domain.high and compares(code, side, comparison, value))
    }
  }

  halves = in_halves(value) else fail Mismatch.not_a_number
  (at_least, above) = (halves.ceil_div(2), halves.floor_div(2) + 1)
  (from, to) = match if side is :left { comparison } else { mirrored(comparison) } {
    :equal => (at_least, above - 1)
    :less => (-beyond, at_least - 1)
    :at_most => (-beyond, above - 1)
    :greater => (above, beyond)
    :at_least => (at_least, beyond)
    :contains | :starts_with | :like => fail Mismatch.only_for_text
  }

  (low, high) = (max(from, domain.low), min(to, domain.high))
  if low <= high { [Span { low, high }] } else { [] }
}

// The comparison that means the same once its sides are swapped, if it compares numbers.
table mirrored(comparison: Comparison) -> Comparison {
  :less     => :greater
  :at_most  => :at_least
  :greater  => :less
  :at_least => :at_most
  else      => comparison
}

// Twice the number, with any fraction taken as a half, since no integer can tell 60.1 from 60.5.
// Returns none if the value isn't a number.
fn in_halves(value: Value) -> Int? {
  match value {
    :int(number) => 2 * number.clamp(-beyond, beyond)
    :decimal(number) => decimal_in_halves(number)
    else => none
  }
}

// A search needs no arithmetic on a number that may have thousands of digits.
fn decimal_in_halves(number: Unbounded) -> Int {
  // It's the integer that equals the number, or else it's between the two that are either side of
  // it.
  claim -2 * beyond - 1 <= result <= 2 * beyond
  spec floor = result.floor_div(2)
  spec ceiling = result.ceil_div(2)
  claim if floor == ceiling {
    order(floor, number) == 0
  } else {
    (floor < -beyond or order(floor, number) < 0)
      and (ceiling == beyond or order(ceiling, number) > 0)
  }

  var low = -beyond, high = beyond
  while low < high {
    // The number's ceiling is from `low` to `high`.
    invariant low == -beyond or order(low - 1, number) < 0
    invariant high == beyond or order(high, number) >= 0

    middle = low + (high - low) / 2
    if order(middle, number) >= 0 { high = middle } else { low = middle + 1 }
  }

  if order(low, number) == 0 { 2 * low } else { 2 * low - 1 }
}

// Negative, zero or positive as `whole` is less than, equal to or greater than `number`.
fn order(whole: Int, number: Unbounded) -> Int { Unbounded.of_int(whole).compare(number) }
