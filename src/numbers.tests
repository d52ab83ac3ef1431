// The proofs take the decimal library's order on trust, so these try it at the edges.
import ./values { Code }

const widest = Span { low: 1 - beyond, high: beyond - 1 }

fn decimal(text: Str) -> Value { :decimal(Unbounded.read(text) else panic("that's a number")) }

test "a decimal falls between the right integers" {
  (text, floor, ceiling) = each(
    ("60.5", 60, 61),
    ("60.0", 60, 60),
    ("6e1", 60, 60),
    ("60.00000000000000000000001", 60, 61),
    ("59.99999999999999999999999", 59, 60),
    ("-60.5", -61, -60),
    ("-0.0", 0, 0),
    ("1e-999", 0, 1),
    ("-1e-999", -1, 0),
    ("999999999999999.5", 999_999_999_999_999, 1_000_000_000_000_000),
    ("-1e15", -1_000_000_000_000_000, -1_000_000_000_000_000),
  )

  expect span_passing(:left, :at_most, decimal(text), widest) == [Span { ..widest, high: floor }]
  expect span_passing(:left, :at_least, decimal(text), widest) == [Span { ..widest, low: ceiling }]
}

test "a number past every code is on one side of them all" {
  size = each("1000000000000000.5", "1000000000000001", "9223372036854775808", "1e999")
  for (value, side) in [(decimal(size), Side.left), (decimal("-{size}"), Side.right)] {
    expect span_passing(side, :less, value, widest) == [widest]
    expect span_passing(side, :at_least, value, widest).is_empty()
  }
}

type Places = Int where 0 <= it <= 3

test "a decimal compares as its digits do" (digits: Code, places: Places) {
  (value, scale) = (decimal("{digits}e-{places}"), 10.pow(places))
  expect span_passing(:left, :at_most, value, widest)
    == [Span { ..widest, high: digits.floor_div(scale) }]
  expect span_passing(:left, :at_least, value, widest)
    == [Span { ..widest, low: digits.ceil_div(scale) }]
}
