// Few enough codes that generated spans often touch or overlap.
type Small = Int where -6 <= it <= 6

fn span(a: Code, b: Code) -> Span { Span { low: min(a, b), high: max(a, b) } }

test "spans that touch or overlap are joined, and others aren't" {
  values = Values.of([span(7, 9), span(1, 2), span(3, 3), span(8, 8), span(5, 5)])
  expect values.spans == [span(1, 3), span(5, 5), span(7, 9)]
  expect values.complement(span(2, 12)).spans == [span(4, 4), span(6, 6), span(10, 12)]
}

test "a set and its complement divide the domain" (ends: List<(Small, Small)>, a: Small, b: Small) {
  spans = ends.map(((low, high)) => span(low, high))
  (values, domain) = (Values.of(spans), span(a, b))
  for code in -7..=7 {
    is_listed = spans.any(one => one.low <= code <= one.high)
    expect values.has(code) == is_listed
    expect values.complement(domain).has(code)
      == (domain.low <= code <= domain.high and not is_listed)
  }
}
