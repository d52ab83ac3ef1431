const domains = [Span { low: 0, high: 120 }, Span { low: 0, high: 3 }]

fn between(column: Size, low: Code, high: Code) -> Condition {
  Condition { column, allowed: Values.of([Span { low, high }]) }
}

test "reordered, repeated and redundant conditions have one key" {
  (over_sixty, north) = (between(0, 61, 999), between(1, 2, 2))
  key = canonicalize([over_sixty, north], domains)
  expect canonicalize([north, over_sixty, north], domains) == key
  expect canonicalize([between(0, 18, 120), north, over_sixty], domains) == key
  expect canonicalize(key.conditions(), domains) == key
  expect canonicalize([between(0, 60, 999), north], domains) != key
  expect key.matches([61, 2]) and not key.matches([60, 2]) and not key.matches([61, 3])
}

test "contradictions share a key, and so do conditions that every row passes" {
  expect canonicalize([between(0, 0, 9), between(0, 10, 19)], domains)
    == canonicalize([between(1, 4, 9)], domains)
  expect canonicalize([between(0, -5, 120)], domains) == canonicalize([], domains)
}
