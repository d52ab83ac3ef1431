// Sets of a column's values. Each set has just one form, which is why `age > 60` and `age >= 61`
// end up the same.

// A value in a row: a number, or a position in a column's list of values. Any JSON reader can hold
// these exactly.
pub type Code = Int where -1_000_000_000_000_000 <= it <= 1_000_000_000_000_000

// The codes from `low` to `high`, including both.
pub data Span { low: Code, high: Code } where low <= high

pub const every_code = Span { low: -1_000_000_000_000_000, high: 1_000_000_000_000_000 }

pub spec fn covers(spans: [Span], code: Int) -> Bool {
  any span in spans { span.low <= code <= span.high }
}

// True if the spans rise, and no two of them overlap or touch.
spec fn are_apart(spans: [Span]) -> Bool {
  every j in 0..spans.size {
    every i in 0..j { spans[i].high + 1 < spans[j].low }
  }
}

// True if the spans rise, and no two of them overlap.
pub spec fn are_in_order(spans: [Span]) -> Bool {
  every j in 0..spans.size {
    every i in 0..j { spans[i].high < spans[j].low }
  }
}

pub type Values { pub readonly spans: List<Span> }
  claim are_apart(@spans)

pub fn Values.empty() -> Values {
  claim result.spans.is_empty()

  Values { spans: [] }
}

// The codes that are in any of `spans`, which may overlap and come in any order.
pub fn Values.of(spans: [Span]) -> Values {
  claim every code: Int { covers(result.spans, code) == covers(spans, code) }

  rising = spans.sorted_by(span => span.low)
  var merged = List<Span>()
  for at, span in rising {
    invariant every code: Int { covers(merged, code) == covers(rising[..at], code) }
    invariant every done in merged {
      every i in at..rising.size { done.low <= rising[i].low }
    }

    if merged.last() is some(last) and span.low <= last.high + 1 {
      merged[merged.size - 1] = Span { low: last.low, high: max(last.high, span.high) }
    } else {
      merged.push(span)
    }
  }

  Values { spans: merged }
}

// The position of the last span that starts at or below `code`, or 0 if none does. Unlike
// `partition_point`, it takes the same steps for every code, so that a count's time doesn't tell an
// analyst what the rows hold.
pub inline fn last_started(spans: [Span], code: Code) -> Size {
  require not spans.is_empty()
  proved require are_in_order(spans)

  claim result < spans.size and (result == 0 or spans[result].low <= code)
  claim every later in result + 1..spans.size { code < spans[later].low }

  var first: Size = 0, left = spans.size
  while left > 1 {
    invariant every later in first + left..spans.size { code < spans[later].low }

    half = left / 2
    first += half * Int(spans[first + half].low <= code)
    left -= half
  }

  first
}

// It doesn't branch on `code`, which is a row's value, so that a count's time doesn't tell an
// analyst how many rows match. That's why it has `&` and not `and`.
pub inline fn Values.has(self, code: Code) -> Bool {
  claim result == covers(@spans, code)

  if @spans.is_empty() { return false }
  span = @spans[last_started(@spans, code)]
  (span.low <= code) & (code <= span.high)
}

// True if some code is in both sets.
pub fn Values.meets(self, other: Values) -> Bool {
  claim result == any code: Int { covers(@spans, code) and covers(other.spans, code) }

  @spans.any(span => other.has(span.low)) or other.spans.any(span => @has(span.low))
}

// A code that's in both sets, if there is one.
pub spec fn common_code(a: Values, b: Values) -> Int {
  claim every code: Int {
    if covers(a.spans, code) and covers(b.spans, code) {
      covers(a.spans, result) and covers(b.spans, result)
    }
  }

  if a.spans.find_where(span => covers(b.spans, span.low)) is some(at) { return a.spans[at].low }
  if b.spans.find_where(span => covers(a.spans, span.low)) is some(at) {
    b.spans[at].low
  } else {
    0
  }
}

// The codes of `domain` that aren't in this set.
pub fn Values.complement(self, domain: Span) -> Values {
  claim every code: Int {
    covers(result.spans, code) == (domain.low <= code <= domain.high and not covers(@spans, code))
  }

  var gaps = List<Span>(), next: Int = domain.low
  for at, span in @spans {
    invariant are_apart(gaps) and domain.low <= next
    invariant every gap in gaps { gap.high + 1 < next }
    invariant every i in 0..at { @spans[i].high < next }
    invariant every code: Int {
      covers(gaps, code)
        == (domain.low <= code < next and code <= domain.high and not covers(@spans, code))
    }

    gap_end = min(span.low - 1, domain.high)
    if next <= gap_end { gaps.push(Span { low: next, high: gap_end }) }
    next = max(next, span.high + 1)
  }

  if next <= domain.high { gaps.push(Span { low: next, high: domain.high }) }
  Values { spans: gaps }
}

// A set has just one form.
pub proof fn same_codes_same_values(a: Values, b: Values) {
  require every code: Int { covers(a.spans, code) == covers(b.spans, code) }

  claim a == b

  spans_are_in(a.spans, b.spans)
  spans_are_in(b.spans, a.spans)

  // Both lists rise and have the same spans, so they're the same list.
  same_members_sorted(a.spans, b.spans, (x, y) => x.low < y.low)
}

proof fn spans_are_in(a: [Span], b: [Span]) {
  require are_apart(a), are_apart(b)
  require every code: Int { covers(a, code) == covers(b, code) }

  claim every span in a { b.has(span) } by { span_is_in(a, b, span) }
}

// A span is a longest run of covered codes, so it's a span of any list that covers the same codes.
proof fn span_is_in(a: [Span], b: [Span], span: Span) {
  require are_apart(a), are_apart(b), a.has(span)
  require every code: Int { covers(a, code) == covers(b, code) }

  claim b.has(span)

  prove covers(a, span.low) and not covers(a, span.low - 1) and not covers(a, span.high + 1)
  prove every other in b { not covers(b, other.high + 1) }
}
