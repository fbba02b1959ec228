// One row of patches, kept as spans. A lawn is thousands of patches across but only a few spans, so
// the work that's done on a row depends on how cluttered it is, and not on how long.

// The columns from `from` up to, but not including, `to`.
pub data Span { from: Int, to: Int }

pub fn Span.has(self, x: Int) -> Bool { @from <= x < @to }

pub type Row { pub readonly spans: List<Span> }
  claim every span in @spans { span.from < span.to }
  // The spans are in order, and no two of them touch.
  claim every later in 0..@spans.size {
    every earlier in 0..later { @spans[earlier].to < @spans[later].from }
  }

pub fn Row.new() -> Row { Row { spans: [] } }

pub fn Row.has(self, x: Int) -> Bool { @spans.any(span => span.has(x)) }

pub fn Row.count(self) -> Int { @spans.sum(span => span.to - span.from) }

pub fn Row.add(edit self, span: Span) {
  claim every x: Int { @has(x) == ((old self).has(x) or span.has(x)) }

  if span.from >= span.to { return }
  var first = 0
  while first < @spans.size and @spans[first].to < span.from { first += 1 }
  var end = first
  while end < @spans.size and @spans[end].from <= span.to { end += 1 }

  if first == end {
    @spans.insert(first, span)
  } else {
    @spans[first] = Span {
      from: min(span.from, @spans[first].from),
      to: max(span.to, @spans[end - 1].to),
    }

    if end > first + 1 { @spans.remove_range(first + 1, end) }
  }
}

pub fn Row.add_all(edit self, spans: [Span]) {
  claim every x: Int {
    @has(x) == ((old self).has(x) or spans.any(span => span.has(x)))
  }

  for span in spans { @add(span) }
}

pub fn Row.without(self, other: Row) -> Row {
  claim every x: Int { result.has(x) == (@has(x) and not other.has(x)) }

  var left = Row()
  for span in @spans { left.add_outside(span, other) }
  left
}

// Adds the parts of `span` that aren't in `holes`.
fn Row.add_outside(edit self, span: Span, holes: Row) {
  claim every x: Int {
    @has(x) == ((old self).has(x) or (span.has(x) and not holes.has(x)))
  }

  var from = span.from
  for at, hole in holes.spans {
    invariant from == if at == 0 { span.from } else { max(span.from, holes.spans[at - 1].to) }
    invariant every x: Int {
      @has(x) == ((old self).has(x) or (x < from and span.has(x) and not holes.has(x)))
    }

    @add(Span { from, to: min(hole.from, span.to) })
    from = max(from, hole.to)
  }

  @add(Span { from, to: span.to })
}
