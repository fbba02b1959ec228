// A set of patches, such as the grass or all that one mower can reach.
import ./row { Row, Span }

// The ground is divided into square patches, with sides this long.
pub const patch_inches = 3
pub const patches_per_foot = 12 / patch_inches

// A patch, by its column and row.
pub data Patch { x: Int, y: Int }

// Some patches that are side by side in row `y`.
pub data Run { y: Int, span: Span }

pub fn Run.has(self, patch: Patch) -> Bool { patch.y == @y and @span.has(patch.x) }

pub data Region { rows: List<Row> }

// An empty region, with room for this many rows.
pub fn Region.new(height: Size) -> Region {
  claim result.rows.size == height
  claim every patch: Patch { not result.has(patch) }

  Region { rows: List.filled(height, Row()) }
}

pub fn Region.rectangle(height: Size, across: Span, down: Span) -> Region {
  claim result.rows.size == height
  claim every patch: Patch {
    result.has(patch) == (across.has(patch.x) and down.has(patch.y) and 0 <= patch.y < height)
  }

  var row = Row()
  row.add(across)
  Region { rows: List.filled_by(height, y => if down.has(y) { row } else { Row() }) }
}

pub fn Region.has(self, patch: Patch) -> Bool {
  0 <= patch.y < @rows.size and @rows[patch.y].has(patch.x)
}

pub fn Region.meets(self, run: Run) -> Bool {
  proved require run.span.from < run.span.to
  claim result == any patch: Patch { run.has(patch) and @has(patch) }

  row = @rows.get(run.y) else return false
  met = row.spans.first_where(span => span.from < run.span.to and run.span.from < span.to)
    else return false
  spec shared = Patch { x: max(met.from, run.span.from), y: run.y }
  prove run.has(shared) and @has(shared)
  true
}

pub fn Region.is_empty(self) -> Bool {
  claim result == not any patch: Patch { @has(patch) }

  y = @rows.find_where(row => not row.spans.is_empty()) else return true
  spec first = Patch { x: @rows[y].spans[0].from, y }
  prove @rows[y].spans[0].has(first.x) and @has(first)
  false
}

pub fn Region.count(self) -> Int { @rows.sum(row => row.count()) }

// Whether the region has all of this run, and not the patch beyond either end.
pub spec fn Region.has_whole(self, run: Run) -> Bool {
  run.span.from < run.span.to and every patch: Patch {
    if patch.y == run.y and run.span.from - 1 <= patch.x <= run.span.to {
      @has(patch) == run.has(patch)
    }
  }
}

// They're in the order of their rows.
pub fn Region.runs(self) -> List<Run> {
  claim every run: Run { result.has(run) == @has_whole(run) }
  claim every run in result { 0 <= run.y < @rows.size }
  claim every patch: Patch { @has(patch) == result.any(run => run.has(patch)) }

  var runs = List<Run>()
  for y, row in @rows {
    invariant every run: Run {
      runs.has(run) == (0 <= run.y < y and @rows[run.y].spans.has(run.span))
    }

    runs.extend(row.spans.map(span => Run { y, span }))
  }

  prove every run: Run { runs.has(run) == @has_whole(run) } by { spans_are_whole(self, run) }
  runs
}

proof fn spans_are_whole(region: Region, run: Run) {
  claim region.has_whole(run)
    == (0 <= run.y < region.rows.size and region.rows[run.y].spans.has(run.span))

  if not region.has_whole(run) { return }
  proof agrees_at(region, run, Patch { x: run.span.from, y: run.y })
  if region.rows[run.y].spans.first_where(span => span.has(run.span.from)) is some(span) {
    if span.from < run.span.from {
      agrees_at(region, run, Patch { x: run.span.from - 1, y: run.y })
    }

    agrees_at(region, run, Patch { x: min(span.to, run.span.to), y: run.y })
    prove span == run.span
  }
}

proof fn agrees_at(region: Region, run: Run, patch: Patch) {
  require region.has_whole(run) and patch.y == run.y and run.span.from - 1 <= patch.x <= run.span.to
  claim region.has(patch) == run.has(patch)
}

// Adds a run, unless it's above the first row or below the last.
pub fn Region.add(edit self, run: Run) {
  claim @rows.size == old @rows.size
  claim every patch: Patch {
    @has(patch) == ((old self).has(patch) or (run.has(patch) and 0 <= patch.y < @rows.size))
  }

  if 0 <= run.y < @rows.size { @rows[run.y].add(run.span) }
}

pub fn Region.add_all(edit self, runs: [Run]) {
  claim @rows.size == old @rows.size
  claim every patch: Patch {
    @has(patch)
      == ((old self).has(patch) or (runs.any(run => run.has(patch)) and 0 <= patch.y < @rows.size))
  }

  for run in runs { @add(run) }
}

pub fn Region.remove_all(edit self, runs: [Run]) {
  claim @rows.size == old @rows.size
  claim every patch: Patch {
    @has(patch) == ((old self).has(patch) and not runs.any(run => run.has(patch)))
  }

  for run in runs {
    var hole = Row()
    hole.add(run.span)
    if 0 <= run.y < @rows.size { @rows[run.y] = @rows[run.y].without(hole) }
  }
}

pub fn Region.plus(take self, other: Region) -> Region {
  claim every patch: Patch { result.has(patch) == (@has(patch) or other.has(patch)) }

  var both = self
  for y, row in other.rows {
    if y == both.rows.size { both.rows.push(Row()) }
    both.rows[y].add_all(row.spans)
  }

  both
}

pub fn Region.without(self, other: Region) -> Region {
  claim result.rows.size == @rows.size
  claim every patch: Patch { result.has(patch) == (@has(patch) and not other.has(patch)) }

  var rows = List<Row>()
  for y, row in @rows {
    rows.push(if y < other.rows.size { row.without(other.rows[y]) } else { row })
  }

  Region { rows }
}

pub fn Region.within(self, other: Region) -> Region {
  claim every patch: Patch { result.has(patch) == (@has(patch) and other.has(patch)) }

  @without(@without(other))
}
