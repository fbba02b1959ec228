// Drags a brush over every patch of a region. A brush is a list of strokes, each of which is a run
// that's measured from the patch where the brush is held.
import ./region { Patch, Region, Run }
import ./row { Row, Span }

// Whether a stroke that's held at `from` paints `to`.
pub spec fn paints(stroke: Run, from: Patch, to: Patch) -> Bool {
  to.y - from.y == stroke.y and stroke.span.from <= to.x - from.x < stroke.span.to
}

spec fn is_stroked(region: Region, stroke: Run, patch: Patch) -> Bool {
  any from: Patch { region.has(from) and paints(stroke, from, patch) }
}

spec fn is_painted(region: Region, brush: [Run], patch: Patch) -> Bool {
  any stroke in brush { is_stroked(region, stroke, patch) }
}

pub fn sweep(region: Region, brush: [Run]) -> Region {
  claim result.rows.size == region.rows.size
  claim every patch: Patch {
    result.has(patch) == (0 <= patch.y < region.rows.size and is_painted(region, brush, patch))
  }

  Region { rows: List.filled_by(region.rows.size, y => swept_row(region, brush, y)) }
}

fn swept_row(region: Region, brush: [Run], y: Int) -> Row {
  claim every patch: Patch {
    if patch.y == y { result.has(patch.x) == is_painted(region, brush, patch) }
  }

  var row = Row()
  for stroke in brush { paint_stroke(edit row, y, region, stroke) }

  row
}

// Adds what one stroke paints in row `y`.
fn paint_stroke(edit row: Row, y: Int, region: Region, stroke: Run) {
  claim every patch: Patch {
    is_new = is_stroked(region, stroke, patch)
    if patch.y == y { row.has(patch.x) == ((old row).has(patch.x) or is_new) }
  }

  source_y = y - stroke.y
  source = region.rows.get(source_y) else return
  prove every x: Int {
    every patch: Patch {
      from = Patch { x, y: source_y }
      if patch.y == y and source.has(x) and stroke.span.from <= patch.x - x < stroke.span.to {
        region.has(from) and paints(stroke, from, patch) and is_stroked(region, stroke, patch)
      }
    }
  }

  paint_along(edit row, source, stroke.span)
}

fn paint_along(edit row: Row, source: Row, stroke: Span) {
  claim every x: Int {
    row.has(x)
      == ((old row).has(x)
        or any from: Int { source.has(from) and stroke.from <= x - from < stroke.to })
  }

  if stroke.from >= stroke.to { return }
  for at, span in source.spans {
    invariant every x: Int {
      row.has(x)
        == ((old row).has(x) or any done in source.spans[..at] {
          done.from + stroke.from <= x < done.to + stroke.to - 1
        })
    }

    row.add(Span { from: span.from + stroke.from, to: span.to + stroke.to - 1 })
  }

  prove every x: Int {
    every span in source.spans {
      if span.from + stroke.from <= x < span.to + stroke.to - 1 {
        source.has(min(span.to - 1, x - stroke.from))
      }
    }
  }
}

// The brush that paints each patch from which this one would paint the region.
pub fn mirrored(brush: [Run]) -> List<Run> {
  claim result.size == brush.size
  claim every at in 0..brush.size {
    every a: Patch {
      every b: Patch { paints(result[at], a, b) == paints(brush[at], b, a) }
    }
  }

  brush.map(stroke => Run {
    y: -stroke.y,
    span: Span { from: 1 - stroke.span.to, to: 1 - stroke.span.from },
  })
}
