// Finds what a mower cuts on one pass, as ways.stet defines it.
import ../grid/flood { flood }
import ../grid/region { Patch, Region, Run }
import ../grid/row { Row, Span }
import ../grid/sweep { paints, sweep }
import ./deck { Width, covers, is_footprint, patches_across }
import ./ways { cuts, is_below, is_in_swath, touches }

// `brush` is the deck's footprint, which is too slow to make for each pass.
pub fn cut_on(lines: Region, width: Width, brush: [Run], pass: Run) -> List<Run> {
  proved require 0 <= pass.y < lines.rows.size
  proved require is_footprint(width, brush) and pass.span.from < pass.span.to
  claim every patch: Patch {
    result.any(run => run.has(patch)) == cuts(lines, width, pass, patch)
  }

  swath = swath_of(width, brush, pass)
  if swath.any(run => lines.meets(run)) { return near_side(lines, width, pass, swath) }
  prove every patch: Patch {
    if is_in_swath(width, pass, patch) { cuts(lines, width, pass, patch) }
  } by {
    prove every spot: Patch {
      if pass.has(spot) and covers(width, spot, patch) { cuts(lines, width, pass, patch) }
    } by {
      ways.has_straight_way(lines, width, pass, spot, patch)
    }
  }

  swath
}

fn swath_of(width: Width, brush: [Run], pass: Run) -> List<Run> {
  proved require is_footprint(width, brush) and pass.span.from < pass.span.to
  claim every run in result { run.span.from < run.span.to }
  claim every patch: Patch {
    result.any(run => run.has(patch)) == is_in_swath(width, pass, patch)
  }

  brush.map(stroke => dragged(stroke, pass))
}

fn dragged(stroke: Run, pass: Run) -> Run {
  proved require stroke.span.from < stroke.span.to and pass.span.from < pass.span.to
  claim result.span.from < result.span.to
  claim every patch: Patch {
    result.has(patch) == any spot: Patch { pass.has(spot) and paints(stroke, spot, patch) }
  }

  span = Span { from: pass.span.from + stroke.span.from, to: pass.span.to + stroke.span.to - 1 }
  run = Run { y: pass.y + stroke.y, span }
  prove every patch: Patch {
    if run.has(patch) {
      spot = Patch { x: min(pass.span.to - 1, patch.x - stroke.span.from), y: pass.y }
      pass.has(spot) and paints(stroke, spot, patch)
    }
  }

  run
}

// Its regions have only the swath's rows, counted from `top`, since a large site has thousands.
fn near_side(lines: Region, width: Width, pass: Run, swath: [Run]) -> List<Run> {
  proved require 0 <= pass.y < lines.rows.size
  proved require every patch: Patch {
    swath.any(run => run.has(patch)) == is_in_swath(width, pass, patch)
  }

  claim every patch: Patch {
    result.any(run => run.has(patch)) == cuts(lines, width, pass, patch)
  }

  half = patches_across(width) / 2
  top = pass.y - half
  var whole = Region(2 * half + 1)
  whole.add_all(lowered(swath, -top))
  shut = Region { rows: List.filled_by(whole.rows.size, y => lines.rows.get(top + y) else Row()) }
  (open, start) = (whole.without(shut), Patch { x: pass.span.from, y: half })
  cut = whole.within(with_rim(flood(open, [start]))).runs()

  prove every patch: Patch {
    if is_in_swath(width, pass, patch) { 0 <= patch.y - top <= 2 * half }
  }

  prove every patch: Patch {
    every near: Patch {
      if is_below(patch, near, top) { whole.has(near) == is_in_swath(width, pass, patch) }
    }
  }

  prove ways.is_frame(lines, width, pass, open, start, top)
  runs = lowered(cut, top)
  prove every patch: Patch {
    if is_in_swath(width, pass, patch) {
      runs.any(run => run.has(patch)) == cuts(lines, width, pass, patch)
    }
  } by {
    near = Patch { ..patch, y: patch.y - top }
    ways.cuts_in_frame(lines, width, pass, open, start, top, patch, near)
  }

  runs
}

fn with_rim(region: Region) -> Region {
  claim every patch: Patch {
    result.has(patch)
      == (0 <= patch.y < region.rows.size
        and any end: Patch { region.has(end) and touches(patch, end) })
  }

  across = Span { from: -1, to: 2 }
  sweep(region, [
    Run { y: -1, span: across },
    Run { y: 0, span: across },
    Run { y: 1, span: across },
  ])
}

fn lowered(runs: [Run], rows: Int) -> List<Run> {
  claim every patch: Patch {
    every other: Patch {
      if is_below(patch, other, rows) {
        result.any(run => run.has(patch)) == runs.any(run => run.has(other))
      }
    }
  }

  claim every patch: Patch {
    if result.any(run => run.has(patch)) {
      any other: Patch {
        is_below(patch, other, rows) and runs.any(run => run.has(other))
      }
    }
  }

  moved = runs.map(run => Run { ..run, y: run.y + rows })
  prove every at in 0..runs.size {
    every patch: Patch {
      other = Patch { x: patch.x, y: runs[at].y }
      if moved[at].has(patch) {
        is_below(patch, other, rows) and runs.any(run => run.has(other))
      }
    }
  }

  moved
}
