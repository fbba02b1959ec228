// Finds what a mower cuts on one pass, as ways.stet defines it. Most passes meet no narrow gap, and
// cut their whole swath. The others are left to band.stet.
import ../grid/region { Patch, Region, Run }
import ../grid/row { Span }
import ../grid/sweep { paints }
import ../grid/walks { Steps }
import ./band
import ./deck { Width, covers, is_footprint }
import ./ways { cuts, has_way, is_in_swath }

// `brush` is the deck's footprint, which is too slow to make for each pass.
pub fn cut_on(narrow_gaps: Region, width: Width, brush: [Run], pass: Run) -> List<Run> {
  proved require 0 <= pass.y < narrow_gaps.rows.size
  proved require is_footprint(width, brush) and pass.span.from < pass.span.to
  claim every patch: Patch {
    result.any(run => run.has(patch)) == cuts(narrow_gaps, width, pass, patch)
  }

  swath = swath_of(width, brush, pass)
  if swath.any(run => narrow_gaps.meets(run)) {
    return band.near_side(narrow_gaps, width, pass, swath)
  }

  prove every patch: Patch {
    if is_in_swath(width, pass, patch) { cuts(narrow_gaps, width, pass, patch) }
  } by {
    prove every spot: Patch {
      if pass.has(spot) and covers(width, spot, patch) { cuts(narrow_gaps, width, pass, patch) }
    } by {
      has_straight_way(narrow_gaps, width, pass, spot, patch)
    }
  }

  swath
}

fn swath_of(width: Width, brush: [Run], pass: Run) -> List<Run> {
  proved require is_footprint(width, brush) and pass.span.from < pass.span.to
  claim every run in result { run.span.from < run.span.to }
  claim every patch: Patch {
    result.any(run => run.has(patch)) == is_in_swath(width, pass, patch)
  }

  brush.map(stroke => dragged(stroke, pass))
}

fn dragged(stroke: Run, pass: Run) -> Run {
  proved require stroke.span.from < stroke.span.to and pass.span.from < pass.span.to
  claim result.span.from < result.span.to
  claim every patch: Patch {
    result.has(patch) == any spot: Patch { pass.has(spot) and paints(stroke, spot, patch) }
  }

  span = Span { from: pass.span.from + stroke.span.from, to: pass.span.to + stroke.span.to - 1 }
  run = Run { y: pass.y + stroke.y, span }
  prove every patch: Patch {
    if run.has(patch) {
      spot = Patch { x: min(pass.span.to - 1, patch.x - stroke.span.from), y: pass.y }
      pass.has(spot) and paints(stroke, spot, patch)
    }
  }

  run
}

// With no gap in the swath, there's a way along the pass to each spot, and out to all it covers.
proof fn has_straight_way(narrow_gaps: Region, width: Width, pass: Run, spot: Patch, end: Patch) {
  require every patch: Patch {
    not (is_in_swath(width, pass, patch) and narrow_gaps.has(patch))
  }

  require pass.has(spot) and covers(width, spot, end)

  spec count = spot.x - pass.span.from + (end.x - spot.x).abs() + (end.y - spot.y).abs()

  decreases count

  claim has_way(narrow_gaps, width, pass, end, Steps { count })

  if end != spot {
    nearer = if end.y != spot.y {
      Patch { ..end, y: if end.y < spot.y { end.y + 1 } else { end.y - 1 } }
    } else {
      Patch { ..end, x: if end.x < spot.x { end.x + 1 } else { end.x - 1 } }
    }

    // The deck covers that patch too, so the way can come through it.
    deck.has_no_hollow(width, spot, end, nearer)
    has_straight_way(narrow_gaps, width, pass, spot, nearer)
  } else if spot.x > pass.span.from {
    back = Patch { ..spot, x: spot.x - 1 }
    has_straight_way(narrow_gaps, width, pass, back, back)
  }
}
