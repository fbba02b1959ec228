// A trick for speed, which changes no answer. A pass's own side of a narrow gap is found by a
// flood, and a flood's regions would have all of the site's rows, of which there may be thousands.
// So the swath is moved up into a band that has only its own rows, flooded there, and moved back
// down.
import ../grid/flood { flood }
import ../grid/region { Patch, Region, Run }
import ../grid/row { Row, Span }
import ../grid/sweep { sweep }
import ../grid/walks { Steps, are_neighbors, has_walk, is_connected }
import ./deck { Width, patches_across }
import ./ways { cuts, has_way, is_in_swath, is_joined, touches }

// The band's first row is the site's row `top`. `open` is the swath less the narrow gaps, and
// `start` is the pass's first spot, both in the band's rows.
data Band { top: Int, open: Region, start: Patch }

pub fn near_side(narrow_gaps: Region, width: Width, pass: Run, swath: [Run]) -> List<Run> {
  proved require 0 <= pass.y < narrow_gaps.rows.size
  proved require every patch: Patch {
    swath.any(run => run.has(patch)) == is_in_swath(width, pass, patch)
  }

  claim every patch: Patch {
    result.any(run => run.has(patch)) == cuts(narrow_gaps, width, pass, patch)
  }

  half = patches_across(width) / 2
  top = pass.y - half
  var swept = Region(2 * half + 1)
  swept.add_all(moved_down(swath, -top))
  shut = List.filled_by(swept.rows.size, y => narrow_gaps.rows.get(top + y) else Row())
  open = swept.without(Region { rows: shut })
  band = Band { top, open, start: Patch { x: pass.span.from, y: half } }
  cut = swept.within(with_rim(flood(band.open, [band.start]))).runs()

  prove every patch: Patch {
    if is_in_swath(width, pass, patch) { 0 <= patch.y - top <= 2 * half }
  }

  prove every patch: Patch {
    every in_band: Patch {
      if is_moved_down(patch, in_band, top) {
        swept.has(in_band) == is_in_swath(width, pass, patch)
      }
    }
  }

  prove is_band_of(narrow_gaps, width, pass, band)
  runs = moved_down(cut, top)
  prove every patch: Patch {
    if is_in_swath(width, pass, patch) {
      runs.any(run => run.has(patch)) == cuts(narrow_gaps, width, pass, patch)
    }
  } by {
    cuts_alike_in_band(narrow_gaps, width, pass, band, patch, Patch { ..patch, y: patch.y - top })
  }

  runs
}

fn with_rim(region: Region) -> Region {
  claim every patch: Patch {
    result.has(patch)
      == (0 <= patch.y < region.rows.size
        and any end: Patch { region.has(end) and touches(patch, end) })
  }

  across = Span { from: -1, to: 2 }
  sweep(region, [
    Run { y: -1, span: across },
    Run { y: 0, span: across },
    Run { y: 1, span: across },
  ])
}

fn moved_down(runs: [Run], rows: Int) -> List<Run> {
  claim every patch: Patch {
    every other: Patch {
      if is_moved_down(patch, other, rows) {
        result.any(run => run.has(patch)) == runs.any(run => run.has(other))
      }
    }
  }

  claim every patch: Patch {
    if result.any(run => run.has(patch)) {
      any other: Patch {
        is_moved_down(patch, other, rows) and runs.any(run => run.has(other))
      }
    }
  }

  moved = runs.map(run => Run { ..run, y: run.y + rows })
  prove every at in 0..runs.size {
    every patch: Patch {
      other = Patch { x: patch.x, y: runs[at].y }
      if moved[at].has(patch) {
        is_moved_down(patch, other, rows) and runs.any(run => run.has(other))
      }
    }
  }

  moved
}

// The rest never runs. It proves that the band gives the answer that the site would.

spec fn is_moved_down(patch: Patch, other: Patch, rows: Int) -> Bool {
  patch.x == other.x and patch.y == other.y + rows
}

// That the pass is on the site is needed only so that moving a patch by `top` can't overflow.
spec fn is_band_of(narrow_gaps: Region, width: Width, pass: Run, band: Band) -> Bool {
  0 <= pass.y < narrow_gaps.rows.size
    and band.top == pass.y - patches_across(width) / 2
    and is_moved_down(Patch { x: pass.span.from, y: pass.y }, band.start, band.top)
    and every patch: Patch {
      every in_band: Patch {
        if is_moved_down(patch, in_band, band.top) {
          band.open.has(in_band) == (is_in_swath(width, pass, patch) and not narrow_gaps.has(patch))
        }
      }
    }
}

proof fn cuts_alike_in_band(
  narrow_gaps: Region,
  width: Width,
  pass: Run,
  band: Band,
  patch: Patch,
  in_band: Patch,
) {
  require is_band_of(narrow_gaps, width, pass, band) and is_moved_down(patch, in_band, band.top)
  require is_in_swath(width, pass, patch)
  claim cuts(narrow_gaps, width, pass, patch) == any end: Patch {
    is_connected(band.open, [band.start], end) and touches(in_band, end)
  }

  prove every end: Patch {
    if touches(patch, end) and is_joined(narrow_gaps, width, pass, end) {
      any other: Patch {
        is_connected(band.open, [band.start], other) and touches(in_band, other)
      }
    }
  } by {
    joins_alike_in_band(narrow_gaps, width, pass, band, end, Patch { ..end, y: end.y - band.top })
  }

  prove every end: Patch {
    if touches(in_band, end) and is_connected(band.open, [band.start], end) {
      cuts(narrow_gaps, width, pass, patch)
    }
  } by {
    joins_alike_in_band(narrow_gaps, width, pass, band, Patch { ..end, y: end.y + band.top }, end)
  }
}

proof fn joins_alike_in_band(
  narrow_gaps: Region,
  width: Width,
  pass: Run,
  band: Band,
  end: Patch,
  in_band: Patch,
) {
  require is_band_of(narrow_gaps, width, pass, band) and is_moved_down(end, in_band, band.top)
  claim is_joined(narrow_gaps, width, pass, end) == is_connected(band.open, [band.start], in_band)

  prove every steps: Steps {
    has_way(narrow_gaps, width, pass, end, steps)
      == has_walk(band.open, [band.start], in_band, steps)
  } by {
    ways_are_walks(narrow_gaps, width, pass, band, end, in_band, steps)
  }
}

proof fn ways_are_walks(
  narrow_gaps: Region,
  width: Width,
  pass: Run,
  band: Band,
  end: Patch,
  in_band: Patch,
  steps: Steps,
) {
  require is_band_of(narrow_gaps, width, pass, band) and is_moved_down(end, in_band, band.top)
  decreases steps.count
  claim has_way(narrow_gaps, width, pass, end, steps)
    == has_walk(band.open, [band.start], in_band, steps)

  if steps.count > 0 and band.open.has(in_band) {
    fewer = Steps { count: steps.count - 1 }
    prove every before: Patch {
      if are_neighbors(before, end) {
        has_way(narrow_gaps, width, pass, before, fewer)
          == has_walk(band.open, [band.start], Patch { ..before, y: before.y - band.top }, fewer)
      }
    } by {
      moved = Patch { ..before, y: before.y - band.top }
      ways_are_walks(narrow_gaps, width, pass, band, before, moved, fewer)
    }

    prove every before: Patch {
      if are_neighbors(before, in_band) {
        has_way(narrow_gaps, width, pass, Patch { ..before, y: before.y + band.top }, fewer)
          == has_walk(band.open, [band.start], before, fewer)
      }
    } by {
      moved = Patch { ..before, y: before.y + band.top }
      ways_are_walks(narrow_gaps, width, pass, band, moved, before, fewer)
    }
  }
}
