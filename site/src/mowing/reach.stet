// What one mower can cut. The spec functions define that, and the code is proved to match.
//
// It goes in four steps. The mower fits at some spots. It can get to those that lead to a trailer
// through no narrow gap. Each run of those along a row is a pass. And each pass cuts what the deck
// goes over on its own side of any narrow gap, which ways.stet defines and swath.stet finds.
import ../grid/flood { flood }
import ../grid/region { Patch, Region, Run }
import ../grid/row { Span }
import ../grid/sweep { mirrored, sweep }
import ../grid/walks
import ./deck { covers, footprint }
import ./ground { Ground }
import ./mower { Mower }
import ./swath
import ./ways

// Whether the mower can stand at this spot, with nothing under it that it has to stay off.
pub spec fn fits(ground: Ground, mower: Mower, spot: Patch) -> Bool {
  every patch: Patch {
    if covers(mower.width, spot, patch) { ground.is_passable(patch, mower.slope_limit) }
  }
}

// Whether the mower can drive here from a trailer, a patch at a time, and fit all the way.
pub spec fn can_get_to(ground: Ground, mower: Mower, spot: Patch) -> Bool {
  fits(ground, mower, spot)
    and walks.is_connected(drivable_spots(ground, mower), ground.trailers, spot)
}

// Whether the patch lies across a gap that the mower is too wide for, and can't climb the side of.
pub spec fn is_in_narrow_gap(ground: Ground, mower: Mower, patch: Patch) -> Bool {
  any gap in ground.gaps {
    gap.inches < mower.width
      and gap.slope > mower.slope_limit
      and gap.line.any(run => run.has(patch))
  }
}

// Whether the mower can drive the whole length of this run of spots, and no further along its row.
pub spec fn is_pass(ground: Ground, mower: Mower, pass: Run) -> Bool {
  pass.span.from < pass.span.to and every spot: Patch {
    if spot.y == pass.y and pass.span.from - 1 <= spot.x <= pass.span.to {
      can_get_to(ground, mower, spot) == pass.has(spot)
    }
  }
}

// Each pass is judged by itself, so another way to the far side of a gap doesn't open the gap.
pub spec fn can_cut(ground: Ground, mower: Mower, patch: Patch) -> Bool {
  opaque

  claim if result {
    any spot: Patch {
      can_get_to(ground, mower, spot) and covers(mower.width, spot, patch)
    }
  }

  any pass: Run {
    is_pass(ground, mower, pass)
      and ways.cuts(narrow_gaps_for(ground, mower), mower.width, pass, patch)
  }
}

// All the ground that the mower could cut, whether or not it's grass.
pub fn reach(ground: Ground, mower: Mower) -> Region {
  claim every patch: Patch { result.has(patch) == can_cut(ground, mower, patch) }
  claim finds_spots_and_gaps(ground, mower)

  (narrow_gaps, brush) = (narrow_gaps_for(ground, mower), footprint(mower.width))
  passes = flood(drivable_spots(ground, mower), ground.trailers).runs()
  prove every pass: Run { passes.has(pass) == is_pass(ground, mower, pass) }
  var cut = Region(ground.rows)
  for at, pass in passes {
    invariant cut.rows.size == ground.rows
    invariant every patch: Patch {
      cut.has(patch)
        == (0 <= patch.y < ground.rows
          and any done in passes[..at] { ways.cuts(narrow_gaps, mower.width, done, patch) })
    }

    cut.add_all(swath.cut_on(narrow_gaps, mower.width, brush, pass))
  }

  prove every pass in passes {
    every patch: Patch {
      if ways.is_in_swath(mower.width, pass, patch) { 0 <= patch.y < ground.rows }
    }
  }

  // No pass has been left out.
  prove every pass: Run {
    every patch: Patch {
      if is_pass(ground, mower, pass) and ways.cuts(narrow_gaps, mower.width, pass, patch) {
        passes.has(pass) and cut.has(patch)
      }
    }
  }

  cut
}

// The spots where the mower fits, less any on the line across a gap that's too narrow for it.
pub fn drivable_spots(ground: Ground, mower: Mower) -> Region {
  claim result.rows.size == ground.rows
  claim every spot: Patch {
    result.has(spot) == (fits(ground, mower, spot) and not is_in_narrow_gap(ground, mower, spot))
  }

  fitting_spots(ground, mower).without(narrow_gaps_for(ground, mower))
}

// The patches that lie across the gaps that are too narrow for the mower.
pub fn narrow_gaps_for(ground: Ground, mower: Mower) -> Region {
  claim result.rows.size == ground.rows
  claim every patch: Patch {
    result.has(patch) == (0 <= patch.y < ground.rows and is_in_narrow_gap(ground, mower, patch))
  }

  var narrow_gaps = Region(ground.rows)
  for gap in ground.gaps {
    if gap.inches < mower.width and gap.slope > mower.slope_limit { narrow_gaps.add_all(gap.line) }
  }

  narrow_gaps
}

// The spots where the mower fits, whether or not it can get to them.
pub fn fitting_spots(ground: Ground, mower: Mower) -> Region {
  claim result.rows.size == ground.rows
  claim every spot: Patch { result.has(spot) == fits(ground, mower, spot) }

  too_close = sweep(ground.barriers(mower.slope_limit), mirrored(footprint(mower.width)))
  spots_on_site(ground, mower.width).without(too_close)
}

// The spots where a deck doesn't hang over the edge of the site.
fn spots_on_site(ground: Ground, width: deck.Width) -> Region {
  claim result.rows.size == ground.rows
  claim every spot: Patch {
    result.has(spot) == every patch: Patch {
      if covers(width, spot, patch) { ground.is_on_site(patch) }
    }
  } by {
    deck.stays_within(width, spot, ground.columns, ground.rows)
  }

  (before, after) = deck.overhang(width)
  Region.rectangle(
    ground.rows,
    Span { from: before, to: ground.columns - after },
    Span { from: before, to: ground.rows - after },
  )
}

// Whether the two functions that `can_cut` is defined by return. That isn't proved of all ground,
// so a proof that compares two grounds has to be told it of each.
pub spec fn finds_spots_and_gaps(ground: Ground, mower: Mower) -> Bool {
  drivable_spots(ground, mower) returns _ and narrow_gaps_for(ground, mower) returns _
}

// What a mower can cut depends only on where it may be, where it starts, and the gaps.
pub proof fn cuts_alike(ground: Ground, other: Ground, mower: Mower, patch: Patch) {
  require every spot: Patch {
    ground.is_passable(spot, mower.slope_limit) == other.is_passable(spot, mower.slope_limit)
  }

  require every spot: Patch { ground.trailers.has(spot) == other.trailers.has(spot) }
  require ground.gaps == other.gaps and ground.rows == other.rows
  require finds_spots_and_gaps(ground, mower) and finds_spots_and_gaps(other, mower)
  claim can_cut(ground, mower, patch) == can_cut(other, mower, patch)

  walks.connects_alike(
    drivable_spots(ground, mower),
    ground.trailers,
    drivable_spots(other, mower),
    other.trailers,
  )
  prove narrow_gaps_for(ground, mower) == narrow_gaps_for(other, mower)
  prove every spot: Patch {
    can_get_to(ground, mower, spot) == can_get_to(other, mower, spot)
  }

  prove every pass: Run { is_pass(ground, mower, pass) == is_pass(other, mower, pass) }
}
