// What one mower can reach. The spec functions define that, and the code is proved to match.
import ../grid/flood { flood }
import ../grid/region { Patch, Region, Run }
import ../grid/row { Span }
import ../grid/sweep { mirrored, sweep }
import ../grid/walks
import ./deck { covers, footprint }
import ./ground { Ground }
import ./mower { Mower }

// Whether the mower can stand at this spot, with nothing under it that it has to stay off.
pub spec fn fits(ground: Ground, mower: Mower, spot: Patch) -> Bool {
  every patch: Patch {
    if covers(mower.width, spot, patch) { ground.is_passable(patch, mower.slope_limit) }
  }
}

// Whether the mower can drive here from a trailer, a patch at a time, and fit all the way.
pub spec fn can_get_to(ground: Ground, mower: Mower, spot: Patch) -> Bool {
  fits(ground, mower, spot) and walks.is_connected(room(ground, mower), ground.trailers, spot)
}

// Whether the patch lies across a gap that the mower is too wide for, and can't climb the side of.
pub spec fn is_in_narrow_gap(ground: Ground, mower: Mower, patch: Patch) -> Bool {
  any gap in ground.gaps {
    gap.inches < mower.width
      and gap.slope > mower.slope_limit
      and gap.line.any(run => run.has(patch))
  }
}

// Whether there's a way from a trailer to this patch, or to one that it touches, that crosses no
// narrow gap. So a mower has its own side of a gap, up to the middle of the line across it.
pub spec fn is_on_near_side(ground: Ground, mower: Mower, patch: Patch) -> Bool {
  any end: Patch {
    walks.is_connected(with_gaps_shut(ground, mower), ground.trailers, end)
      and -1 <= patch.x - end.x <= 1
      and -1 <= patch.y - end.y <= 1
  }
}

// The front of a round deck can poke through a gap that's too narrow for it, which doesn't count.
pub spec fn can_cut(ground: Ground, mower: Mower, patch: Patch) -> Bool {
  opaque

  is_on_near_side(ground, mower, patch) and any spot: Patch {
    can_get_to(ground, mower, spot) and covers(mower.width, spot, patch)
  }
}

// All the ground that the mower could cut, whether or not it's grass.
pub fn reach(ground: Ground, mower: Mower) -> Region {
  claim every patch: Patch { result.has(patch) == can_cut(ground, mower, patch) }

  under_deck = sweep(flood(room(ground, mower), ground.trailers), footprint(mower.width))
  under_deck.within(near_side(ground, mower))
}

fn near_side(ground: Ground, mower: Mower) -> Region {
  claim every patch: Patch {
    result.has(patch) == (0 <= patch.y < ground.rows and is_on_near_side(ground, mower, patch))
  }

  across = Span { from: -1, to: 2 }
  all_round = [Run { y: -1, span: across }, Run { y: 0, span: across }, Run { y: 1, span: across }]
  sweep(flood(with_gaps_shut(ground, mower), ground.trailers), all_round)
}

// The ground that's open to the mower, less the line across each gap that's too narrow for it.
pub fn with_gaps_shut(ground: Ground, mower: Mower) -> Region {
  claim result.rows.size == ground.rows
  claim every patch: Patch {
    result.has(patch)
      == (ground.is_passable(patch, mower.slope_limit)
        and not is_in_narrow_gap(ground, mower, patch))
  }

  ground.whole().without(ground.barriers(mower.slope_limit)).without(narrow_gaps(ground, mower))
}

fn narrow_gaps(ground: Ground, mower: Mower) -> Region {
  claim every patch: Patch {
    result.has(patch) == (0 <= patch.y < ground.rows and is_in_narrow_gap(ground, mower, patch))
  }

  var lines = Region(ground.rows)
  for gap in ground.gaps {
    if gap.inches < mower.width and gap.slope > mower.slope_limit { lines.add_all(gap.line) }
  }

  lines
}

// The spots where the mower fits, whether or not it can get to them.
pub fn room(ground: Ground, mower: Mower) -> Region {
  claim result.rows.size == ground.rows
  claim every spot: Patch { result.has(spot) == fits(ground, mower, spot) }

  too_close = sweep(ground.barriers(mower.slope_limit), mirrored(footprint(mower.width)))
  spots_on_site(ground, mower.width).without(too_close)
}

// The spots where a deck doesn't hang over the edge of the site.
fn spots_on_site(ground: Ground, width: deck.Width) -> Region {
  claim result.rows.size == ground.rows
  claim every spot: Patch {
    result.has(spot) == every patch: Patch {
      if covers(width, spot, patch) { ground.is_on_site(patch) }
    }
  } by {
    deck.stays_within(width, spot, ground.columns, ground.rows)
  }

  (before, after) = deck.overhang(width)
  Region.rectangle(
    ground.rows,
    Span { from: before, to: ground.columns - after },
    Span { from: before, to: ground.rows - after },
  )
}

// What a mower can cut depends only on where it may be, where it starts, and the gaps.
pub proof fn cuts_alike(ground: Ground, other: Ground, mower: Mower, patch: Patch) {
  require every spot: Patch {
    ground.is_passable(spot, mower.slope_limit) == other.is_passable(spot, mower.slope_limit)
  }

  require every spot: Patch { ground.trailers.has(spot) == other.trailers.has(spot) }
  require ground.gaps == other.gaps
  require reach(ground, mower) returns _ and reach(other, mower) returns _
  claim can_cut(ground, mower, patch) == can_cut(other, mower, patch)

  walks.connects_alike(room(ground, mower), ground.trailers, room(other, mower), other.trailers)
  walks.connects_alike(
    with_gaps_shut(ground, mower),
    ground.trailers,
    with_gaps_shut(other, mower),
    other.trailers,
  )
}
