// What one mower can reach. The three spec functions define that, and the code is proved to match.
import ../grid/flood { flood }
import ../grid/region { Patch, Region }
import ../grid/row { Span }
import ../grid/sweep { mirrored, sweep }
import ../grid/walks
import ./deck { covers, footprint }
import ./ground { Ground }
import ./mower { Mower }

// Whether the mower can stand at this spot, with nothing under it that it has to stay off.
pub spec fn fits(ground: Ground, mower: Mower, spot: Patch) -> Bool {
  every patch: Patch {
    if covers(mower.width, spot, patch) { ground.is_passable(patch, mower.slope_limit) }
  }
}

// Whether the mower can drive here from a trailer, a patch at a time, and fit all the way.
pub spec fn can_get_to(ground: Ground, mower: Mower, spot: Patch) -> Bool {
  fits(ground, mower, spot) and walks.is_connected(room(ground, mower), ground.trailers, spot)
}

pub spec fn can_cut(ground: Ground, mower: Mower, patch: Patch) -> Bool {
  opaque

  any spot: Patch {
    can_get_to(ground, mower, spot) and covers(mower.width, spot, patch)
  }
}

// All the ground that the mower can pass over, whether or not it's grass.
pub fn reach(ground: Ground, mower: Mower) -> Region {
  claim every patch: Patch { result.has(patch) == can_cut(ground, mower, patch) }

  sweep(flood(room(ground, mower), ground.trailers), footprint(mower.width))
}

// The spots where the mower fits, whether or not it can get to them.
pub fn room(ground: Ground, mower: Mower) -> Region {
  claim result.rows.size == ground.rows
  claim every spot: Patch { result.has(spot) == fits(ground, mower, spot) }

  too_close = sweep(ground.barriers(mower.slope_limit), mirrored(footprint(mower.width)))
  spots_on_site(ground, mower.width).without(too_close)
}

// The spots where a deck doesn't hang over the edge of the site.
fn spots_on_site(ground: Ground, width: deck.Width) -> Region {
  claim result.rows.size == ground.rows
  claim every spot: Patch {
    result.has(spot) == every patch: Patch {
      if covers(width, spot, patch) { ground.is_on_site(patch) }
    }
  } by {
    deck.stays_within(width, spot, ground.columns, ground.rows)
  }

  (before, after) = deck.overhang(width)
  Region.rectangle(
    ground.rows,
    Span { from: before, to: ground.columns - after },
    Span { from: before, to: ground.rows - after },
  )
}
