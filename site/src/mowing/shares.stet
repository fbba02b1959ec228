// Shares the grass out among the mowers, and leaves the rest to hand trimming.
import ../grid/region { Patch, Region }
import ./ground { Ground }
import ./mower { Mower }
import ./reach { can_cut, reach }

// `by_mower` is in the same order as the list of mowers.
pub data Shares { by_mower: List<Region>, by_hand: Region }

// Whether mower `a` has first pick over mower `b`. The wider one has, then the faster, and then the
// one that's listed first.
pub fn outranks(mowers: [Mower], a: Size, b: Size) -> Bool {
  require a < mowers.size and b < mowers.size

  if mowers[a].width != mowers[b].width { return mowers[a].width > mowers[b].width }
  if mowers[a].speed != mowers[b].speed { return mowers[a].speed > mowers[b].speed }
  a < b
}

pub fn share_out(ground: Ground, mowers: [Mower]) -> Shares {
  claim result.by_mower.size == mowers.size

  // A mower gets just the grass that it can cut, and that none with an earlier pick can.
  claim every patch: Patch {
    every at in 0..mowers.size {
      is_taken = any other in 0..mowers.size {
        outranks(mowers, other, at) and can_cut(ground, mowers[other], patch)
      }

      is_due = ground.grass.has(patch) and can_cut(ground, mowers[at], patch) and not is_taken
      result.by_mower[at].has(patch) == is_due
    }
  }

  // Hand trimming gets just the grass that no mower can cut.
  claim every patch: Patch {
    is_mown = any at in 0..mowers.size { can_cut(ground, mowers[at], patch) }
    result.by_hand.has(patch) == (ground.grass.has(patch) and not is_mown)
  }

  reaches = mowers.map(mower => reach(ground, mower))
  by_mower = List.filled_by(mowers.size, at => {
    left_by(ground.grass.within(reaches[at]), reaches, other => outranks(mowers, other, at))
  })

  Shares { by_mower, by_hand: left_by(ground.grass, reaches, _ => true) }
}

// The grass that's left when the chosen mowers have had all that they can reach.
fn left_by(take grass: Region, reaches: [Region], is_chosen: pure fn(Size) -> Bool) -> Region {
  claim every patch: Patch {
    is_taken = any at in 0..reaches.size { is_chosen(at) and reaches[at].has(patch) }
    result.has(patch) == (grass.has(patch) and not is_taken)
  }

  var left = grass
  for next, reached in reaches {
    if is_chosen(next) { left = left.without(reached) }
  }

  left
}
