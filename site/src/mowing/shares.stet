// Shares the grass out among the mowers, and leaves the rest to hand trimming.
import ../grid/region { Patch, Region }
import ./choices { Choice, chosen_at, chosen_for }
import ./ground { Ground }
import ./mower { Mower }
import ./reach { can_cut, finds_spots_and_gaps, reach }

// `by_mower` is in the same order as the list of mowers.
pub data Shares { by_mower: List<Region>, by_hand: Region }

// Whether mower `a` has first pick over mower `b`, where neither is chosen. The wider one has, then
// the faster, and then the one that's listed first.
pub fn outranks(mowers: [Mower], a: Size, b: Size) -> Bool {
  require a < mowers.size and b < mowers.size

  if mowers[a].width != mowers[b].width { return mowers[a].width > mowers[b].width }
  if mowers[a].speed != mowers[b].speed { return mowers[a].speed > mowers[b].speed }
  a < b
}

// The same, on grass where `chosen` is the id of the mower that goes ahead of all the others.
pub fn picks_before(mowers: [Mower], chosen: Int?, a: Size, b: Size) -> Bool {
  require a < mowers.size and b < mowers.size

  (is_a, is_b) = (chosen == mowers[a].id, chosen == mowers[b].id)
  if is_a == is_b { outranks(mowers, a, b) } else { is_a }
}

pub fn share_out(ground: Ground, mowers: [Mower], choices: [Choice]) -> Shares {
  claim result.by_mower.size == mowers.size

  // A proof that compares two plans needs this, to speak of what each mower can cut in both.
  claim every mower in mowers { finds_spots_and_gaps(ground, mower) }

  // A mower gets just the grass that it can cut, and that none with an earlier pick can.
  claim every patch: Patch {
    every at in 0..mowers.size {
      is_taken = any other in 0..mowers.size {
        picks_before(mowers, chosen_at(choices, patch), other, at)
          and can_cut(ground, mowers[other], patch)
      }

      is_due = ground.grass.has(patch) and can_cut(ground, mowers[at], patch) and not is_taken
      result.by_mower[at].has(patch) == is_due
    }
  }

  // Hand trimming gets just the grass that no mower can cut.
  claim every patch: Patch {
    is_mown = any at in 0..mowers.size { can_cut(ground, mowers[at], patch) }
    result.by_hand.has(patch) == (ground.grass.has(patch) and not is_mown)
  }

  reaches = mowers.map(mower => reach(ground, mower))

  // First each mower takes what it can reach of its own lawns, and then the rest goes by width.
  own = List.filled_by(mowers.size, at => {
    chosen_for(choices, mowers[at].id, ground.grass).within(reaches[at])
  })

  rest = left_by(ground.grass, own, _ => true)
  by_mower = List.filled_by(mowers.size, at => {
    by_choice = left_by(own[at], own, other => outranks(mowers, other, at))
    by_width = left_by(rest.within(reaches[at]), reaches, other => outranks(mowers, other, at))
    by_width.plus(by_choice)
  })

  Shares { by_mower, by_hand: left_by(ground.grass, reaches, _ => true) }
}

// The grass that's left when the mowers that are ahead have had all that they can reach.
fn left_by(take grass: Region, reaches: [Region], is_ahead: pure fn(Size) -> Bool) -> Region {
  claim every patch: Patch {
    is_taken = any at in 0..reaches.size { is_ahead(at) and reaches[at].has(patch) }
    result.has(patch) == (grass.has(patch) and not is_taken)
  }

  var left = grass
  for next, reached in reaches {
    if is_ahead(next) and not reached.is_empty() { left = left.without(reached) }
  }

  left
}
