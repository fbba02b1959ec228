// Measures the work that one visit to the site takes.
import ../grid/measure { border, piece_sizes, runs_of }
import ../grid/region { Patch, Region, patches_per_foot }
import ../mowing/ground { Ground }
import ../mowing/mower { Mower }
import ../mowing/shares { Shares, outranks }
import ../plan/survey { Placed, covered_by }

pub const patches_per_square_foot = patches_per_foot * patches_per_foot

// A smaller piece, such as the corner that a round deck misses, is cut in passing.
pub const smallest_scrap_square_feet = 5

// Areas are in patches, and lengths are in patch sides.
pub data Work {
  mown_areas: List<Int>,
  hand_area: Int,
  trimmed_length: Int,
  edged_length: Int,
  stops: Int,
  scraps: Int,
  bed_area: Int,
}

pub fn measure_work(things: [Placed], ground: Ground, mowers: [Mower], shared: Shares) -> Work {
  uprights = covered_by(things, ground.rows, item => item.kind.role is :upright)
  beds = covered_by(things, ground.rows, item => item.kind.role is :bed)
    .within(ground.whole())
    .without(uprights)
  Work {
    mown_areas: shared.by_mower.map(share => share.count()),
    hand_area: shared.by_hand.count(),
    trimmed_length: border(runs_of(uprights), ground.grass),
    edged_length: border(runs_of(beds), ground.grass),
    stops: things.count(thing => touches_grass(thing, ground)),
    scraps: count_scraps(ground, mowers, shared),
    bed_area: beds.count(),
  }
}

// The trimmer has to stop at each obstacle that touches grass.
pub fn touches_grass(thing: Placed, ground: Ground) -> Bool {
  thing.item.kind.is_obstacle() and border(thing.runs, ground.grass) > 0
}

// A scrap is a piece of grass that the widest mower at work leaves, so that someone has to go back
// for it.
fn count_scraps(ground: Ground, mowers: [Mower], shared: Shares) -> Int {
  piece_sizes(left_by_widest(ground, mowers, shared))
    .count(size => size >= smallest_scrap_square_feet * patches_per_square_foot)
}

fn left_by_widest(ground: Ground, mowers: [Mower], shared: Shares) -> Region {
  require shared.by_mower.size == mowers.size
  claim if shared.by_mower.all(share => share.is_empty()) { result == ground.grass }
  claim every at in 0..mowers.size {
    picks_first = every other in 0..mowers.size {
      shared.by_mower[other].is_empty() or not outranks(mowers, other, at)
    }

    if picks_first and not shared.by_mower[at].is_empty() {
      every patch: Patch {
        result.has(patch) == (ground.grass.has(patch) and not shared.by_mower[at].has(patch))
      }
    }
  }

  var widest = shared.by_mower.find_where(share => not share.is_empty()) else return ground.grass
  for at in 0..mowers.size {
    invariant widest < mowers.size and not shared.by_mower[widest].is_empty()
    invariant every other in 0..at {
      shared.by_mower[other].is_empty() or not outranks(mowers, other, widest)
    }

    if not shared.by_mower[at].is_empty() and outranks(mowers, at, widest) { widest = at }
  }

  ground.grass.without(shared.by_mower[widest])
}
