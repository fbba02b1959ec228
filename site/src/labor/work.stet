// Measures the work that one visit to the site takes.
import ../grid/measure { piece_sizes }
import ../grid/region { Patch, Region, patches_per_foot }
import ../mowing/ground { Ground }
import ../mowing/mower { Mower }
import ../mowing/shares { Shares, outranks }
import ../plan/survey { Placed, covered_by }
import ./edges { Edges, measure_edges }

pub const patches_per_square_foot = patches_per_foot * patches_per_foot

// A smaller piece, such as the corner that a round deck misses, is cut in passing.
pub const smallest_scrap_square_feet = 5

// Areas are in patches, and lengths are in tenths of an inch.
pub data Work {
  mown_areas: List<Int>,
  hand_area: Int,
  trimmed_length: Int,
  edged_length: Int,
  stops: Int,
  scraps: Int,
  bed_area: Int,
}

pub fn measure_work(things: [Placed], ground: Ground, mowers: [Mower], shared: Shares) -> Work {
  uprights = covered_by(things, ground.rows, item => item.kind.role is :upright)
  beds = covered_by(things, ground.rows, item => item.kind.role is :bed)
    .within(ground.whole())
    .without(uprights)
  Edges { trimmed_length, edged_length, stops } = measure_edges(things, ground)
  Work {
    mown_areas: shared.by_mower.map(share => share.count()),
    hand_area: shared.by_hand.count(),
    trimmed_length,
    edged_length,
    stops,
    scraps: count_scraps(mowers, shared),
    bed_area: beds.count(),
  }
}

// A scrap is a piece of grass that a smaller mower or the hand crew has to go back for. Each makes
// its own trip, so pieces that touch are counted apart if their owners differ.
fn count_scraps(mowers: [Mower], shared: Shares) -> Int {
  require shared.by_mower.size == mowers.size

  // Each piece is a trip, but for those of the widest mower that has one.
  spec counts = shared.by_mower.map(count_pieces)
  spec all_pieces = counts.sum() + count_pieces(shared.by_hand)
  claim if counts.all(count => count == 0) { result == all_pieces }
  claim every at in 0..mowers.size {
    is_widest = every other in 0..mowers.size {
      counts[other] == 0 or not outranks(mowers, other, at)
    }

    if is_widest and counts[at] > 0 { result == all_pieces - counts[at] }
  }

  pieces = shared.by_mower.map(count_pieces)
  total = pieces.sum() + count_pieces(shared.by_hand)
  var widest = pieces.find_where(count => count > 0) else return total
  for at in 0..mowers.size {
    invariant widest < mowers.size and pieces[widest] > 0
    invariant every other in 0..at { pieces[other] == 0 or not outranks(mowers, other, widest) }

    if pieces[at] > 0 and outranks(mowers, at, widest) { widest = at }
  }

  total - pieces[widest]
}

// The pieces that are large enough to unload a mower for.
fn count_pieces(share: Region) -> Int {
  piece_sizes(share).count(size => size >= smallest_scrap_square_feet * patches_per_square_foot)
}
