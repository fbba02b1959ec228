// What the foreman is promised, in terms of the harm that must never happen. None of this runs.
// The promises about a yard that's behind narrow gaps are in labor/shut_yards.stet.
import ../grid/region { Patch, patch_inches }
import ./choices { Choice, chosen_at }
import ./deck
import ./ground { Ground }
import ./mower { Mower }
import ./reach { can_cut, can_get_to }
import ./shares { picks_before, share_out }

// No grass is missed or cut twice, and nobody is sent to cut what isn't grass.
pub proof fn each_patch_has_one_owner(
  ground: Ground,
  mowers: [Mower],
  choices: [Choice],
  patch: Patch,
) {
  spec shared = share_out(ground, mowers, choices)
  spec is_mown = any at in 0..mowers.size { shared.by_mower[at].has(patch) }
  claim ground.grass.has(patch) == (is_mown or shared.by_hand.has(patch))
  claim not (is_mown and shared.by_hand.has(patch))
  claim every a in 0..mowers.size {
    every b in 0..a {
      not (shared.by_mower[a].has(patch) and shared.by_mower[b].has(patch))
    }
  }

  someone_picks_first(ground, mowers, chosen_at(choices, patch), patch, mowers.size)
}

// However wide the others are, none of them is given grass that the chosen mower can cut.
pub proof fn the_chosen_mower_goes_first(
  ground: Ground,
  mowers: [Mower],
  choices: [Choice],
  at: Size,
  patch: Patch,
) {
  require at < mowers.size and share_out(ground, mowers, choices).by_mower[at].has(patch)
  claim every other in mowers {
    if chosen_at(choices, patch) == other.id and can_cut(ground, other, patch) {
      mowers[at].id == other.id
    }
  }
}

pub proof fn no_wider_mower_could_do_it(
  ground: Ground,
  mowers: [Mower],
  choices: [Choice],
  at: Size,
  patch: Patch,
) {
  require at < mowers.size and share_out(ground, mowers, choices).by_mower[at].has(patch)
  require chosen_at(choices, patch) != mowers[at].id
  claim every other in mowers {
    if can_cut(ground, other, patch) { other.width <= mowers[at].width }
  }
}

// This doesn't use `outranks`, so it checks that too.
pub proof fn a_tie_goes_to_the_faster(
  ground: Ground,
  mowers: [Mower],
  choices: [Choice],
  at: Size,
  patch: Patch,
) {
  require at < mowers.size and share_out(ground, mowers, choices).by_mower[at].has(patch)
  require chosen_at(choices, patch) != mowers[at].id
  claim every place, other in mowers {
    if can_cut(ground, other, patch) and other.width == mowers[at].width {
      other.speed < mowers[at].speed or (other.speed == mowers[at].speed and place >= at)
    }
  }
}

// Where banks overlap, the mower is within its limit on every one of them.
pub proof fn no_share_is_too_steep(
  ground: Ground,
  mowers: [Mower],
  choices: [Choice],
  at: Size,
  patch: Patch,
) {
  require at < mowers.size and share_out(ground, mowers, choices).by_mower[at].has(patch)
  claim every bank in ground.banks {
    if bank.region.has(patch) { bank.slope <= mowers[at].slope_limit }
  }

  claim not ground.obstacles.has(patch)
}

// Wherever a mower goes on its way, two things that it has to stay off, one on each side of it, are
// at least its own width apart.
pub proof fn no_gap_is_too_narrow(ground: Ground, mower: Mower, spot: Patch, a: Patch, b: Patch) {
  require can_get_to(ground, mower, spot)
  require not ground.is_passable(a, mower.slope_limit)
    and not ground.is_passable(b, mower.slope_limit)
  claim if a.y == spot.y and b.y == spot.y and a.x <= spot.x <= b.x {
    (b.x - a.x - 1) * patch_inches >= mower.width
  }

  claim if a.x == spot.x and b.x == spot.x and a.y <= spot.y <= b.y {
    (b.y - a.y - 1) * patch_inches >= mower.width
  }
}

// This covers a gap at any angle. No point of what a mower has to stay off is ever nearer to its
// center than half its width. The point is in half inches.
pub proof fn keeps_its_distance(
  ground: Ground,
  mower: Mower,
  spot: Patch,
  patch: Patch,
  x: Int,
  y: Int,
) {
  require can_get_to(ground, mower, spot) and not ground.is_passable(patch, mower.slope_limit)
  require deck.is_within(x, patch.x) and deck.is_within(y, patch.y)

  spec across = x - deck.center_at(mower.width, spot.x)
  spec down = y - deck.center_at(mower.width, spot.y)
  claim across * across + down * down >= mower.width * mower.width

  deck.covers_its_disc(mower.width, spot, patch, x, y)
}

// Among the first `count` mowers, if any can cut a patch, one of those picks before the rest.
proof fn someone_picks_first(
  ground: Ground,
  mowers: [Mower],
  chosen: Int?,
  patch: Patch,
  count: Size,
) {
  require count <= mowers.size
  claim (every at in 0..count { not can_cut(ground, mowers[at], patch) }) or any first in 0..count {
    can_cut(ground, mowers[first], patch) and every other in 0..count {
      not (picks_before(mowers, chosen, other, first) and can_cut(ground, mowers[other], patch))
    }
  }

  if count > 0 {
    someone_picks_first(ground, mowers, chosen, patch, count - 1)
  }
}
