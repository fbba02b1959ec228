// The brief's rule that a mower gets no lawn through a gap that's narrower than itself. A yard is
// any set of patches. None of this runs. There are three claims, and each adds something:
//
// 1. `nothing_is_given_through_a_gap` is the plain case, in which every way in is too narrow. The
//    mower has only the yard's rim.
// 2. `an_unused_way_in_gives_nothing` also allows a way in that isn't too narrow, so long as the
//    mower can't drive in by it. That opens no other gap to its deck. The first is proved from
//    this.
// 3. `no_mower_is_given_a_shut_yard` lets the deck further in. But the other two trust the gaps
//    that were found, which is only tested, and this holds even if one is missed.
import ../grid/region { Patch, Region, Run, patch_inches }
import ../grid/walks { Steps }
import ../mowing/choices { Choice }
import ../mowing/deck { Width }
import ../mowing/ground { Ground }
import ../mowing/mower { Mower }
import ../mowing/reach { can_cut, can_get_to, drivable_spots, is_in_narrow_gap }
import ../mowing/shares { share_out }
import ../mowing/ways { cuts, has_way, is_in_swath }
import ../plan/meaning { has_trailer, is_open }
import ../plan/plan { Plan }
import ./estimate { Estimate, estimate }

// Take a yard of any shape, where a mower has no room at any trailer, and each way in crosses a gap
// that's narrower than it. However far its deck could poke in, it's given only the yard's very rim.
pub proof fn nothing_is_given_through_a_gap(
  ground: Ground,
  mowers: [Mower],
  choices: [Choice],
  at: Size,
  yard: Region,
  patch: Patch,
) {
  require at < mowers.size and share_out(ground, mowers, choices).by_mower[at].has(patch)
  require every start in ground.trailers {
    not (yard.has(start) and reach.fits(ground, mowers[at], start))
  }

  require every a: Patch {
    every b: Patch {
      if walks.leads_into(yard, a, b) {
        is_shut_to(ground, mowers[at], a) or is_shut_to(ground, mowers[at], b)
      }
    }
  }

  claim is_outside_or_on_rim(yard, patch)

  spec drivable = reach.drivable_spots(ground, mowers[at])
  prove every spot: Patch {
    not (yard.has(spot) and can_get_to(ground, mowers[at], spot))
  } by {
    walks.stays_outside(drivable, ground.trailers, yard, spot)
  }

  an_unused_way_in_gives_nothing(ground, mowers, choices, at, yard, patch)
}

// Now take any yard that a mower can't drive into, whatever trailers and other ways in it has. The
// mower isn't given a patch there that its deck gets to only by poking through a narrow gap.
pub proof fn an_unused_way_in_gives_nothing(
  ground: Ground,
  mowers: [Mower],
  choices: [Choice],
  at: Size,
  yard: Region,
  patch: Patch,
) {
  require at < mowers.size and share_out(ground, mowers, choices).by_mower[at].has(patch)
  require every spot: Patch {
    not (yard.has(spot) and can_get_to(ground, mowers[at], spot))
  }

  require every row: Int {
    if is_swept_from(ground, mowers[at], row, patch) {
      only_pokes_in(ground, mowers[at], row, yard)
    }
  }

  claim is_outside_or_on_rim(yard, patch)

  spec mower = mowers[at]
  spec narrow_gaps = reach.narrow_gaps_for(ground, mower)
  prove can_cut(ground, mower, patch)
  prove every pass: Run {
    if reach.is_pass(ground, mower, pass) and cuts(narrow_gaps, mower.width, pass, patch) {
      is_outside_or_on_rim(yard, patch)
    }
  } by {
    prove every under: Patch {
      if is_in_swath(mower.width, pass, under) {
        is_swept_from(ground, mower, pass.y, under) and ground.is_on_site(under)
      }
    }

    prove only_pokes_in(ground, mower, pass.y, yard)
    prove can_get_to(ground, mower, Patch { x: pass.span.from, y: pass.y })
    cuts_only_the_rim(narrow_gaps, mower.width, pass, yard, patch)
  }
}

// Take a yard of any shape, with no trailer in it, and no gate as wide as a mower. That mower is
// given only what its deck reaches from outside, which is less than half its width and a patch in.
pub proof fn no_mower_is_given_a_shut_yard(
  plan: Plan,
  shown: Estimate,
  at: Size,
  yard: Region,
  patch: Patch,
) {
  require shown == estimate(plan)
  require at < plan.mowers.size and shown.shares.by_mower[at].has(patch)
  require every spot: Patch { not (yard.has(spot) and has_trailer(plan, spot)) }
  require is_shut(plan, plan.mowers[at], yard)

  claim any outside: Patch {
    patches_apart = max((patch.x - outside.x).abs(), (patch.y - outside.y).abs())
    not yard.has(outside) and 2 * (patches_apart - 1) * patch_inches < plan.mowers[at].width
  }

  spec ground = shown.ground
  spec mower = plan.mowers[at]
  prove every spot: Patch {
    if reach.fits(ground, mower, spot) { not is_pinched(plan, mower, spot) }
  } by {
    fits_no_pinch(plan, ground, mower, spot)
  }

  prove every start in ground.trailers { has_trailer(plan, start) }
  prove walks.has_no_entrance(drivable_spots(ground, mower), yard)
  prove every spot: Patch {
    if can_get_to(ground, mower, spot) { not yard.has(spot) }
  } by {
    walks.stays_outside(drivable_spots(ground, mower), ground.trailers, yard, spot)
  }

  prove reach.can_cut(ground, mower, patch)
}

// The terms that the claims use.

spec fn is_outside_or_on_rim(yard: Region, patch: Patch) -> Bool {
  any outside: Patch {
    not yard.has(outside) and (patch.x - outside.x).abs() <= 1 and (patch.y - outside.y).abs() <= 1
  }
}

spec fn is_shut_to(ground: Ground, mower: Mower, patch: Patch) -> Bool {
  not ground.is_passable(patch, mower.slope_limit) or is_in_narrow_gap(ground, mower, patch)
}

// Whether the deck goes over the patch while the mower is somewhere in this row.
spec fn is_swept_from(ground: Ground, mower: Mower, row: Int, patch: Patch) -> Bool {
  any spot: Patch {
    spot.y == row and can_get_to(ground, mower, spot) and deck.covers(mower.width, spot, patch)
  }
}

// Whether the deck, while the mower is in this row, comes into the yard only across narrow gaps.
spec fn only_pokes_in(ground: Ground, mower: Mower, row: Int, yard: Region) -> Bool {
  every a: Patch {
    every b: Patch {
      if walks.leads_into(yard, a, b)
          and is_swept_from(ground, mower, row, a)
          and is_swept_from(ground, mower, row, b) {
        is_in_narrow_gap(ground, mower, a) or is_in_narrow_gap(ground, mower, b)
      }
    }
  }
}

// Whether the patch is closed to the mower, or in a gap that's narrower than it, across or down.
spec fn is_pinched(plan: Plan, mower: Mower, patch: Patch) -> Bool {
  any a: Patch {
    any b: Patch {
      is_across = a.y == patch.y and b.y == patch.y and a.x <= patch.x <= b.x
      is_down = a.x == patch.x and b.x == patch.x and a.y <= patch.y <= b.y
      not is_open(plan, a, mower.slope_limit)
        and not is_open(plan, b, mower.slope_limit)
        and (is_across or is_down)
        and (b.x - a.x + b.y - a.y - 1) * patch_inches < mower.width
    }
  }
}

// Whether each step into the yard begins or ends at a pinch.
spec fn is_shut(plan: Plan, mower: Mower, yard: Region) -> Bool {
  every a: Patch {
    every b: Patch {
      if walks.leads_into(yard, a, b) { is_pinched(plan, mower, a) or is_pinched(plan, mower, b) }
    }
  }
}

// The lemmas that their proofs use.

// A pass that's outside a yard cuts only its rim, if the swath comes in nowhere but across a gap.
proof fn cuts_only_the_rim(
  narrow_gaps: Region,
  width: Width,
  pass: Run,
  yard: Region,
  patch: Patch,
) {
  require is_shut_out(narrow_gaps, width, pass, yard) and cuts(narrow_gaps, width, pass, patch)
  claim any outside: Patch {
    not yard.has(outside) and (patch.x - outside.x).abs() <= 1 and (patch.y - outside.y).abs() <= 1
  }

  prove every end: Patch {
    every steps: Steps {
      not (has_way(narrow_gaps, width, pass, end, steps) and yard.has(end))
    }
  } by {
    way_stays_outside(narrow_gaps, width, pass, yard, end, steps)
  }
}

spec fn is_shut_out(narrow_gaps: Region, width: Width, pass: Run, yard: Region) -> Bool {
  not yard.has(Patch { x: pass.span.from, y: pass.y }) and every a: Patch {
    every b: Patch {
      if walks.leads_into(yard, a, b)
          and is_in_swath(width, pass, a)
          and is_in_swath(width, pass, b) {
        narrow_gaps.has(a) or narrow_gaps.has(b)
      }
    }
  }
}

proof fn way_stays_outside(
  narrow_gaps: Region,
  width: Width,
  pass: Run,
  yard: Region,
  end: Patch,
  steps: Steps,
) {
  require is_shut_out(narrow_gaps, width, pass, yard)
  decreases steps.count
  claim not (has_way(narrow_gaps, width, pass, end, steps) and yard.has(end))

  if steps.count > 0 {
    fewer = Steps { count: steps.count - 1 }
    prove every before: Patch {
      not (has_way(narrow_gaps, width, pass, before, fewer) and yard.has(before))
    } by {
      way_stays_outside(narrow_gaps, width, pass, yard, before, fewer)
    }
  }
}

proof fn fits_no_pinch(plan: Plan, ground: Ground, mower: Mower, spot: Patch) {
  require meaning.is_ground_of(plan, ground) and reach.fits(ground, mower, spot)
  claim not is_pinched(plan, mower, spot)
}
