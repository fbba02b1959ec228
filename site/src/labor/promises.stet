// The brief's rules, from the plan that was drawn to the estimate that the page shows. They rest on
// mowing/promises.stet, which has them for any ground. None of this runs.
import ../editing/edits { with_choice }
import ../grid/region { Patch, Region, patch_inches }
import ../grid/walks
import ../mowing/choices { chosen_at }
import ../mowing/deck
import ../mowing/ground { Ground }
import ../mowing/mower { Mower }
import ../mowing/promises as mowing
import ../mowing/reach { can_cut, can_get_to, drivable_spots }
import ../plan/gaps
import ../plan/meaning { has_trailer, is_chosen, is_grass, is_open, stops_mowers, takes_up }
import ../plan/picture { Picture }
import ../plan/plan { Plan }
import ./estimate { Estimate, estimate }

pub proof fn all_the_grass_has_one_owner(plan: Plan, shown: Estimate, patch: Patch) {
  require shown == estimate(plan)

  spec shared = shown.shares
  spec is_mown = any at in 0..plan.mowers.size { shared.by_mower[at].has(patch) }
  claim is_grass(plan, patch) == (is_mown or shared.by_hand.has(patch))
  claim not (is_mown and shared.by_hand.has(patch))
  claim every a in 0..plan.mowers.size {
    every b in 0..a {
      not (shared.by_mower[a].has(patch) and shared.by_mower[b].has(patch))
    }
  }

  mowing.each_patch_has_one_owner(shown.ground, plan.mowers, shown.choices, patch)
}

// A mower has all the grass that it can cut, wherever the lawn or bank on top chooses it.
pub proof fn a_choice_is_followed(plan: Plan, shown: Estimate, at: Size, patch: Patch) {
  require shown == estimate(plan) and plan.is_sound() and at < plan.mowers.size
  require is_grass(plan, patch) and is_chosen(plan, plan.mowers[at].id, patch)
  claim shown.shares.by_mower[at].has(patch) == can_cut(shown.ground, plan.mowers[at], patch)
}

// Anywhere else, which is everywhere if each lawn says Widest, no wider mower is passed over.
pub proof fn the_rest_goes_by_width(plan: Plan, shown: Estimate, at: Size, patch: Patch) {
  require shown == estimate(plan)
  require at < plan.mowers.size and shown.shares.by_mower[at].has(patch)
  require not is_chosen(plan, plan.mowers[at].id, patch)
  claim every other in plan.mowers {
    if can_cut(shown.ground, other, patch) { other.width <= plan.mowers[at].width }
  }
}

// Off the lawn that a choice is made for, each patch keeps its owner.
pub proof fn a_choice_changes_no_other_grass(
  plan: Plan,
  lawn: Size,
  cut_with: Int?,
  next: Plan,
  before: Estimate,
  after: Estimate,
  patch: Patch,
) {
  require plan.is_sound() and lawn < plan.items.size
  require with_choice(plan, plan.items[lawn].id, cut_with) == next
  require before == estimate(plan) and after == estimate(next)
  require not takes_up(plan.items[lawn], patch)
  claim after.shares.by_hand.has(patch) == before.shares.by_hand.has(patch)
  claim every at in 0..plan.mowers.size {
    after.shares.by_mower[at].has(patch) == before.shares.by_mower[at].has(patch)
  }

  // The same mowers can cut the patch as before.
  meaning.choices_change_no_ground(plan, next)
  prove every at in 0..plan.mowers.size {
    can_cut(before.ground, plan.mowers[at], patch) == can_cut(after.ground, plan.mowers[at], patch)
  } by {
    choices_change_no_reach(plan, next, before, after, at, patch)
  }

  // And the same one is chosen for it.
  prove every id: Int { is_chosen(plan, id, patch) == is_chosen(next, id, patch) }
  prove if chosen_at(before.choices, patch) is some(id) { is_chosen(next, id, patch) }
  prove if chosen_at(after.choices, patch) is some(id) { is_chosen(plan, id, patch) }
  prove chosen_at(before.choices, patch) == chosen_at(after.choices, patch)
  prove before.ground.grass.has(patch) == after.ground.grass.has(patch)
  prove next.mowers == plan.mowers
}

// So a mower may still drive across a lawn that's chosen for another.
proof fn choices_change_no_reach(
  plan: Plan,
  next: Plan,
  before: Estimate,
  after: Estimate,
  at: Size,
  patch: Patch,
) {
  require meaning.are_drawn_alike(plan, next) and at < plan.mowers.size
  require before == estimate(plan) and after == estimate(next)

  spec mower = plan.mowers[at]
  claim can_cut(before.ground, mower, patch) == can_cut(after.ground, mower, patch)

  meaning.choices_change_no_ground(plan, next)
  gaps.choices_move_no_gap(plan, next)

  prove every spot: Patch {
    before.ground.is_passable(spot, mower.slope_limit)
      == after.ground.is_passable(spot, mower.slope_limit)
  }

  reach.cuts_alike(before.ground, after.ground, mower, patch)
}

// No mower is sent into a pond, through a sign or up a bank that's too steep for it.
pub proof fn no_mower_is_given_what_it_must_stay_off(
  plan: Plan,
  shown: Estimate,
  at: Size,
  patch: Patch,
) {
  require shown == estimate(plan)
  require at < plan.mowers.size and shown.shares.by_mower[at].has(patch)
  claim every item in plan.items {
    is_too_steep = item.kind is :bank and item.slope > plan.mowers[at].slope_limit
    if is_too_steep or stops_mowers(item.kind) { not takes_up(item, patch) }
  }

  prove shown.ground.is_passable(patch, plan.mowers[at].slope_limit)
}

// Nor does it cross one on its way, or leave the site.
pub proof fn no_mower_crosses_what_it_must_stay_off(
  plan: Plan,
  shown: Estimate,
  mower: Mower,
  spot: Patch,
) {
  require shown == estimate(plan) and can_get_to(shown.ground, mower, spot)
  claim every patch: Patch {
    if deck.covers(mower.width, spot, patch) { is_open(plan, patch, mower.slope_limit) }
  }
}

// Whether the patch is closed to the mower, or in a gap that's narrower than it, across or down.
spec fn is_pinched(plan: Plan, mower: Mower, patch: Patch) -> Bool {
  any a: Patch {
    any b: Patch {
      is_across = a.y == patch.y and b.y == patch.y and a.x <= patch.x <= b.x
      is_down = a.x == patch.x and b.x == patch.x and a.y <= patch.y <= b.y
      not is_open(plan, a, mower.slope_limit)
        and not is_open(plan, b, mower.slope_limit)
        and (is_across or is_down)
        and (b.x - a.x + b.y - a.y - 1) * patch_inches < mower.width
    }
  }
}

// Whether each step into the yard begins or ends at a pinch.
spec fn is_shut(plan: Plan, mower: Mower, yard: Region) -> Bool {
  every a: Patch {
    every b: Patch {
      if walks.leads_into(yard, a, b) { is_pinched(plan, mower, a) or is_pinched(plan, mower, b) }
    }
  }
}

// Take a yard of any shape, with no trailer in it, and no gate as wide as a mower. That mower is
// given only what its deck reaches from outside, which is less than half its width and a patch in.
// That holds whatever gaps the survey finds. For those that it does, mowing/promises.stet has more.
pub proof fn no_mower_is_given_a_shut_yard(
  plan: Plan,
  shown: Estimate,
  at: Size,
  yard: Region,
  patch: Patch,
) {
  require shown == estimate(plan)
  require at < plan.mowers.size and shown.shares.by_mower[at].has(patch)
  require every spot: Patch { not (yard.has(spot) and has_trailer(plan, spot)) }
  require is_shut(plan, plan.mowers[at], yard)

  claim any outside: Patch {
    patches_apart = max((patch.x - outside.x).abs(), (patch.y - outside.y).abs())
    not yard.has(outside) and 2 * (patches_apart - 1) * patch_inches < plan.mowers[at].width
  }

  spec ground = shown.ground
  spec mower = plan.mowers[at]
  prove every spot: Patch {
    if reach.fits(ground, mower, spot) { not is_pinched(plan, mower, spot) }
  } by {
    fits_no_pinch(plan, ground, mower, spot)
  }

  prove every start in ground.trailers { has_trailer(plan, start) }
  prove walks.has_no_entrance(drivable_spots(ground, mower), yard)
  prove every spot: Patch {
    if can_get_to(ground, mower, spot) { not yard.has(spot) }
  } by {
    walks.stays_outside(drivable_spots(ground, mower), ground.trailers, yard, spot)
  }

  prove reach.can_cut(ground, mower, patch)
}

proof fn fits_no_pinch(plan: Plan, ground: Ground, mower: Mower, spot: Patch) {
  require meaning.is_ground_of(plan, ground) and reach.fits(ground, mower, spot)
  claim not is_pinched(plan, mower, spot)
}

// Choosing, placing or removing a picture changes nothing else in a plan, as placing.stet claims.
pub proof fn a_picture_changes_nothing(plan: Plan, picture: Picture?) {
  claim estimate(Plan { ..plan, picture }) == estimate(plan)
}
