// The brief's rules, from the plan that was drawn to the estimate that the page shows. They rest on
// mowing/promises.stet, which has them for any ground. Those about yards are in shut_yards.stet.
// None of this runs.
import ../editing/edits { with_choice }
import ../grid/region { Patch }
import ../mowing/choices { chosen_at }
import ../mowing/deck
import ../mowing/mower { Mower }
import ../mowing/promises as mowing
import ../mowing/reach { can_cut, can_get_to }
import ../plan/gaps
import ../plan/meaning { is_chosen, is_grass, is_open, stops_mowers, takes_up }
import ../plan/picture { Picture }
import ../plan/plan { Plan }
import ./estimate { Estimate, estimate }

pub proof fn all_the_grass_has_one_owner(plan: Plan, shown: Estimate, patch: Patch) {
  require shown == estimate(plan)

  spec shared = shown.shares
  spec is_mown = any at in 0..plan.mowers.size { shared.by_mower[at].has(patch) }
  claim is_grass(plan, patch) == (is_mown or shared.by_hand.has(patch))
  claim not (is_mown and shared.by_hand.has(patch))
  claim every a in 0..plan.mowers.size {
    every b in 0..a {
      not (shared.by_mower[a].has(patch) and shared.by_mower[b].has(patch))
    }
  }

  mowing.each_patch_has_one_owner(shown.ground, plan.mowers, shown.choices, patch)
}

// A mower has all the grass that it can cut, wherever the lawn or bank on top chooses it.
pub proof fn a_choice_is_followed(plan: Plan, shown: Estimate, at: Size, patch: Patch) {
  require shown == estimate(plan) and plan.is_sound() and at < plan.mowers.size
  require is_grass(plan, patch) and is_chosen(plan, plan.mowers[at].id, patch)
  claim shown.shares.by_mower[at].has(patch) == can_cut(shown.ground, plan.mowers[at], patch)
}

// Anywhere else, which is everywhere if each lawn says Widest, no wider mower is passed over.
pub proof fn the_rest_goes_by_width(plan: Plan, shown: Estimate, at: Size, patch: Patch) {
  require shown == estimate(plan)
  require at < plan.mowers.size and shown.shares.by_mower[at].has(patch)
  require not is_chosen(plan, plan.mowers[at].id, patch)
  claim every other in plan.mowers {
    if can_cut(shown.ground, other, patch) { other.width <= plan.mowers[at].width }
  }
}

// Off the lawn that a choice is made for, each patch keeps its owner.
pub proof fn a_choice_changes_no_other_grass(
  plan: Plan,
  lawn: Size,
  cut_with: Int?,
  next: Plan,
  before: Estimate,
  after: Estimate,
  patch: Patch,
) {
  require plan.is_sound() and lawn < plan.items.size
  require with_choice(plan, plan.items[lawn].id, cut_with) == next
  require before == estimate(plan) and after == estimate(next)
  require not takes_up(plan.items[lawn], patch)
  claim after.shares.by_hand.has(patch) == before.shares.by_hand.has(patch)
  claim every at in 0..plan.mowers.size {
    after.shares.by_mower[at].has(patch) == before.shares.by_mower[at].has(patch)
  }

  // The same mowers can cut the patch as before.
  meaning.choices_change_no_ground(plan, next)
  prove every at in 0..plan.mowers.size {
    can_cut(before.ground, plan.mowers[at], patch) == can_cut(after.ground, plan.mowers[at], patch)
  } by {
    choices_change_no_reach(plan, next, before, after, at, patch)
  }

  // And the same one is chosen for it.
  prove every id: Int { is_chosen(plan, id, patch) == is_chosen(next, id, patch) }
  prove if chosen_at(before.choices, patch) is some(id) { is_chosen(next, id, patch) }
  prove if chosen_at(after.choices, patch) is some(id) { is_chosen(plan, id, patch) }
  prove chosen_at(before.choices, patch) == chosen_at(after.choices, patch)
  prove before.ground.grass.has(patch) == after.ground.grass.has(patch)
  prove next.mowers == plan.mowers
}

// So a mower may still drive across a lawn that's chosen for another.
proof fn choices_change_no_reach(
  plan: Plan,
  next: Plan,
  before: Estimate,
  after: Estimate,
  at: Size,
  patch: Patch,
) {
  require meaning.are_drawn_alike(plan, next) and at < plan.mowers.size
  require before == estimate(plan) and after == estimate(next)

  spec mower = plan.mowers[at]
  claim can_cut(before.ground, mower, patch) == can_cut(after.ground, mower, patch)

  meaning.choices_change_no_ground(plan, next)
  gaps.choices_move_no_gap(plan, next)

  prove every spot: Patch {
    before.ground.is_passable(spot, mower.slope_limit)
      == after.ground.is_passable(spot, mower.slope_limit)
  }

  reach.cuts_alike(before.ground, after.ground, mower, patch)
}

// No mower is sent into a pond, through a sign or up a bank that's too steep for it.
pub proof fn no_mower_is_given_what_it_must_stay_off(
  plan: Plan,
  shown: Estimate,
  at: Size,
  patch: Patch,
) {
  require shown == estimate(plan)
  require at < plan.mowers.size and shown.shares.by_mower[at].has(patch)
  claim every item in plan.items {
    is_too_steep = item.kind is :bank and item.slope > plan.mowers[at].slope_limit
    if is_too_steep or stops_mowers(item.kind) { not takes_up(item, patch) }
  }

  prove shown.ground.is_passable(patch, plan.mowers[at].slope_limit)
}

// Nor does it cross one on its way, or leave the site.
pub proof fn no_mower_crosses_what_it_must_stay_off(
  plan: Plan,
  shown: Estimate,
  mower: Mower,
  spot: Patch,
) {
  require shown == estimate(plan) and can_get_to(shown.ground, mower, spot)
  claim every patch: Patch {
    if deck.covers(mower.width, spot, patch) { is_open(plan, patch, mower.slope_limit) }
  }
}

// Choosing, placing or removing a picture changes nothing else in a plan, as placing.stet claims.
pub proof fn a_picture_changes_nothing(plan: Plan, picture: Picture?) {
  claim estimate(Plan { ..plan, picture }) == estimate(plan)
}
