// What a drawn plan means for each patch. None of this runs: it's the definition that survey.stet
// is proved against. It names the kinds itself, so that a slip in their table of roles can't hide.
import ../grid/region { Patch, patch_inches }
import ../mowing/ground { Degrees, Ground }
import ./item { Item, Kind }
import ./plan { Plan }
import ./raster

// The proofs stop here. Which patches a thing takes up is only tested, in raster.tests and
// labor/walls.tests.
pub spec fn takes_up(item: Item, patch: Patch) -> Bool {
  opaque

  if stops_mowers(item.kind) {
    raster.patches_blocked_by(item.shape).any(run => run.has(patch))
  } else {
    raster.patches_under(item.shape).any(run => run.has(patch))
  }
}

// A kind that's added later stops mowers, unless it's listed here.
pub spec fn stops_mowers(kind: Kind) -> Bool { kind is not :lawn | :bank | :paving | :trailer }

pub spec fn is_on_site(plan: Plan, patch: Patch) -> Bool {
  0 <= patch.x * patch_inches < plan.width * 12 and 0 <= patch.y * patch_inches < plan.depth * 12
}

pub spec fn is_blocked(plan: Plan, patch: Patch) -> Bool {
  any item in plan.items { stops_mowers(item.kind) and takes_up(item, patch) }
}

pub spec fn is_steeper_than(plan: Plan, patch: Patch, limit: Degrees) -> Bool {
  any item in plan.items {
    item.kind is :bank and item.slope > limit and takes_up(item, patch)
  }
}

// Whether a mower with this slope limit may be on the patch. The order of drawing plays no part.
pub spec fn is_open(plan: Plan, patch: Patch, limit: Degrees) -> Bool {
  is_on_site(plan, patch)
    and not is_blocked(plan, patch)
    and not is_steeper_than(plan, patch, limit)
}

// Whether one of these items lays grass on the patch, and no later one paves it.
spec fn is_turfed(items: [Item], patch: Patch) -> Bool {
  any at, item in items {
    item.kind is :lawn | :bank and takes_up(item, patch) and every later in at + 1..items.size {
      not (items[later].kind is :paving and takes_up(items[later], patch))
    }
  }
}

pub spec fn is_grass(plan: Plan, patch: Patch) -> Bool {
  is_on_site(plan, patch) and is_turfed(plan.items, patch) and not is_blocked(plan, patch)
}

pub spec fn lays_grass(item: Item, patch: Patch) -> Bool {
  item.kind is :lawn | :bank and takes_up(item, patch)
}

// Whether the lawn or bank that's on top at this patch names the mower with this id.
pub spec fn is_chosen(plan: Plan, id: Int, patch: Patch) -> Bool {
  any at, item in plan.items {
    item.cut_with == id
      and lays_grass(item, patch)
      and every later in at + 1..plan.items.size { not lays_grass(plan.items[later], patch) }
  }
}

pub spec fn has_trailer(plan: Plan, patch: Patch) -> Bool {
  any item in plan.items {
    center = item.shape.corners[0]
    item.kind is :trailer
      and patch.x * patch_inches <= center.x < (patch.x + 1) * patch_inches
      and patch.y * patch_inches <= center.y < (patch.y + 1) * patch_inches
  }
}

// Whether two plans are the same, but for the mowers that their lawns choose.
pub spec fn are_drawn_alike(plan: Plan, other: Plan) -> Bool {
  other == Plan { ..plan, items: other.items }
    and other.items.size == plan.items.size
    and every at, item in plan.items {
      other.items[at] == Item { ..item, cut_with: other.items[at].cut_with }
    }
}

// Whether the ground has all that was drawn, and nothing else.
pub spec fn is_ground_of(plan: Plan, ground: Ground) -> Bool {
  (every patch: Patch { ground.grass.has(patch) == is_grass(plan, patch) })
    and (every patch: Patch { ground.trailers.has(patch) == has_trailer(plan, patch) })
    and every patch: Patch {
      every limit: Degrees {
        ground.is_passable(patch, limit) == is_open(plan, patch, limit)
      }
    }
}

pub proof fn choices_change_no_ground(plan: Plan, other: Plan) {
  require are_drawn_alike(plan, other)
  claim every at, item in plan.items {
    every patch: Patch { takes_up(item, patch) == takes_up(other.items[at], patch) }
  }

  claim every patch: Patch { is_grass(plan, patch) == is_grass(other, patch) }
  claim every patch: Patch { has_trailer(plan, patch) == has_trailer(other, patch) }
  claim every patch: Patch {
    every limit: Degrees { is_open(plan, patch, limit) == is_open(other, patch, limit) }
  }
}
