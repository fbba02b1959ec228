// Joins trees, posts, signs and beds into one mulched bed.
import ../plan/item { Item }
import ../plan/plan { Plan }
import ../plan/shape { Shape, hull, longest_side_feet }

// How far the mulch goes beyond a trunk, in inches.
const mulch_margin = 24

pub fn can_join(item: Item) -> Bool { item.kind is :tree | :post | :sign | :bed }

// The new bed is the plan's last item, and takes the place of any beds that were joined. Gives none
// if there's nothing to put in it, or if it's there already.
pub fn joined(plan: Plan, ids: [Int]) -> Plan? {
  claim if plan.is_sound() and result is some(next) { next.is_sound() }

  // Only a bed that's been joined goes.
  claim if plan.is_sound() and result is some(next) {
    every item in plan.items {
      next.items.has(item) or (item.kind is :bed and ids.has(item.id))
    }
  }

  members = plan.items.filter(item => ids.has(item.id) and can_join(item))
  radius = try members
    .map(item => item.shape.radius + if item.kind is :bed { 0 } else { mulch_margin })
    .max()
  bed = Shape {
    corners: hull(members.flat_map(item => item.shape.corners)),
    radius: min(radius, longest_side_feet * 12),
  }

  old_beds = members.filter(item => item.kind is :bed).map(item => item.id)
  if members.size == 1 and old_beds.size == 1 { return none }
  if plan.items.any(item => item.kind is :bed and item.shape == bed) { return none }
  var next = plan.without(old_beds)
  prove every corner in bed.corners {
    any item in members { item.shape.corners.has(corner) }
  }

  prove every id in old_beds {
    any item in plan.items { item.id == id and item.kind is :bed and ids.has(id) }
  }

  next.add(:bed, bed)
  next
}
