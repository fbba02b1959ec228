// Joins trees, posts, signs and beds into one mulched bed.
import ../grid/region { patches_per_foot }
import ../plan/item { Item }
import ../plan/outline { covers_all }
import ../plan/places { longest_side_feet }
import ../plan/plan { Plan }
import ../plan/raster
import ../plan/rope { rope_round }
import ../plan/shape { Shape, hull }

// How far the mulch goes beyond a trunk, in inches.
const mulch_margin = 24

pub fn can_join(item: Item) -> Bool { item.kind is :tree | :post | :sign | :bed }

// The new bed is the plan's last item, and takes the place of any beds that were joined, and the
// name of the largest. Gives none if there's nothing to put in it, or if it's there already.
pub fn joined(plan: Plan, ids: [Int]) -> Plan? {
  claim if plan.is_sound() and result is some(next) { next.is_sound() }

  // Only a bed that's been joined goes.
  claim if plan.is_sound() and result is some(next) {
    every item in plan.items {
      next.items.has(item) or (item.kind is :bed and ids.has(item.id))
    }
  }

  members = plan.items.filter(item => ids.has(item.id) and can_join(item))
  beds = members.filter(item => item.kind is :bed)
  largest = beds.max_by(bed => area_of(bed.shape, plan)) else return with_new_bed(plan, members)
  shapes = members.map(item => mulch_for(item))
  if beds is [only] and covers_all(only.shape, shapes, plan.far_corner()) { return none }
  old_beds = beds.map(item => item.id)
  var next = plan.without(old_beds)
  prove every id in old_beds {
    any item in plan.items { item.id == id and item.kind is :bed and ids.has(id) }
  }

  next.add(:bed, try rope_round(shapes, plan.far_corner()))
  next.items[next.items.size - 1].name = largest.name
  next
}

// With no bed among the members, the new one has the widest mulch of any all round.
fn with_new_bed(plan: Plan, members: [Item]) -> Plan? {
  claim if plan.is_sound()
      and members.all(item => plan.holds(item.shape))
      and result is some(next) {
    next.is_sound() and plan.items.all(item => next.items.has(item))
  }

  radius = try members.map(item => mulch_for(item).radius).max()
  bed = Shape { corners: hull(members.flat_map(item => item.shape.corners)), radius }
  if plan.items.any(item => item.kind is :bed and item.shape == bed) { return none }

  // The bed is on the site, since each of its corners is a member's.
  prove every corner in bed.corners {
    any item in members { item.shape.corners.has(corner) }
  }

  var next = plan
  next.add(:bed, bed)
  next
}

// The ground that the joined bed has to have for one member.
fn mulch_for(item: Item) -> Shape {
  if item.kind is :bed { return item.shape }
  Shape { ..item.shape, radius: min(item.shape.radius + mulch_margin, longest_side_feet * 12) }
}

// The patches of the site that a bed overlaps. That leaves out a line with no thickness, though the
// page counts the patches that such a line blocks as weeding.
fn area_of(shape: Shape, plan: Plan) -> Int {
  (columns, rows) = (plan.width * patches_per_foot, plan.depth * patches_per_foot)
  raster.patches_under(shape)
    .filter(run => 0 <= run.y < rows)
    .sum(run => max(0, min(run.span.to, columns) - max(run.span.from, 0)))
}
