// Changes to a plan's items. Each gives a new plan, so that it can be tried before it's kept.
import ../plan/item { Item, Kind }
import ../plan/places { Point }
import ../plan/plan { Plan }
import ../plan/shape { Shape }

// What's drawn or dragged lands on multiples of this many inches, which are edges of patches.
pub const snap_inches = 6

const sign_length = 72

pub fn snapped(inches: Int) -> Int {
  (inches + snap_inches / 2).floor_div(snap_inches) * snap_inches
}

pub fn snapped_point(point: Point) -> Point { Point { x: snapped(point.x), y: snapped(point.y) } }

// Whether each item keeps its radius and its corners, and they all lie as they did from its first.
pub spec fn keeps_every_shape(plan: Plan, next: Plan) -> Bool {
  next.items.size == plan.items.size and every at, item in plan.items {
    (before, after) = (item.shape.corners, next.items[at].shape.corners)
    next.items[at].shape.radius == item.shape.radius
      and after.size == before.size
      and every corner in 0..before.size {
        after[corner].x - after[0].x == before[corner].x - before[0].x
          and after[corner].y - after[0].y == before[corner].y - before[0].y
      }
  }
}

// Moves the items together, as far as they can go with every corner still on the site.
pub fn moved(plan: Plan, ids: [Int], right: Int, down: Int) -> Plan {
  claim if plan.is_sound() { result.is_sound() }
  claim every at, item in plan.items { ids.has(item.id) or result.items.get(at) == item }
  claim keeps_every_shape(plan, result)

  corners = plan.items.filter(item => ids.has(item.id)).flat_map(item => item.shape.corners)
  if corners.is_empty() { return plan }
  together = Shape { corners }
  bounds = together.bounds()
  x = right.clamp(-bounds.left, plan.width * 12 - bounds.right)
  y = down.clamp(-bounds.top, plan.depth * 12 - bounds.bottom)
  prove every item in plan.items {
    if ids.has(item.id) {
      every corner in item.shape.corners { together.corners.has(corner) }
    }
  }

  items = plan.items.map(item => if ids.has(item.id) { shifted(item, x, y) } else { item })

  Plan { ..plan, items }
}

fn shifted(item: Item, x: Int, y: Int) -> Item {
  claim result == Item { ..item, shape: result.shape } and result.shape.radius == item.shape.radius
  claim result.shape.corners.size == item.shape.corners.size
  claim every at, corner in result.shape.corners {
    corner.x == item.shape.corners[at].x + x and corner.y == item.shape.corners[at].y + y
  }

  corners = item.shape.corners.map(corner => Point { x: corner.x + x, y: corner.y + y })
  Item { ..item, shape: Shape { ..item.shape, corners } }
}

// The site may have shrunk since the shape's first corners were placed.
fn can_draw(plan: Plan, shape: Shape) -> Bool { shape.has_area() and plan.holds(shape) }

// Gives none for a shape that can't be drawn, and for an exact copy, as a double click would make.
pub fn with_new(plan: Plan, kind: Kind, shape: Shape) -> Plan? {
  claim if plan.is_sound() and result is some(next) { next.is_sound() }

  is_copy = plan.items.any(item => item.kind == kind and item.shape == shape)
  if is_copy or not can_draw(plan, shape) { return none }
  var next = plan
  next.add(kind, shape)
  next
}

// The shape of a thing that's placed with one click.
pub fn stamp(plan: Plan, kind: Kind, at: Point) -> Shape {
  if kind is not :sign { return Shape { corners: [at], radius: kind.usual_radius } }
  left = (at.x - sign_length / 2).clamp(0, plan.width * 12 - sign_length)
  Shape {
    corners: [Point { ..at, x: left }, Point { ..at, x: left + sign_length }],
    radius: kind.usual_radius,
  }
}

// Whether two plans are the same, but for the shape of one item.
pub spec fn changes_only_shape(plan: Plan, next: Plan, id: Int) -> Bool {
  next == Plan { ..plan, items: next.items }
    and next.items.size == plan.items.size
    and every at, item in plan.items {
      next.items[at]
        == if item.id == id { Item { ..item, shape: next.items[at].shape } } else { item }
    }
}

// Gives none if the item has gone, or the shape can't be drawn.
pub fn with_shape(plan: Plan, id: Int, shape: Shape) -> Plan? {
  claim if plan.is_sound() and result is some(next) { next.is_sound() }

  at = try plan.items.find_where(item => item.id == id)
  if not can_draw(plan, shape) { return none }
  var next = plan
  next.items[at].shape = shape
  next
}

// Chooses a lawn's mower by its id, or none for Widest. Gives none if either has gone.
pub fn with_choice(plan: Plan, id: Int, cut_with: Int?) -> Plan? {
  claim (result is not none) == (plan.items.any(item => item.id == id) and plan.offers(cut_with))
  claim if plan.is_sound() and result is some(next) {
    next.is_sound()
      and next == Plan { ..plan, items: next.items }
      and next.items.size == plan.items.size
      and every at, item in plan.items {
        next.items[at] == if item.id == id { Item { ..item, cut_with } } else { item }
      }
  }

  at = try plan.items.find_where(item => item.id == id)
  if not plan.offers(cut_with) { return none }
  var next = plan
  next.items[at].cut_with = cut_with
  next
}

// Puts the item on top of all the others, which keep their order.
pub fn brought_to_front(plan: Plan, id: Int) -> Plan {
  claim result == Plan { ..plan, items: result.items } and is_permutation(result.items, plan.items)
  claim if plan.items.any(item => item.id == id) { result.items.last()?.id == id }
  claim result.items.filter(item => item.id != id) == plan.items.filter(item => item.id != id)

  others = plan.items.filter(item => item.id != id)
  Plan { ..plan, items: others + plan.items.filter(item => item.id == id) }
}
