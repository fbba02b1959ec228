// Sets the gap between two things, by moving the second along the shortest line between them.
import ../plan/clearance { Clearance, clearance }
import ../plan/item { Item }
import ../plan/places { Peg, Point, Vector, dot, vector_at }
import ../plan/plan { Plan }
import ../plan/shape { Shape }
import ./edits
import ./measures { too_long }

// Corners are on whole inches, so what moves may have to leave the line by this many.
const most_stray = 2.0

// The end that moves, or none if the whole thing does.
pub fn moving_end(second: Item, gap: Clearance) -> Point? {
  if second.kind is :fence and second.shape.corners is [a, b] and a != b {
    gap.only_corner
  } else {
    none
  }
}

// Gives none if they touch, or if the second would leave the site or meet the first on its way.
pub fn with_gap(plan: Plan, first_id: Int, second_id: Int, inches: Int) -> Plan? {
  claim if result is some(next) and first_id != second_id {
    next.item(first_id) is some(first)
      and next.item(second_id) is some(second)
      and clearance(first.shape, second.shape)?.inches() == inches
  }

  claim if plan.is_sound() and result is some(next) {
    next.is_sound() and edits.changes_only_shape(plan, next, second_id)
  }

  if not 1 <= inches < too_long { return none }
  (first, second) = (try plan.item(first_id), try plan.item(second_id))
  edits.with_shape(plan, second_id, try spaced(plan, first.shape, second, inches))
}

// A gap never grows faster than the thing moves, so a stride of what's lacking can't pass the
// place. It can fall short, where another part of a hollow shape has become the nearest.
fn spaced(plan: Plan, first: Shape, second: Item, inches: Int) -> Shape? {
  claim if result is some(shape) { clearance(first, shape)?.inches() == inches }

  gap = try clearance(first, second.shape)
  if gap.inches() == inches { return second.shape }
  aim = F64(inches) + 0.5
  var along = 0.0, reached = gap.length
  loop {
    // A stride that's longer than the gap could jump through a wall.
    along += min(aim - reached, reached + 1.0)
    tries = shapes_near(second, gap, along).filter(shape => plan.holds(shape))
    reached = (try clearance(first, try tries.first())).length
    if reached > aim - 3.0 {
      for shape in tries {
        if clearance(first, shape)?.inches() == inches { return shape }
      }

      if reached > aim - 1.0 { return none }
    }
  }
}

// The ways for the thing to have moved about this far along the line, the closest first.
fn shapes_near(second: Item, gap: Clearance, along: F64) -> List<Shape> {
  start = Vector { east: 0.0, south: 0.0 }
  start.moved(gap.heading, along)
    .pegs_round()
    .filter(by => vector_at(by).beyond(start, gap.heading.turned_left()).abs() <= most_stray)
    .filter_map(by => moved(second.shape, moving_end(second, gap), by))
}

// A fence's end can't be pushed back past its other end.
fn moved(shape: Shape, end: Point?, by: Peg) -> Shape? {
  from = end else return shape.with_moved(_ => true, by.x, by.y)
  other = try shape.corners.first_where(corner => corner != from)
  if dot(other, from, try Peg { x: from.x + by.x, y: from.y + by.y }.point()) <= 0 { return none }
  shape.with_moved(corner => corner == from, by.x, by.y)
}
