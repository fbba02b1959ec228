// The measures of one thing, which can be typed. They go by its corners, and are in inches.
import ../plan/item { Item }
import ../plan/places { Peg, Point, longest_side_feet, vector_at, vector_of }
import ../plan/plan { Plan }
import ../plan/shape { Shape, rectangle }
import ./edits

// Nothing on a site is this long, or this far from another thing.
pub const too_long = 2 * longest_side_feet * 12

pub table Measure | label: Str {
  across          | "Across"
  down            | "Down"
  width           | "Width"
  depth           | "Depth"
  length          | "Length"
}

// Gives none if the item has no such measure.
pub fn Measure.of(self, item: Item) -> Int? {
  bounds = item.shape.bounds()
  match self {
    :across => bounds.left
    :down => bounds.top
    :width if is_rectangle(item) => bounds.right - bounds.left
    :depth if is_rectangle(item) => bounds.bottom - bounds.top
    :length if item.kind is :fence | :sign and item.shape.corners is [a, b] and a != b =>
      a.inches_to(b)
    else => none
  }
}

fn is_rectangle(item: Item) -> Bool {
  [a, b, c, d] = item.shape.corners else return false
  upright = rectangle(a, c).corners
  item.kind.form is :area
    and a.x != c.x
    and a.y != c.y
    and (upright == [a, b, c, d] or upright == [a, d, c, b])
}

// Gives none if the measure can't be met, or would put a corner off the site.
pub fn with_measure(plan: Plan, id: Int, measure: Measure, inches: Int) -> Plan? {
  claim if result is some(next) { next.item(id) is some(item) and measure.of(item) == inches }
  claim if plan.is_sound() and result is some(next) { next.is_sound() }
  claim if result is some(next) { edits.changes_only_shape(plan, next, id) }

  if not 0 <= inches < too_long { return none }
  item = try plan.item(id)
  change = inches - (try measure.of(item))
  (shape, bounds) = (item.shape, item.shape.bounds())
  changed = try match measure {
    :across => shape.with_moved(_ => true, change, 0)
    :down => shape.with_moved(_ => true, 0, change)
    :width => shape.with_moved(corner => corner.x == bounds.right, change, 0)
    :depth => shape.with_moved(corner => corner.y == bounds.bottom, 0, change)
    :length => with_length(shape, inches)
  }

  if measure.of(Item { ..item, shape: changed }) != inches { return none }
  edits.with_shape(plan, id, changed)
}

// Of the places that are that far from the first end, the second goes to the one that turns it
// least.
fn with_length(shape: Shape, inches: Int) -> Shape? {
  (first, start) = (shape.corners[0], vector_of(shape.corners[0]))
  heading = start.direction_to(vector_of(shape.corners[1]))
  ends = start.moved(heading, F64(inches)).pegs_round().filter(end => {
    inches > 0 and vector_at(end).distance_to(start).round() == F64(inches)
  })

  end = try ends.max_by(
    end => vector_at(end).beyond(start, heading) / vector_at(end).distance_to(start)
  )
  Shape { ..shape, corners: [first, try end.point()] }
}

// The least and the most that can be typed, found by going each way from one that can.
pub fn range_round(known: Int, can_be_met: fn(Int) -> Bool) -> (Int, Int) {
  (furthest(known, -1, can_be_met), furthest(known, too_long, can_be_met))
}

fn furthest(known: Int, too_far: Int, can_be_met: fn(Int) -> Bool) -> Int {
  var met = known, unmet = too_far
  while (unmet - met).abs() > 1 {
    middle = (met + unmet) / 2
    if can_be_met(middle) { met = middle } else { unmet = middle }
  }

  met
}
