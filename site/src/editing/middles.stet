// The places where a person takes a thing to move it.
import ../plan/places { Point, Vector, vector_of, whole }
import ../plan/shape { Shape }

pub fn inches_from_middle(shape: Shape, point: Point) -> F64 {
  middles_of(shape).map(middle => middle.place.distance_to(vector_of(point))).min()
    else panic("a shape has a middle")
}

// `depth` is how far it is inside the polygon, to about an inch.
data Middle { place: Vector, depth: F64 }

// Places are rounded to whole inches before they're measured, which can lose this much of a depth.
// Without it, an arm that's thin and slanted would have no middle.
const rounding_inches = 1.0

// An L or a U has one in each arm, halfway across it. The average of the corners is one too, unless
// another middle is over twice as deep. Then it's near the outline or beyond it, as an L's is,
// where nobody would take the thing, and it would hide the handles there.
fn middles_of(shape: Shape) -> List<Middle> {
  var found = shape.edges().flat_map(((a, b)) => halfway_across(shape, a, b))
  center = average_of(shape, shape.corners)
  if found.all(middle => middle.depth <= 2.0 * center.depth) { found.push(center) }
  found
}

// From the middle of an edge, to each other side that faces it squarely enough. Halfway between
// parallel sides, the depth is half the width. It falls as they lean together, to a third at about
// 48 degrees. Past that they're the sides of a corner, and not of an arm.
fn halfway_across(shape: Shape, a: Point, b: Point) -> List<Middle> {
  shape.approaches_to(a.halfway_to(b)).filter_map(((other, width)) => {
    // At this width even a place with no depth would pass. That leaves out the edge itself, which
    // is among the sides.
    if width <= 3.0 * rounding_inches { return none }
    middle = average_of(shape, [a, b, other, other])
    if middle.depth + rounding_inches > width / 3.0 { middle } else { none }
  })
}

fn average_of(shape: Shape, points: [Point]) -> Middle {
  place = Vector {
    east: F64(points.sum(point => point.x)) / F64(points.size),
    south: F64(points.sum(point => point.y)) / F64(points.size),
  }

  if not shape.encloses(place) { return Middle { place, depth: 0.0 } }
  rounded = Point { x: whole(place.east.round()), y: whole(place.south.round()) }
  depth = shape.approaches_to(rounded).map(side => side.1).min() else panic("a side is nearest")
  Middle { place, depth }
}
