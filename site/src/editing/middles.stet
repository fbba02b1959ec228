// The places where a person takes a thing to move it.
import ../plan/curves { Vector, vector_of }
import ../plan/raster { whole }
import ../plan/shape { Point, Shape }

pub fn inches_from_middle(shape: Shape, point: Point) -> F64 {
  middles_of(shape).map(middle => middle.place.distance_to(vector_of(point))).min()
    else panic("a shape has a middle")
}

// `depth` is how far it is inside the polygon, to about an inch.
data Middle { place: Vector, depth: F64 }

// An L or a U has one in each arm, halfway across it. The average of the corners is one too, unless
// it's near the outline or beyond it, as an L's is.
fn middles_of(shape: Shape) -> List<Middle> {
  var found = shape.edges().flat_map(((a, b)) => halfway_across(shape, a, b))
  center = average_of(shape, shape.corners)
  if found.all(middle => middle.depth <= 2.0 * center.depth) { found.push(center) }
  found
}

// From the middle of an edge, to each other side that faces it squarely enough.
fn halfway_across(shape: Shape, a: Point, b: Point) -> List<Middle> {
  shape.approaches_to(a.halfway_to(b)).filter_map(((other, inches)) => {
    // The edge itself is among the sides, and rounding may put it a little way off.
    if inches <= 3.0 { return none }
    middle = average_of(shape, [a, b, other, other])
    if middle.depth + 1.0 > inches / 3.0 { middle } else { none }
  })
}

fn average_of(shape: Shape, points: [Point]) -> Middle {
  place = Vector {
    east: F64(points.sum(point => point.x)) / F64(points.size),
    south: F64(points.sum(point => point.y)) / F64(points.size),
  }

  if not shape.encloses(place.east, place.south) { return Middle { place, depth: 0.0 } }
  rounded = Point { x: whole(place.east.round()), y: whole(place.south.round()) }
  depth = shape.approaches_to(rounded).map(side => side.1).min() else panic("a side is nearest")
  Middle { place, depth }
}
