// Everything on the plan has the same kind of shape: a polygon, grown all round by a radius. One
// corner makes a circle, and two make a strip with round ends. Lengths are in inches.
import ./approach { Approach }
import ./places { Inches, Peg, Point, Vector, turn, vector_of }

pub data Shape { corners: List<Point>, radius: Inches = 0 } where corners.size >= 1

// The smallest upright rectangle that holds a shape's corners.
pub data Bounds { left: Int, top: Int, right: Int, bottom: Int }

// Whether the two are at most this far apart, both across and down. With 0, they have to meet.
pub fn Bounds.is_within(self, inches: Int, other: Bounds) -> Bool {
  @left - other.right <= inches
    and other.left - @right <= inches
    and @top - other.bottom <= inches
    and other.top - @bottom <= inches
}

pub fn rectangle(a: Point, b: Point) -> Shape {
  Shape { corners: [a, Point { x: b.x, y: a.y }, b, Point { x: a.x, y: b.y }] }
}

// Each corner with the one after it, and the last with the first.
pub fn Shape.edges(self) -> List<(Point, Point)> {
  List.filled_by(@corners.size, at => (@corners[at], @corners[(at + 1) % @corners.size]))
}

pub fn Shape.bounds(self) -> Bounds {
  claim every corner in @corners {
    result.left <= corner.x <= result.right and result.top <= corner.y <= result.bottom
  }

  claim @corners.any(corner => corner.x == result.right)
  claim @corners.any(corner => corner.y == result.bottom)

  first = @corners[0]
  var bounds = Bounds { left: first.x, top: first.y, right: first.x, bottom: first.y }
  for corner in @corners {
    bounds.left = min(bounds.left, corner.x)
    bounds.top = min(bounds.top, corner.y)
    bounds.right = max(bounds.right, corner.x)
    bounds.bottom = max(bounds.bottom, corner.y)
  }

  bounds
}

// Moves the chosen corners. Gives none if one would be off every site.
pub fn Shape.with_moved(self, is_chosen: fn(Point) -> Bool, right: Int, down: Int) -> Shape? {
  var moved = self
  for edit corner in moved.corners {
    if is_chosen(corner) {
      corner = try Peg { x: corner.x + right, y: corner.y + down }.point()
    }
  }

  moved
}

// A shape has no area if it has no radius and its corners are all in a line.
pub fn Shape.has_area(self) -> Bool { @radius > 0 or hull(@corners).size >= 3 }

// How far outside the shape a point is, which is 0 for one that's inside.
pub fn Shape.distance_to(self, point: Point) -> F64 {
  if @encloses(vector_of(point)) { return 0.0 }
  nearest = @edges().map(((a, b)) => Approach(point, a, b).inches_to_edge()).min()
    else panic("a shape has a corner")
  max(0.0, nearest - F64(@radius))
}

// Whether a place is inside the polygon, before that's grown by the radius.
pub fn Shape.encloses(self, place: Vector) -> Bool {
  @crossings(place.south).count(crossing => crossing < place.east) % 2 == 1
}

// Where the polygon's edges cross the level line at `y`, from left to right.
pub fn Shape.crossings(self, y: F64) -> List<F64> {
  var found = List<F64>()
  for (a, b) in @edges() {
    if (F64(a.y) <= y) != (F64(b.y) <= y) {
      found.push(F64(a.x) + (y - F64(a.y)) * F64(b.x - a.x) / F64(b.y - a.y))
    }
  }

  found.sorted()
}

// Each place where the polygon's outline stops nearing a point and begins to draw away, to the
// nearest inch, with its exact distance. Seen from the same outline, an inside corner has none.
pub fn Shape.approaches_to(self, point: Point) -> List<(Point, F64)> {
  var found = List<(Point, F64)>()
  for at, (a, b) in @edges() {
    before = @corners[(at + @corners.size - 1) % @corners.size]
    way = Approach(point, a, b)
    if way.is_to_start() and Approach(point, a, before).is_to_start() {
      found.push((a, a.distance_to(point)))
    }

    if way.is_to_side() {
      found.push((way.foot_to_nearest_inch(), way.inches_to_foot()))
    }
  }

  found
}

// The corners that a rope would touch if it were pulled tight round these points.
pub fn hull(points: [Point]) -> List<Point> {
  claim every corner in result { points.has(corner) }

  hull_of_pegs(points.map(point => point.peg())).map(peg => Point { x: peg.x, y: peg.y })
}

pub fn hull_of_pegs(pegs: [Peg]) -> List<Peg> {
  claim every corner in result { pegs.has(corner) }

  sorted = Set.of(pegs).keys().sorted_by(peg => (peg.x, peg.y))
  if sorted.size <= 2 { return sorted }
  half_hull(sorted) + half_hull(sorted.reversed())
}

// One side of the hull. It leaves out the last point, where the other side begins.
fn half_hull(sorted: [Peg]) -> List<Peg> {
  claim every corner in result { sorted.has(corner) }

  var side = List<Peg>()
  for point in sorted {
    while side.size >= 2 and turn(side[side.size - 2], side[side.size - 1], point) <= 0 {
      _ = side.pop()
    }

    side.push(point)
  }

  _ = side.pop()
  side
}
