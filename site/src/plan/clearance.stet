// The shortest way between the outsides of two shapes, as a tape would measure it.
import ./approach { Approach }
import ./places { Point, Vector, dot, turn, vector_of, whole }
import ./shape { Shape }

// The patches can take a gap for this much narrower than it is.
pub const inches_in_doubt = 13

// Two lengths that differ by less than this are the same, but for rounding.
const hair = 0.000000001

// The line runs from the first shape to the second. `only_corner` is set if the second is nearest
// at one of its corners, and nowhere else.
pub data Clearance { from: Vector, heading: Vector, length: F64, only_corner: Point? }

pub fn Clearance.inches(self) -> Int { whole(@length.floor()) }

pub fn Clearance.to(self) -> Vector { @from.moved(@heading, @length) }

pub table Fit | label: Str {
  too_wide    | "too wide"
  tight       | "tight"
  clears      | "clears"
}

pub fn fit(mower_inches: Int, gap_inches: Int) -> Fit {
  claim (result is :too_wide) == (mower_inches > gap_inches)
  claim (result is :clears) == (gap_inches - mower_inches >= 13)

  spare = gap_inches - mower_inches
  if spare < 0 { :too_wide } else if spare < inches_in_doubt { :tight } else { :clears }
}

// A line from one polygon to the other, before either is grown by its radius.
data Link { from: Vector, to: Vector, length: F64 }

// Gives none if the shapes touch or overlap.
pub fn clearance(first: Shape, second: Shape) -> Clearance? {
  if is_inside(first, second) or is_inside(second, first) or outlines_cross(first, second) {
    return none
  }

  back = shortest_links(second, first).map(link => Link { ..link, from: link.to, to: link.from })
  links = shortest_links(first, second) + back
  shortest = links.min_by(link => link.length) else panic("a shape has a corner")
  length = shortest.length - F64(first.radius + second.radius)
  if length <= 0.0 { return none }
  ends = links.filter(link => link.length < shortest.length + hair).map(link => link.to)
  heading = shortest.from.direction_to(shortest.to)
  Clearance {
    from: shortest.from.moved(heading, F64(first.radius)),
    heading,
    length,
    only_corner: second.corners.first_where(corner => ends.all(end => end == vector_of(corner))),
  }
}

// One corner is enough, if the outlines don't cross.
fn is_inside(shape: Shape, other: Shape) -> Bool { other.encloses(vector_of(shape.corners[0])) }

fn outlines_cross(first: Shape, second: Shape) -> Bool {
  others = second.edges()
  first.edges().any(((a, b)) => others.any(((c, d)) => divides(a, b, c, d) and divides(c, d, a, b)))
}

// Whether the line through `a` and `b` has `c` on one side and `d` on the other.
fn divides(a: Point, b: Point, c: Point, d: Point) -> Bool {
  turn(a.peg(), b.peg(), c.peg()).sign() * turn(a.peg(), b.peg(), d.peg()).sign() < 0
}

// The shortest of the links from one shape's corners to the other's edges, with any that tie.
fn shortest_links(shape: Shape, other: Shape) -> List<Link> {
  var found = List<Link>()
  for (a, b) in other.edges() {
    for corner in shape.corners {
      link = link_to_edge(corner, a, b)
      if not found.is_empty() and link.length < found[0].length - hair { found.clear() }
      if found.is_empty() or link.length < found[0].length + hair { found.push(link) }
    }
  }

  found
}

// A length that's a whole number comes out exactly, so that rounding down can't lose an inch. The
// place at `b` is left to the next edge, which begins there.
fn link_to_edge(corner: Point, a: Point, b: Point) -> Link {
  (from, way) = (vector_of(corner), Approach(corner, a, b))
  if way.is_to_side() {
    return Link { from, to: way.foot(), length: way.inches_to_foot() }
  }

  Link { from, to: vector_of(a), length: F64(dot(a, corner, corner)).sqrt() }
}
