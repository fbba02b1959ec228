// Straight lines and circles, and where they cross. Lengths are in inches.
import ./raster { whole }
import ./shape { Peg, Point }

pub const full_turn = F64(360).to_radians()

// A place that needn't be on whole inches or on the site, or else a direction, whose length is 1.
// Chromium stores records with the same fields alike, so fractions named x and y would slow down
// every Patch and Point, and a drag would take up to twice as long.
pub data Vector { east: F64, south: F64 }

pub fn vector_of(point: Point) -> Vector { Vector { east: F64(point.x), south: F64(point.y) } }

pub fn vector_at(peg: Peg) -> Vector { Vector { east: F64(peg.x), south: F64(peg.y) } }

// The 25 places on whole inches that are round this one, the nearest first.
pub fn Vector.pegs_round(self) -> List<Peg> {
  (x, y) = (whole(@east.round()), whole(@south.round()))
  List
    .filled_by(25, at => Peg { x: x + at % 5 - 2, y: y + at / 5 - 2 })
    .sorted_by(peg => vector_at(peg).distance_to(self))
}

pub fn direction_of(angle: F64) -> Vector { Vector { east: angle.cos(), south: angle.sin() } }

pub fn Vector.moved(self, direction: Vector, inches: F64) -> Vector {
  Vector { east: @east + direction.east * inches, south: @south + direction.south * inches }
}

// How far this place is beyond `origin`, in that direction.
pub fn Vector.beyond(self, origin: Vector, direction: Vector) -> F64 {
  (@east - origin.east) * direction.east + (@south - origin.south) * direction.south
}

pub fn Vector.distance_to(self, other: Vector) -> F64 {
  (@east - other.east).hypot(@south - other.south)
}

// The places have to differ.
pub fn Vector.direction_to(self, other: Vector) -> Vector {
  distance = @distance_to(other)
  Vector { east: (other.east - @east) / distance, south: (other.south - @south) / distance }
}

pub fn Vector.turned_left(self) -> Vector { Vector { east: @south, south: -@east } }

pub fn Vector.reversed(self) -> Vector { Vector { east: -@east, south: -@south } }

// A line's outside is on its left. A circle begins at its right, and goes clockwise.
pub type Curve =
  | line(start: Vector, heading: Vector, length: F64)
  | circle(center: Vector, radius: F64)

pub fn Curve.length(self) -> F64 {
  match self {
    :line(_, _, length) => length
    :circle(_, radius) => radius * full_turn
  }
}

// The place that's this far along the curve, and the direction that's outward from there.
pub fn Curve.at(self, inches: F64) -> (Vector, Vector) {
  match self {
    :line(start, heading, _) => (start.moved(heading, inches), heading.turned_left())
    :circle(center, radius) => {
      outward = direction_of(inches / radius)
      (center.moved(outward, radius), outward)
    }
  }
}

// How far along this curve it crosses the other. Lines are taken to go on past their ends.
pub fn Curve.crossings(self, other: Curve) -> List<F64> {
  match (self, other) {
    (:line(start, heading, _), :line(on_other, other_heading, _)) => {
      across = other_heading.turned_left()
      closing = heading.east * across.east + heading.south * across.south
      if closing == 0.0 { [] } else { [on_other.beyond(start, across) / closing] }
    }
    (:line(start, heading, _), :circle(center, radius)) => {
      aside = center.beyond(start, heading.turned_left())
      if aside.abs() >= radius { return [] }
      half_chord = (radius * radius - aside * aside).sqrt()
      [center.beyond(start, heading) - half_chord, center.beyond(start, heading) + half_chord]
    }
    (:circle(center, radius), :line(start, heading, _)) =>
      chord_ends(radius, heading.turned_left(), start.beyond(center, heading.turned_left()))
    (:circle(center, radius), :circle(other_center, other_radius)) => {
      apart = center.distance_to(other_center)
      if apart == 0.0 { return [] }
      to_chord = (apart * apart + radius * radius - other_radius * other_radius) / (2.0 * apart)
      chord_ends(radius, center.direction_to(other_center), to_chord)
    }
  }
}

// How far round a circle a chord's ends are, if it's this far from the center in that direction.
fn chord_ends(radius: F64, direction: Vector, inches: F64) -> List<F64> {
  if inches.abs() >= radius { return [] }
  (middle, spread) = (direction.south.atan2(direction.east), (inches / radius).acos())
  [middle - spread, middle + spread].map(angle => angle.floor_mod(full_turn) * radius)
}
