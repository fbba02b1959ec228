// Three kinds of place, all in inches: a Point is on the site, a Peg may be off it, and a Vector
// needn't be on whole inches either.

pub const longest_side_feet = 1000
pub const full_turn = F64(360).to_radians()

pub type Inches = Int where 0 <= it <= longest_side_feet * 12

// A place on the site, measured from its top left corner.
pub data Point { x: Inches, y: Inches }

// A place that may be off the site.
pub data Peg { x: Int, y: Int }

// A place that needn't be on whole inches or on the site, or else a direction, whose length is 1.
// Chromium stores records with the same fields alike, so fractions named x and y would slow down
// every Patch and Point, and a drag would take up to twice as long.
pub data Vector { east: F64, south: F64 }

// The Int for a length or a position that's already been rounded.
pub fn whole(number: F64) -> Int { number.to_int() else panic("a shape is of a limited size") }

pub fn Point.distance_to(self, other: Point) -> F64 { F64(@x - other.x).hypot(F64(@y - other.y)) }

// The distance to the nearest inch, with no rounding on the way.
pub fn Point.inches_to(self, other: Point) -> Int {
  ((4 * dot(self, other, other)).isqrt() + 1) / 2
}

pub fn Point.peg(self) -> Peg { Peg { x: @x, y: @y } }

// Gives none for a place that's off every site.
pub fn Peg.point(self) -> Point? { Point { x: try Inches.of(@x), y: try Inches.of(@y) } }

pub fn Point.halfway_to(self, other: Point) -> Point {
  Point { x: (@x + other.x) / 2, y: (@y + other.y) / 2 }
}

pub fn Point.toward(self, other: Point, part: F64) -> Point {
  Point { x: between(@x, other.x, part), y: between(@y, other.y, part) }
}

fn between(from: Inches, to: Inches, part: F64) -> Inches {
  (F64(from) + part * F64(to - from)).round().to_int() else panic("it's between two places")
}

// This is positive if the way from `a` to `b` begins by nearing `c`.
pub fn dot(a: Point, b: Point, c: Point) -> Int {
  (b.x - a.x) * (c.x - a.x) + (b.y - a.y) * (c.y - a.y)
}

// This is positive for a turn that's clockwise on the plan, and zero for a straight line.
pub fn turn(a: Peg, b: Peg, c: Peg) -> Int { (b.x - a.x) * (c.y - a.y) - (b.y - a.y) * (c.x - a.x) }

pub fn vector_of(point: Point) -> Vector { Vector { east: F64(point.x), south: F64(point.y) } }

pub fn vector_at(peg: Peg) -> Vector { Vector { east: F64(peg.x), south: F64(peg.y) } }

// The 25 places on whole inches that are round this one, the nearest first.
pub fn Vector.pegs_round(self) -> List<Peg> {
  (x, y) = (whole(@east.round()), whole(@south.round()))
  List
    .filled_by(25, at => Peg { x: x + at % 5 - 2, y: y + at / 5 - 2 })
    .sorted_by(peg => vector_at(peg).distance_to(self))
}

pub fn direction_of(angle: F64) -> Vector { Vector { east: angle.cos(), south: angle.sin() } }

pub fn Vector.moved(self, direction: Vector, inches: F64) -> Vector {
  Vector { east: @east + direction.east * inches, south: @south + direction.south * inches }
}

// How far this place is beyond `origin`, in that direction.
pub fn Vector.beyond(self, origin: Vector, direction: Vector) -> F64 {
  (@east - origin.east) * direction.east + (@south - origin.south) * direction.south
}

pub fn Vector.distance_to(self, other: Vector) -> F64 {
  (@east - other.east).hypot(@south - other.south)
}

// The places have to differ.
pub fn Vector.direction_to(self, other: Vector) -> Vector {
  distance = @distance_to(other)
  Vector { east: (other.east - @east) / distance, south: (other.south - @south) / distance }
}

pub fn Vector.turned_left(self) -> Vector { Vector { east: @south, south: -@east } }

pub fn Vector.reversed(self) -> Vector { Vector { east: -@east, south: -@south } }
