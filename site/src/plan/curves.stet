// Straight lines and circles, and where they cross. Lengths are in inches.
import ./places { Vector, direction_of, full_turn }

// A line's outside is on its left. A circle begins at its right, and goes clockwise.
pub type Curve =
  | line(start: Vector, heading: Vector, length: F64)
  | circle(center: Vector, radius: F64)

pub fn Curve.length(self) -> F64 {
  match self {
    :line(_, _, length) => length
    :circle(_, radius) => radius * full_turn
  }
}

// The place that's this far along the curve, and the direction that's outward from there.
pub fn Curve.at(self, inches: F64) -> (Vector, Vector) {
  match self {
    :line(start, heading, _) => (start.moved(heading, inches), heading.turned_left())
    :circle(center, radius) => {
      outward = direction_of(inches / radius)
      (center.moved(outward, radius), outward)
    }
  }
}

// How far along this curve it crosses the other. Lines are taken to go on past their ends.
pub fn Curve.crossings(self, other: Curve) -> List<F64> {
  match (self, other) {
    (:line(start, heading, _), :line(on_other, other_heading, _)) => {
      across = other_heading.turned_left()
      closing = heading.east * across.east + heading.south * across.south
      if closing == 0.0 { [] } else { [on_other.beyond(start, across) / closing] }
    }
    (:line(start, heading, _), :circle(center, radius)) => {
      aside = center.beyond(start, heading.turned_left())
      if aside.abs() >= radius { return [] }
      half_chord = (radius * radius - aside * aside).sqrt()
      [center.beyond(start, heading) - half_chord, center.beyond(start, heading) + half_chord]
    }
    (:circle(center, radius), :line(start, heading, _)) =>
      chord_ends(radius, heading.turned_left(), start.beyond(center, heading.turned_left()))
    (:circle(center, radius), :circle(other_center, other_radius)) => {
      apart = center.distance_to(other_center)
      if apart == 0.0 { return [] }
      to_chord = (apart * apart + radius * radius - other_radius * other_radius) / (2.0 * apart)
      chord_ends(radius, center.direction_to(other_center), to_chord)
    }
  }
}

// How far round a circle a chord's ends are, if it's this far from the center in that direction.
fn chord_ends(radius: F64, direction: Vector, inches: F64) -> List<F64> {
  if inches.abs() >= radius { return [] }
  (middle, spread) = (direction.south.atan2(direction.east), (inches / radius).acos())
  [middle - spread, middle + spread].map(angle => angle.floor_mod(full_turn) * radius)
}
