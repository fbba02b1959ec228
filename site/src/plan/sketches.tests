// Helpers for drawing a plan in a test. Positions are in feet, unless a name says otherwise.
import random
import ../mowing/mower { Mower }
import ./item { Kind }
import ./places { Inches, Point }
import ./plan { Plan }
import ./shape { Shape, rectangle }
import ./starters

pub fn feet(x: Int, y: Int) -> Point { Point { x: x * 12, y: y * 12 } }

pub fn box(left: Int, top: Int, right: Int, bottom: Int) -> Shape {
  rectangle(feet(left, top), feet(right, bottom))
}

pub fn disc(x: Int, y: Int, radius: Inches) -> Shape { Shape { corners: [feet(x, y)], radius } }

// A fence that's 6 inches thick.
pub fn fence(from: Point, to: Point) -> Shape { Shape { corners: [from, to], radius: 3 } }

pub fn outline_in_feet(corners: [(Int, Int)]) -> Shape {
  Shape { corners: corners.map(((x, y)) => feet(x, y)) }
}

pub fn outline_in_inches(corners: [(Int, Int)], radius: Inches = 0) -> Shape {
  Shape { corners: corners.map(((x, y)) => Point { x, y }), radius }
}

// A lawn of 60 by 40 feet with pavement all round it, a trailer, a rider and a push mower.
pub fn two_mower_lawn() -> Plan {
  var plan = Plan {
    name: "Test",
    width: 100,
    depth: 60,
    mowers: [
      Mower { id: 1, name: "Rider", width: 60, speed: 5.0, slope_limit: 15 },
      Mower { id: 2, name: "Push", width: 24, speed: 2.5, slope_limit: 25 },
    ],
  }

  plan.add(:lawn, box(30, 10, 90, 50))
  plan.add(:trailer, disc(10, 30, 48))
  plan
}

// The same site, with the three mowers that a blank one has.
pub fn three_mower_lawn() -> Plan { Plan { ..two_mower_lawn(), mowers: starters.blank().mowers } }

// Draws the things in order. On either lawn above, their ids begin at 3.
pub fn with_things(take plan: Plan, things: [(Kind, Shape)]) -> Plan {
  var drawn = plan
  for (kind, shape) in things { drawn.add(kind, shape) }
  drawn
}

// A post, a fence or a polygon that may cross itself, some 8 feet across and near (30, 30).
pub fn any_shape(edit dice: random.Rng) -> Shape {
  (x, y) = (240 + dice.below(200), 240 + dice.below(200))
  corners =
    List.filled_by(1 + dice.below(5), _ => Point { x: x + dice.below(100), y: y + dice.below(100) })
  shape = Shape { corners, radius: dice.below(12) }
  if shape.has_area() { shape } else { Shape { corners, radius: 3 } }
}
