// Helpers for drawing a plan in a test. Positions are in feet.
import random
import ../mowing/mower { Mower }
import ./plan { Plan }
import ./shape { Inches, Point, Shape, rectangle }
import ./starters

pub fn feet(x: Int, y: Int) -> Point { Point { x: x * 12, y: y * 12 } }

pub fn box(left: Int, top: Int, right: Int, bottom: Int) -> Shape {
  rectangle(feet(left, top), feet(right, bottom))
}

pub fn disc(x: Int, y: Int, radius: Inches) -> Shape { Shape { corners: [feet(x, y)], radius } }

// A lawn of 60 by 40 feet with pavement all round it, a trailer, a rider and a push mower.
pub fn open_lawn() -> Plan {
  var plan = Plan {
    name: "Test",
    width: 100,
    depth: 60,
    mowers: [
      Mower { id: 1, name: "Rider", width: 60, speed: 5.0, slope_limit: 15 },
      Mower { id: 2, name: "Push", width: 24, speed: 2.5, slope_limit: 25 },
    ],
  }

  plan.add(:lawn, box(30, 10, 90, 50))
  plan.add(:trailer, disc(10, 30, 48))
  plan
}

// The same site, with the three mowers that a blank one has.
pub fn usual_lawn() -> Plan { Plan { ..open_lawn(), mowers: starters.blank().mowers } }

// A fence that's 6 inches thick.
pub fn fence(from: Point, to: Point) -> Shape { Shape { corners: [from, to], radius: 3 } }

// A post, a fence or a polygon that may cross itself, some 8 feet across and near (30, 30).
pub fn any_shape(edit dice: random.Rng) -> Shape {
  (x, y) = (240 + dice.below(200), 240 + dice.below(200))
  corners =
    List.filled_by(1 + dice.below(5), _ => Point { x: x + dice.below(100), y: y + dice.below(100) })
  shape = Shape { corners, radius: dice.below(12) }
  if shape.has_area() { shape } else { Shape { corners, radius: 3 } }
}
