// A slow model of the outline of some shapes. It runs a tape round each edge of each shape, a
// quarter of an inch at a time, and uses none of the code that it checks.
import random { Rng }
import ./places { Point }
import ./shape { Shape }

// A short piece of the outline, with a place just outside its middle, and the position of the first
// shape that has it.
pub data Mark { x: F64, y: F64, inches: F64, owner: Size }

// One edge of a shape, grown by the shape's radius.
data Link { a: Point, b: Point, radius: F64, owner: Size }

// Where several links run together, each has an equal part of the length.
pub fn marks_round(shapes: [Shape]) -> List<Mark> {
  var links = List<Link>(), marks = List<Mark>()
  for owner, shape in shapes { links.extend(links_of(shape, owner)) }
  for link in links {
    for (x, y, angle, inches) in steps_round(link) {
      (beyond_x, beyond_y) = (x + angle.cos() * 0.0001, y + angle.sin() * 0.0001)
      if shapes.any(shape => inches_outside(shape, beyond_x, beyond_y) < 0.0) { continue }
      together = links.filter(other => other.inches_to(x, y).abs() < 0.00000001)
      share = inches / F64(together.size)
      marks.push(Mark { x: beyond_x, y: beyond_y, inches: share, owner: together[0].owner })
    }
  }

  marks
}

// This is negative for a place that's inside the shape.
pub fn inches_outside(shape: Shape, x: F64, y: F64) -> F64 {
  var nearest = F64.infinity(), is_inside = false
  for at, a in shape.corners {
    b = shape.corners[(at + 1) % shape.corners.size]
    nearest = min(nearest, Link { a, b, radius: 0.0, owner: 0 }.inches_to(x, y))
    side = F64(b.x - a.x) * (y - F64(a.y)) - F64(b.y - a.y) * (x - F64(a.x))
    if (F64(a.y) < y) != (F64(b.y) < y) and (side > 0.0) == (a.y < b.y) {
      is_inside = not is_inside
    }
  }

  (if is_inside { -nearest } else { nearest }) - F64(shape.radius)
}

fn links_of(shape: Shape, owner: Size) -> List<Link> {
  List.filled_by(shape.corners.size, at => Link {
    a: shape.corners[at],
    b: shape.corners[(at + 1) % shape.corners.size],
    radius: F64(shape.radius),
    owner,
  })
}

fn Link.inches_to(self, x: F64, y: F64) -> F64 {
  (across, down) = (F64(@b.x - @a.x), F64(@b.y - @a.y))
  ahead = (x - F64(@a.x)) * across + (y - F64(@a.y)) * down
  part = if @a == @b { 0.0 } else { (ahead / (across * across + down * down)).clamp(0.0, 1.0) }
  (off_x, off_y) = (x - F64(@a.x) - part * across, y - F64(@a.y) - part * down)
  (off_x * off_x + off_y * off_y).sqrt() - @radius
}

// Down one side and round that end, and then back. Each step has the angle that faces outward.
fn steps_round(link: Link) -> List<(F64, F64, F64, F64)> {
  var steps = List<(F64, F64, F64, F64)>()
  (across, down) = (F64(link.b.x - link.a.x), F64(link.b.y - link.a.y))
  (length, half_turn) = (across.hypot(down), F64(180).to_radians())
  for (from, to, turned) in [(link.a, link.b, -0.5), (link.b, link.a, 0.5)] {
    angle = down.atan2(across) + turned * half_turn
    for (part, inches) in quarters(length) {
      x = F64(from.x) + part * F64(to.x - from.x) + link.radius * angle.cos()
      y = F64(from.y) + part * F64(to.y - from.y) + link.radius * angle.sin()
      steps.push((x, y, angle, inches))
    }

    for (part, inches) in quarters(half_turn * link.radius) {
      facing = angle + part * half_turn
      (x, y) = (F64(to.x) + link.radius * facing.cos(), F64(to.y) + link.radius * facing.sin())
      steps.push((x, y, facing, inches))
    }
  }

  steps
}

// The middle of each step, as a part of the whole length, and the step's own length.
fn quarters(length: F64) -> List<(F64, F64)> {
  count = (length * 4.0).ceil().to_int_clamped(0)
  List.filled_by(count, at => ((F64(at) + 0.5) / F64(count), length / F64(count)))
}

// Shapes within 8 feet of the site's corner. They're often on a coarse grid, so that edges meet.
pub fn jumble(edit dice: Rng, most: Int) -> List<Shape> {
  step = [1, 12, 24][dice.below(3)]
  shapes = List.filled_by(1 + dice.below(most), _ => Shape {
    corners: List.filled_by(1 + dice.below(5), _ => Point {
      x: dice.below(96 / step + 1) * step,
      y: dice.below(96 / step + 1) * step,
    }),
    radius: [0, 6, 12, 1 + dice.below(20)][dice.below(4)],
  })

  // The page won't draw or open a thing that has no area.
  shapes.filter(shape => shape.has_area())
}
