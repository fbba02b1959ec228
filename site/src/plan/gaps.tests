import ./sketches { two_mower_lawn }

type Offset = Int where 0 <= it <= 120
type Radius = Int where 1 <= it <= 12

// The widths of the gaps between two things that are far from the site's edge.
fn widths_between(a: Shape, b: Shape) -> List<Int> {
  var plan = Plan { ..two_mower_lawn(), width: 200, depth: 200 }
  plan.mowers[0].width = 192
  for shape in [a, b] { plan.add(:fence, shape) }
  gaps_of(plan).map(gap => gap.inches)
}

fn near_middle(x: Int, y: Int) -> Point { Point { x: 1200 + x, y: 1200 + y } }

// A post faces another post, or else the side of a long fence through the same place. The squares
// are whole numbers, so the test does no rounding of its own.
test "a gap's width is rounded down, at any angle" (across: Offset, down: Offset, radius: Radius) {
  (x, y) = (across + 20, down)
  post = Shape { corners: [near_middle(0, 0)], radius }
  sideways = [near_middle(x - 2 * y, y + 2 * x), near_middle(x + 2 * y, y - 2 * x)]
  other = Shape { corners: each([near_middle(x, y)].list(), sideways.list()), radius: 3 }
  apart = (widths_between(post, other).min() else panic("there's a gap")) + radius + 3
  expect apart * apart <= x * x + y * y <= (apart + 1) * (apart + 1)
}
