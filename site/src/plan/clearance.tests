import random
import ../mowing/deck
import ./gaps { gaps_of }
import ./plan { Plan }
import ./sketches { any_shape, box, disc, feet, fence, two_mower_lawn }
import ./survey

fn inches_between(a: Shape, b: Shape) -> Int? { clearance(a, b)?.inches() }

test "a gap is between outsides, and things that meet or overlap have none" {
  expect inches_between(disc(50, 30, 9), disc(56, 38, 9)) == 102
  expect inches_between(disc(50, 30, 9), disc(51, 30, 9)) is none
  expect inches_between(disc(50, 30, 6), disc(51, 30, 6)) is none
  expect inches_between(disc(50, 30, 8), disc(51, 31, 8)) == 0
  expect inches_between(box(0, 0, 40, 40), disc(20, 20, 9)) is none
  expect inches_between(disc(20, 20, 9), box(0, 0, 40, 40)) is none
  expect inches_between(box(0, 10, 40, 20), box(10, 0, 20, 40)) is none
  expect inches_between(box(0, 0, 10, 10), box(10, 10, 20, 20)) is none
}

test "a gap that's a whole number of inches loses none of them, at any angle" {
  for m in 2..40 {
    for n in 1..m {
      (x, y) = (m * m - n * n, 2 * m * n)
      post = Shape { corners: [Point { x: 4000, y: 4000 }], radius: 1 }
      side = [
        Point { x: 4000 + x - y, y: 4000 + y + x },
        Point { x: 4000 + x + y, y: 4000 + y - x },
      ]
      for corners in [[Point { x: 4000 + x, y: 4000 + y }].list(), side.list()] {
        expect inches_between(post, Shape { corners, radius: 1 }) == m * m + n * n - 2
      }
    }
  }
}

test "an end is the only nearest point unless the fence runs alongside, or both ends are as near" {
  wall = fence(feet(10, 10), feet(30, 10))
  expect clearance(wall, fence(feet(40, 10), feet(35, 10)))?.only_corner == feet(35, 10)
  expect clearance(wall, fence(feet(20, 15), feet(25, 16)))?.only_corner == feet(20, 15)
  expect clearance(wall, fence(feet(30, 15), feet(40, 15)))?.only_corner == feet(30, 15)
  expect clearance(wall, fence(feet(29, 15), feet(40, 15)))?.only_corner is none
  expect clearance(wall, fence(feet(15, 15), feet(25, 15)))?.only_corner is none
  expect clearance(wall, fence(feet(35, 5), feet(35, 15)))?.only_corner is none
}

expect [59, 60, 72, 73].map(gap => fit(60, gap)) == [:too_wide, :tight, :tight, :clears]

// A slow model, which walks each edge in steps of a quarter of an inch or less.
fn places_on(shape: Shape) -> List<Vector> {
  shape.edges().flat_map(((a, b)) => List.filled_by(601, step => Vector {
    east: F64(a.x) + F64((b.x - a.x) * step) / 600.0,
    south: F64(a.y) + F64((b.y - a.y) * step) / 600.0,
  }))
}

fn outside_by(shape: Shape, place: Vector) -> F64 {
  if shape.encloses(place) { return -1.0 }
  nearest = shape.edges().map(((a, b)) => {
    (x, y) = (F64(b.x - a.x), F64(b.y - a.y))
    (east, south) = (place.east - F64(a.x), place.south - F64(a.y))
    part = ((east * x + south * y) / max(x * x + y * y, 1.0)).clamp(0.0, 1.0)
    (east - part * x).hypot(south - part * y)
  })

  (nearest.min() else panic("a shape has an edge")) - F64(shape.radius)
}

test "the line joins the two outsides, and no line between them is shorter" (seed: u32) {
  set_time_limit(120s)
  var dice = random.new(seed)
  (a, b) = (any_shape(edit dice), any_shape(edit dice))
  walked = places_on(a).map(place => outside_by(b, place) - F64(a.radius))
    + places_on(b).map(place => outside_by(a, place) - F64(b.radius))
  least = walked.min() else panic("there are places")
  found = clearance(a, b) else {
    expect least < 0.25
    return
  }

  expect (found.length - least).abs() < 1e-6
  expect outside_by(a, found.from).abs() < 1e-6 or a.radius == 0
  expect outside_by(b, found.to()).abs() < 1e-6 or b.radius == 0
  expect inches_between(b, a) == found.inches()
}

test "a gap that reads narrower than a mower is one that the map shuts to it" (seed: u32) {
  var dice = random.new(seed)
  (a, b) = (any_shape(edit dice), any_shape(edit dice))
  found = clearance(a, b) else return
  var plan = Plan { ..two_mower_lawn(), width: 200, depth: 200 }
  plan.mowers[0].width = deck.Width.of(found.inches() + 1) else return
  for shape in [a, b] { plan.add(:building, shape) }
  middle = found.from.moved(found.heading, found.length / 2.0)
  patch = survey.patch_at(Point { x: whole(middle.east), y: whole(middle.south) })
  expect gaps_of(plan)
    .any(gap => gap.inches <= found.inches() and gap.line.any(run => run.has(patch)))
}
