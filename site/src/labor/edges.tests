import random
import ../plan/item { Kind }
import ../plan/places { Point }
import ../plan/plan { Plan }
import ../plan/shape { Shape }
import ../plan/sketches { box, disc, feet, fence, three_mower_lawn, with_things }
import ../plan/starters
import ../plan/tape { Mark, inches_outside, jumble, marks_round }
import ./estimate { estimate }

// The inches of trimming and of edging. Mowers play no part in those, and take most of the time.
fn inches_of(plan: Plan) -> (F64, F64) {
  work = estimate(Plan { ..plan, mowers: [] }).work
  (F64(work.trimmed_length) / 10.0, F64(work.edged_length) / 10.0)
}

// The feet of trimming and of edging, to a tenth.
fn feet_round(things: [(Kind, Shape)]) -> (F64, F64) {
  (trimmed, edged) = inches_of(with_things(three_mower_lawn(), things))
  ((trimmed / 12.0).round_to(1), (edged / 12.0).round_to(1))
}

test "a curved or slanted edge is as long as it's drawn" {
  turned = Shape { corners: [feet(58, 16), feet(74, 28), feet(62, 44), feet(46, 32)] }
  expect feet_round([(:bed, turned)]) == (0.0, 80.0)
  expect feet_round([(:bed, disc(60, 30, 120))]) == (0.0, 62.8)
  expect feet_round([(:tree, disc(60, 30, 9))]) == (4.7, 0.0)
  expect feet_round([(:fence, fence(feet(40, 15), feet(80, 45)))]) == (101.6, 0.0)
}

test "no edge counts on the pavement, or inside another bed" {
  expect feet_round([(:bed, disc(30, 30, 120))]).1.is_near(31.4, 2.0)
  expect feet_round([(:bed, disc(55, 30, 120)), (:bed, disc(65, 30, 120))]).1.is_near(83.8, 2.0)
}

test "the sample has 575 feet of trimming and 31 of edging" {
  work = estimate(starters.sample()).work
  expect work.stops == 28 and work.scraps == 6
  expect work.mown_areas == [237_557, 35_785, 5124]
  (trimmed, edged) = inches_of(starters.sample())
  expect (trimmed / 12.0).is_near(575.0, 15.0) and (edged / 12.0).is_near(31.0, 2.0)
}

const obstacles: List<Kind> = [:bed, :building, :pond, :fence, :sign, :tree, :post]

fn has_drawn_length(kind: Kind, shape: Shape, drawn: F64) -> Bool {
  (trimmed, edged) = inches_of(with_things(three_mower_lawn(), [(kind, shape)]))
  (own, other) = if kind is :bed { (edged, trimmed) } else { (trimmed, edged) }
  own.is_near(drawn, drawn * 0.02) and other == 0.0
}

// A star has notches of every sharpness. Any shape with under four corners is convex, so a radius
// adds just one circle to it.
test "a thing that's clear in the grass has its drawn length, wherever and however turned" (
  seed: u32,
) {
  set_time_limit(120s)
  var dice = random.new(seed)
  (x, y, size) = (600 + dice.below(240), 340 + dice.below(40), [3.0, 30.0, 170.0][dice.below(3)])
  count = if size > 100.0 { 1 + dice.below(12) } else { 1 + dice.below(3) }
  turn = dice.float() * 360.0
  corners = List.filled_by(count, at => {
    angle = (turn + 360.0 * F64(at) / F64(count)).to_radians()
    reach = size * [0.15, 1.0, 0.15 + 0.85 * dice.float()][dice.below(3)]
    Point {
      x: x + (reach * angle.cos()).to_int_clamped(),
      y: y + (reach * angle.sin()).to_int_clamped(),
    }
  })

  var shape = Shape { corners, radius: if count < 4 { dice.below(30) } else { 0 } }
  if not shape.has_area() { shape.radius = 1 }
  drawn = shape.edges().sum(((a, b)) => a.distance_to(b)) + F64(360 * shape.radius).to_radians()
  expect has_drawn_length(obstacles[dice.below(obstacles.size)], shape, drawn)
}

test "a thing that's hollow, or that crosses itself, has its drawn length" (seed: u32) {
  set_time_limit(120s)
  var dice = random.new(seed)
  for shape in jumble(edit dice, 1) {
    corners = shape.corners.map(corner => Point { x: corner.x + 500, y: corner.y + 300 })
    drawn = marks_round([shape]).sum(mark => mark.inches)
    expect has_drawn_length(each(Kind.bed, Kind.pond), Shape { ..shape, corners }, drawn)
  }
}

// A bed 10 feet square, with a slit that's an inch wide and 100 inches deep.
const slit = Shape {
  corners: [
    (600, 240), (660, 240), (660, 340), (661, 340), (661, 240), (720, 240), (720, 360), (600, 360),
  ].map(((x, y)) => Point { x, y }),
}

test "a tree beside one patch of grass, and a bed whose slit holds none, have their drawn lengths" {
  expect has_drawn_length(:tree, disc(31, 11, 9), 56.5)
  expect has_drawn_length(:bed, slit, 680.0)
}

test "an outline that only doubles back on itself, and overlaps no patch, has its drawn length" {
  tee = [feet(50, 30), feet(50, 32), feet(50, 26), feet(50, 30), feet(52, 30)]
  expect has_drawn_length(:pond, Shape { corners: tee }, 192.0)
}

// Patches may misjudge an edge that's within a foot of where the grass ends, and no other.
test "an edge counts once if it's well into the grass, and not if it's well out of it" (seed: u32) {
  set_time_limit(120s)
  var dice = random.new(seed)
  lawn = Shape { corners: [feet(dice.below(5), 0), feet(20, 0), feet(20, 20), feet(0, 20)] }
  paving = Shape { corners: [feet(8, dice.below(20)), feet(dice.below(20), 8)], radius: 18 }
  shapes = jumble(edit dice, 4)

  // The beds come last in the model, so an edge that one shares with an upright is trimmed.
  uprights = dice.below(shapes.size + 1)
  var plan = Plan { name: "", width: 20, depth: 20 }
  for (kind, shape) in [(Kind.lawn, lawn), (Kind.paving, paving)] { plan.add(kind, shape) }
  for at, shape in reverse shapes {
    plan.add(if at < uprights { :pond } else { :bed }, shape)
  }

  var least = [0.0, 0.0], most = [0.0, 0.0]
  for mark in marks_round(shapes) {
    Mark { x, y, inches, owner } = mark
    job = if owner < uprights { 0 } else { 1 }
    depth = min(-inches_outside(lawn, x, y), inches_outside(paving, x, y))
    has_room = shapes.count(shape => inches_outside(shape, x, y) < 12.0) == 1
    if x >= 0.0 and y >= 0.0 and depth > -12.0 { most[job] += inches }
    if has_room and depth > 12.0 { least[job] += inches }
  }

  // The inch allows for the tape's steps and for rounding, which show in a very short edge.
  (trimmed, edged) = inches_of(plan)
  expect least[0] * 0.995 - 1.0 <= trimmed <= most[0] * 1.005 + 1.0
  expect least[1] * 0.995 - 1.0 <= edged <= most[1] * 1.005 + 1.0
}

test "a stretch that two things share counts once, and one between them doesn't count" {
  (a, b, c, d) = (feet(40, 15), feet(56, 27), feet(64, 33), feet(80, 45))
  expect feet_round([(:fence, fence(a, c)), (:fence, fence(d, b))]) == (101.6, 0.0)
  expect feet_round([(:bed, disc(60, 30, 120)), (:pond, disc(60, 30, 120))]) == (62.8, 0.0)
  expect feet_round([(:bed, box(50, 20, 60, 30)), (:pond, box(60, 20, 65, 30))]) == (20.0, 30.0)
}

// A slanted wall and the lawn's edge seldom have the same corners, so they're a little apart.
test "a wall that's drawn an inch from the lawn's edge is trimmed where the map shows grass" {
  hair = each(-1, 0, 1)
  wall = [Point { x: 480 + hair, y: 180 }, Point { x: 960 + hair, y: 540 }]
  var plan = three_mower_lawn().without([1])
  plan.add(:lawn, Shape { corners: [feet(40, 15), feet(80, 45), feet(40, 45)] })
  beside = plan.add(:building, Shape { corners: wall + [feet(80, 15)] })
  expect (inches_of(plan).0 / 12.0).is_near(50.0, 1.0)

  // This one covers the lawn, or else leaves a sliver that shows as a few single patches.
  plan = plan.without([beside])
  plan.add(:building, Shape { corners: wall + [feet(30, 55)] })
  patches = estimate(plan).ground.grass.count()
  expect patches == (if hair < 0 { 40 } else { 0 }) and inches_of(plan).0 == F64(3 * patches)
}

test "a notch that holds no patch counts only if there's lawn below it" {
  expect feet_round([(:paving, box(45, 15, 65, 29)), (:bed, slit)]) == (0.0, 12.0)
  expect feet_round([(:paving, box(45, 15, 65, 35)), (:lawn, slit), (:bed, slit)]) == (0.0, 0.0)
}
