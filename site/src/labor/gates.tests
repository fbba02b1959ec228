// Who gets the grass on each side of a gap that's too narrow.
import random
import ../grid/flood { flood }
import ../grid/region { Patch, Region }
import ../grid/sweep { sweep }
import ../mowing/deck { Width, footprint }
import ../mowing/reach { fitting_spots }
import ../plan/item { Kind }
import ../plan/places { Point, Vector, full_turn, vector_of }
import ../plan/plan { Plan }
import ../plan/shape { Shape, rectangle }
import ../plan/sketches {
  box, disc, feet, fence, outline_in_inches, three_mower_lawn, two_mower_lawn,
}
import ../plan/survey { patch_at }
import ./estimate { Estimate, estimate }

// A fence shuts off the right half of the lawn. Its gate is 54 inches wide, and the rider is 60.
fn lawn_with_gate() -> Plan {
  var plan = two_mower_lawn()
  plan.add(:fence, Shape { corners: [feet(60, 0), feet(60, 28)], radius: 3 })
  plan.add(:fence, Shape { corners: [feet(60, 33), feet(60, 60)], radius: 3 })
  plan
}

// How many inches past the middle of that fence each mower's grass goes.
fn inches_past_fence(plan: Plan) -> List<Int> {
  estimate(plan).shares.by_mower.map(share => {
    (share.rows.flat_map(row => row.spans).map(span => span.to * 3).max() else 0) - 60 * 12
  })
}

test "a mower that's too wide for a gate cuts up to the middle of it" {
  expect inches_past_fence(lawn_with_gate()) == [0, 360]
}

// The gate is 66 inches wide, and the rider is 72.
test "a small lawn behind a gate goes to the mower that fits through it" {
  var plan = two_mower_lawn().without([1])
  plan.mowers[0].width = 72
  plan.add(:fence, Shape { corners: [feet(60, 0), feet(60, 27)], radius: 3 })
  plan.add(:fence, Shape { corners: [feet(60, 33), feet(60, 60)], radius: 3 })
  plan.add(:lawn, rectangle(Point { x: 726, y: 345 }, Point { x: 738, y: 375 }))
  expect estimate(plan).work.mown_areas == [0, 40]
}

test "only a trailer starts a mower behind a gate that's too narrow for it" {
  kind = each(Kind.all)
  var plan = lawn_with_gate()
  plan.add(kind, disc(75, 30, 6))
  expect inches_past_fence(plan)[0] == if kind is :trailer { 360 } else { 0 }
}

type Offset = Int where 0 <= it <= 70
type DeckWidth = Int where 12 <= it <= 72

// Two fences cross the site, one from the top and one from the bottom, and their ends make the gap.
// The grid can narrow a slanted gap by three diagonals of a patch, or 12.7 inches: one for each
// fence, and one for the mower's zigzag.
test "a gap at any angle stops a wider mower, and not one with 13 inches to spare" (
  shift: Offset,
  across: Offset,
  down: Offset,
  width: DeckWidth,
) {
  set_time_limit(120s)
  var plan = Plan { name: "", width: 30, depth: 20, mowers: two_mower_lawn().mowers[..1] }
  plan.mowers[0].width = width
  upper = Point { x: 130 + shift % 7, y: 80 + shift / 7 }
  lower = Point { x: upper.x + across, y: upper.y + down }
  plan.add(:lawn, box(0, 0, 30, 20))
  plan.add(:trailer, disc(4, 10, 48))
  plan.add(:fence, Shape { corners: [Point { x: upper.x - across / 2, y: 0 }, upper], radius: 1 })
  plan.add(:fence, Shape { corners: [lower, Point { x: lower.x + across / 2, y: 240 }], radius: 1 })
  gap = upper.distance_to(lower) - 2.0
  gets_through = estimate(plan).shares.by_mower[0].has(patch_at(feet(26, 10)))
  if gap < F64(width) { expect not gets_through }
  if gap >= F64(width + 13) { expect gets_through }
}

// A site that's all lawn, 50 feet by 40, with one mower and a trailer at the left.
fn field(width: Width) -> Plan {
  var plan = Plan { name: "", width: 50, depth: 40, mowers: two_mower_lawn().mowers[..1] }
  plan.mowers[0].width = width
  plan.add(:lawn, box(0, 0, 50, 40))
  plan.add(:trailer, disc(5, 20, 48))
  plan
}

fn spots_driven(plan: Plan, found: Estimate) -> Region {
  flood(fitting_spots(found.ground, plan.mowers[0]), found.ground.trailers)
}

// The grass that the mower's deck can be over, and that it isn't given.
fn withheld(plan: Plan, found: Estimate) -> Region {
  sweep(spots_driven(plan, found), footprint(plan.mowers[0].width))
    .within(found.ground.grass)
    .without(found.shares.by_mower[0])
}

// The first and last patch of each run. The rest lie between them.
fn ends_of(region: Region) -> List<Patch> {
  region.runs().flat_map(run => [run.span.from, run.span.to - 1].map(x => Patch { x, y: run.y }))
}

// A line from the site's top edge to its bottom edge, which it meets at these inches across.
data Divide { top: Int, bottom: Int }

fn Divide.length(self) -> F64 { F64(@bottom - @top).hypot(480.0) }

fn Divide.point(self, inches_along: Int) -> Point {
  part = min(F64(inches_along) / @length(), 1.0)
  Point {
    x: (F64(@top) + part * F64(@bottom - @top)).round().to_int_clamped(0, 600),
    y: (part * 480.0).round().to_int_clamped(0, 480),
  }
}

// How far the middle of a patch is to the right of the line.
fn Divide.inches_past(self, patch: Patch) -> F64 {
  (x, y) = (F64(patch.x * 3 - @top) + 1.5, F64(patch.y * 3) + 1.5)
  (x * 480.0 - y * F64(@bottom - @top)) / @length()
}

// Things of every kind that stops the mower stand along a line at any angle, and each gap between
// them is narrower than the mower, often only just.
test "a mower's grass goes up to a line of narrow gaps, and never past it" (seed: u32) {
  set_time_limit(120s)
  var dice = random.new(seed)
  width: Width = 12 + dice.below(85)
  top = 240 + dice.below(240)
  line = Divide { top, bottom: if dice.chance(0.3) { top } else { 240 + dice.below(240) } }
  kinds: List<Kind> = [:bank, :bed, :building, :pond, :fence, :sign, :tree, :post]
  var plan = field(width), along = 0, radius = 1 + dice.below(20)
  loop {
    length = [0, 1 + dice.below(120)][dice.below(2)]
    corners = Set.of([line.point(along), line.point(along + length)]).keys()
    plan.add(kinds[dice.below(kinds.size)], Shape { corners, radius })
    if F64(along + length) >= line.length() { break }

    // Rounding to whole inches may widen a gap by less than 2.
    gap = [width - 2, dice.below(width - 1)][dice.below(2)]
    next_radius = 1 + dice.below(20)
    along += length + radius + gap + next_radius
    radius = next_radius
  }

  found = estimate(plan)
  expect ends_of(found.shares.by_mower[0]).filter(patch => line.inches_past(patch) > 3.0) == []

  // Near the top and the bottom, the site's edge makes gaps of its own.
  margin = (width + 20) / 3 + 1
  expect ends_of(withheld(plan, found))
      .filter(patch => margin < patch.y < 160 - margin and line.inches_past(patch) < -3.0)
    == []
}

// The gate is 47.7 inches wide.
test "a mower has nothing behind a gate that's a fraction of an inch too narrow" {
  var plan = two_mower_lawn().without([1])
  plan.mowers[0].width = 48
  plan.mowers[1].width = 21
  plan.add(:lawn, outline_in_inches([
    (306, 120), (1080, 120), (1080, 600), (330, 600), (330, 288), (306, 240),
  ]))
  plan.add(:fence, fence(feet(25, 0), feet(25, 20)))
  plan.add(:fence, fence(feet(27, 24), feet(27, 60)))
  areas = estimate(plan).work.mown_areas
  expect areas[0] == 0 and areas[1] > 0
}

// One fence comes down from the top of the site. The gate is between its end and either the end or
// the side of another, and the mower is the narrowest that's too wide for it.
test "a gap that's too narrow by however little ends a mower's grass" (seed: u32) {
  set_time_limit(120s)
  var dice = random.new(seed)
  (across, down) = (dice.below(50), 40 + dice.below(40))
  (near, radius) = (Point { x: 300 + dice.below(3), y: 200 + dice.below(3) }, 1 + dice.below(6))
  far = Point { x: near.x + across, y: near.y + down }
  var width = 12
  while (width + 2 * radius).pow(2) <= across * across + down * down { width += 1 }

  var plan = field(width)
  plan.add(:fence, outline_in_inches([(near.x, 0), (near.x, near.y)], radius: radius))
  plan.add(:fence, outline_in_inches([(far.x, far.y), (far.x, 480)], radius: radius))
  if dice.chance(0.5) {
    side = [(far.x - down, far.y + across), (far.x + down, far.y - across)]
    plan.add(:fence, outline_in_inches(side, radius: radius))
  }

  beyond = ends_of(estimate(plan).shares.by_mower[0]).filter(patch => {
    (x, y) = (F64(patch.x * 3 - near.x) + 1.5, F64(patch.y * 3 - near.y) + 1.5)
    past_gate = (x * F64(down) - y * F64(across)) / near.distance_to(far)
    0.0 < y < F64(down) and past_gate > 4.0
  })

  expect beyond == []
}

test "no gap takes from a mower the ground that it drives on" (seed: u32) {
  set_time_limit(120s)
  var dice = random.new(seed)
  var plan = field(12 + dice.below(85))
  for _ in 0..dice.below(25) {
    (x, y) = (dice.below(501), dice.below(381))
    corners = List.filled_by(1 + dice.below(5), _ => (x + dice.below(100), y + dice.below(100)))
    shape = outline_in_inches(corners, radius: dice.below(10))

    // The page won't draw or open a thing that has no area.
    if not shape.has_area() { continue }
    plan.add(Kind.all[dice.below(Kind.all.size)], shape)
    plan.items[plan.items.size - 1].slope = 15 + dice.below(2)
  }

  found = estimate(plan)
  expect ends_of(withheld(plan, found).within(spots_driven(plan, found))) == []
}

// Three to six posts stand in a ring. Each gap is about as wide as the mower, so some are too
// narrow, some are tight and some are clear. A second trailer may be in the ring or near it.
fn ring_of_posts(edit dice: random.Rng) -> Plan {
  (width, count, radius) = (16 + dice.below(33), 3 + dice.below(4), 1 + dice.below(4))
  (step, turn) = (full_turn / F64(count), dice.float() * full_turn)
  size = F64(width + 2 * radius - 2) / (2.0 * (step / 2.0).sin())
  var plan = field(width)
  for at in 0..count {
    angle = turn + step * F64(at)
    x = 297 + (size * angle.cos()).to_int_clamped() + dice.below(7)
    y = 237 + (size * angle.sin()).to_int_clamped() + dice.below(7)
    plan.add(:post, outline_in_inches([(x, y)], radius: radius))
  }

  if dice.chance(0.5) {
    plan.add(
      :trailer,
      outline_in_inches([(270 + dice.below(61), 210 + dice.below(61))], radius: 48),
    )
  }

  plan
}

// The straight lines between posts that are closer together than the mower is wide.
fn narrow_gates(plan: Plan) -> List<(Vector, Vector)> {
  posts = plan.items.filter(item => item.kind is :post).map(item => item.shape)
  posts.flat_map(a => {
    posts
      .filter(b => a != b and a.distance_to(b.corners[0]) < F64(plan.mowers[0].width + b.radius))
      .map(b => (vector_of(a.corners[0]), vector_of(b.corners[0])))
  })
}

// Whether the way from one place to another goes through the gate, and ends this far beyond it.
fn goes_through(gate: (Vector, Vector), from: Vector, to: Vector, inches: F64) -> Bool {
  along = gate.0.direction_to(gate.1)
  (before, after) =
    (from.beyond(gate.0, along.turned_left()), to.beyond(gate.0, along.turned_left()))
  if before >= 0.0 or after <= inches { return false }
  (first, last) = (from.beyond(gate.0, along), to.beyond(gate.0, along))
  0.0 < first + (last - first) * before / (before - after) < gate.0.distance_to(gate.1)
}

// A slow model, which measures on the drawing. It asks whether the mower can drive to a place where
// its deck is over the patch, with no narrow gate between its center and the patch.
fn is_in_sight(plan: Plan, spots: Region, patch: Patch, inches: F64) -> Bool {
  (gates, width) = (narrow_gates(plan), plan.mowers[0].width)
  offset = if width.ceil_div(3) % 2 == 0 { 0.0 } else { 1.5 }
  middle = Vector { east: F64(patch.x * 3) + 1.5, south: F64(patch.y * 3) + 1.5 }
  for stroke in footprint(width) {
    for across in stroke.span.from..stroke.span.to {
      spot = Patch { x: patch.x - across, y: patch.y - stroke.y }
      if not spots.has(spot) { continue }
      center = Vector { east: F64(spot.x * 3) + offset, south: F64(spot.y * 3) + offset }
      if not gates.any(gate => goes_through(gate, center, middle, inches)) { return true }
    }
  }

  false
}

// Which side of a gate has the patches on its line is left open.
test "a mower has just the grass that it reaches through no narrow gap, whatever else is open" (
  seed: u32,
) {
  set_time_limit(120s)
  var dice = random.new(seed)
  plan = ring_of_posts(edit dice)
  found = estimate(plan)
  spots = spots_driven(plan, found)
  for at in 0..40 * 40 {
    patch = Patch { x: 80 + at % 40, y: 60 + at / 40 }
    if found.shares.by_mower[0].has(patch) {
      expect is_in_sight(plan, spots, patch, 1.5)
    } else if not found.ground.gaps.any(gap => gap.line.any(run => run.has(patch))) {
      expect not is_in_sight(plan, spots, patch, 0.0)
    }
  }
}

// The furthest that the mower's grass goes to the right, between two heights, in inches.
fn extent(plan: Plan, top: Int, bottom: Int) -> Int? {
  rows = estimate(plan).shares.by_mower[0].rows[top / 3..bottom / 3]
  rows.flat_map(row => row.spans).map(span => span.to * 3).max()
}

test "an alley is a mower's only if it's as wide as the mower, whatever its sides are" {
  (inches, expected) = each((59, 300), (60, 600))
  var plan = field(60)
  top = each(0, 210)
  bottom = top + inches
  below = [(600, bottom), (300, bottom), (300, 480), (600, 480)]
  if top > 0 {
    plan.add(:building, outline_in_inches([(300, 0), (600, 0), (600, top), (300, top)]))
  }

  plan.add(each(Kind.building, Kind.bank), outline_in_inches(below))
  expect extent(plan, top, bottom) == expected
}

test "a notch in one building is a gap too" {
  var plan = field(60)
  plan.add(:building, outline_in_inches([
    (300, 0), (600, 0), (600, 480), (300, 480), (300, 267), (500, 260), (500, 217), (300, 210),
  ]))
  expect extent(plan, 210, 267) == 300
}

test "a bank makes no gap for a mower that can climb it" {
  var plan = field(60)
  plan.add(:building, box(25, 0, 50, 18))
  plan.add(:bank, box(25, 22, 50, 40))
  plan.mowers[0].slope_limit = 20
  expect withheld(plan, estimate(plan)).count() == 0
}

test "an inside corner or curve isn't a gap, and nor is one that's open from both sides" {
  var plan = field(72)
  plan.add(:building, outline_in_inches([
    (400, 0), (600, 0), (600, 480), (400, 480), (520, 360), (400, 240), (430, 232), (452, 210),
    (460, 180), (452, 150), (430, 128), (400, 120),
  ]))
  for (x, y) in [(15, 10), (20, 10), (15, 25), (18, 29)] { plan.add(:tree, disc(x, y, 9)) }
  expect withheld(plan, estimate(plan)).count() == 0
}

// The zero-turn's square feet, the owner of the grass just behind the gate, the trips and the
// season's minutes.
fn behind_gate(plan: Plan) -> (Int, Int?, Int, Int) {
  found = estimate(plan)
  owner = found.shares.by_mower.find_where(share => share.has(patch_at(feet(31, 30))))
  (found.work.mown_areas[0].ceil_div(16), owner, found.work.scraps, found.labor.total())
}

// The gate is 66 inches wide, and the zero-turn is 72.
test "a trailer behind a narrow gate gives a mower grass only if it can unload there" {
  var plan = three_mower_lawn()
  plan.add(:fence, fence(feet(30, 0), feet(30, 27)))
  plan.add(:fence, fence(feet(30, 33), feet(30, 60)))
  expect behind_gate(plan) == (0, 1, 0, 144)
  plan.add(:trailer, disc(each(98, 31), 30, 48))
  expect behind_gate(plan) == (0, 1, 0, 144)
  plan.items[4].shape = disc(95, 30, 48)
  expect behind_gate(plan) == (2392, 0, 0, 75)
}

// The lower gate is 72 inches wide, but its ends don't lie on the patches' sides.
test "a gate that the map keeps a mower out of gives it no grass behind a narrower one" {
  var plan = three_mower_lawn()
  plan.add(:fence, fence(feet(30, 0), feet(30, 27)))
  plan.add(:fence, fence(feet(30, 33), Point { x: 360, y: 625 }))
  plan.add(:fence, fence(Point { x: 360, y: 703 }, feet(30, 60)))
  expect behind_gate(plan) == (0, 1, 0, 145)
}
