import ../plan/item { Kind }
import ../plan/plan { Rates }
import ../plan/shape { Point, Shape, rectangle }
import ../plan/sketches { box, disc, feet, two_mower_lawn }
import ../plan/survey { patch_at }

test "an open lawn is all the rider's" {
  // 5 feet at 440 feet a minute and 75% is 1,650 square feet a minute, and 28 × 2,400 ÷ 1,650 is
  // 40.7.
  labor = estimate(two_mower_lawn()).labor
  expect labor.mowing == [41, 0] and labor.total() == 41
}

test "each job's time is as worked out by hand" {
  var plan = two_mower_lawn()
  plan.add(:building, box(40, 20, 50, 25))
  plan.add(:bed, box(60, 20, 70, 30))
  plan.add(:bank, box(40, 35, 60, 40))
  plan.add(:bank, box(70, 38, 82, 43))
  plan.items[5].slope = 26
  expect estimate(plan).labor == Labor {
    mowing: [35, 8],   // 28 × 2,090 ÷ 1,650, and 28 × 100 ÷ 330.
    hand_cutting: 28,  // 28 × 60 ÷ 60.
    trimming: 17,      // 28 × 30 ÷ 50.
    edging: 14,        // 28 × 40 ÷ 80.
    stops: 28,         // The building and the bed, at half a minute each.
    scraps: 56,        // The two banks, at a minute each.
    bed_care: 10,
  }
}

test "a tree in a bed or on the pavement needs no trimming" {
  var plan = two_mower_lawn()
  plan.add(:bed, box(60, 20, 70, 30))
  before = estimate(plan).labor.by_hand()
  plan.add(:tree, disc(65, 25, 9))
  plan.add(:tree, disc(20, 5, 9))
  expect estimate(plan).labor.by_hand() == before
}

test "the largest site is estimated at the slowest rates" {
  set_time_limit(120s)
  var plan = Plan { name: "", width: 1000, depth: 1000, mowers: two_mower_lawn().mowers[..1] }
  plan.mowers[0].speed = 0.5
  plan.rates = Rates { visits: 365, efficiency: 10, hand_square_feet_a_minute: 1 }
  plan.add(:lawn, box(10, 10, 990, 990))

  // That's 960,400 square feet, which takes a minute each by hand. The rider cuts 22 a minute.
  expect estimate(plan).labor.hand_cutting == 365 * 960_400
  plan.add(:trailer, disc(5, 5, 48))
  expect estimate(plan).labor.total() == 15_933_909
}

test "an empty plan takes no time" {
  expect estimate(Plan { name: "", width: 20, depth: 20 }).labor.total() == 0
}

// A fence shuts off the right half of the lawn. Its gate is 54 inches wide, and the rider is 60.
fn lawn_with_gate() -> Plan {
  var plan = two_mower_lawn()
  plan.add(:fence, Shape { corners: [feet(60, 0), feet(60, 28)], radius: 3 })
  plan.add(:fence, Shape { corners: [feet(60, 33), feet(60, 60)], radius: 3 })
  plan
}

// How many inches past the middle of that fence each mower's grass goes.
fn inches_past_fence(plan: Plan) -> List<Int> {
  estimate(plan).shares.by_mower.map(share => {
    (share.rows.flat_map(row => row.spans).map(span => span.to * 3).max() else 0) - 60 * 12
  })
}

test "a mower that's too wide for a gate cuts up to the middle of it" {
  expect inches_past_fence(lawn_with_gate()) == [0, 360]
}

// The gate is 66 inches wide, and the rider is 72.
test "a small lawn behind a gate goes to the mower that fits through it" {
  var plan = two_mower_lawn().without([1])
  plan.mowers[0].width = 72
  plan.add(:fence, Shape { corners: [feet(60, 0), feet(60, 27)], radius: 3 })
  plan.add(:fence, Shape { corners: [feet(60, 33), feet(60, 60)], radius: 3 })
  plan.add(:lawn, rectangle(Point { x: 726, y: 345 }, Point { x: 738, y: 375 }))
  expect estimate(plan).work.mown_areas == [0, 40]
}

test "only a trailer starts a mower behind a gate that's too narrow for it" {
  kind = each(Kind.all)
  var plan = lawn_with_gate()
  plan.add(kind, disc(75, 30, 6))
  expect inches_past_fence(plan)[0] == if kind is :trailer { 360 } else { 0 }
}

type Offset = Int where 0 <= it <= 70
type DeckWidth = Int where 12 <= it <= 72

// Two fences cross the site, one from the top and one from the bottom, and their ends make the gap.
// The grid can narrow a slanted gap by three diagonals of a patch, or 12.7 inches: one for each
// fence, and one for the mower's zigzag.
test "a gap at any angle stops a wider mower, and not one with 13 inches to spare" (
  shift: Offset,
  across: Offset,
  down: Offset,
  width: DeckWidth,
) {
  set_time_limit(120s)
  var plan = Plan { name: "", width: 30, depth: 20, mowers: two_mower_lawn().mowers[..1] }
  plan.mowers[0].width = width
  upper = Point { x: 130 + shift % 7, y: 80 + shift / 7 }
  lower = Point { x: upper.x + across, y: upper.y + down }
  plan.add(:lawn, box(0, 0, 30, 20))
  plan.add(:trailer, disc(4, 10, 48))
  plan.add(:fence, Shape { corners: [Point { x: upper.x - across / 2, y: 0 }, upper], radius: 1 })
  plan.add(:fence, Shape { corners: [lower, Point { x: lower.x + across / 2, y: 240 }], radius: 1 })
  gap = upper.distance_to(lower) - 2.0
  gets_through = estimate(plan).shares.by_mower[0].has(patch_at(feet(26, 10)))
  if gap < F64(width) { expect not gets_through }
  if gap >= F64(width + 13) { expect gets_through }
}
