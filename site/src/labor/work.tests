import random
import ../plan/places { Point }
import ../plan/plan { Plan }
import ../plan/shape { Bounds, Shape, rectangle }
import ../plan/sketches { box, disc, feet, fence, three_mower_lawn, two_mower_lawn }
import ./estimate { estimate }
import ./tally { cluttered_site, work_by_patches }

// A bank that's too steep for the rider, with its sides in inches.
fn steep_patch(edit plan: Plan, across: Int, down: Int) {
  plan.add(:bank, rectangle(Point { x: 600, y: 300 }, Point { x: 600 + across, y: 300 + down }))
}

test "a scrap counts from 5 square feet" {
  // The first has 80 patches, and the second has 79.
  (across, down, scraps) = each((30, 24, 1), (237, 3, 0))
  var plan = two_mower_lawn()
  steep_patch(edit plan, across, down)
  expect estimate(plan).work.scraps == scraps
}

test "scraps are what the widest mower leaves, wherever it's listed" {
  var plan = two_mower_lawn()
  plan.add(:bank, box(40, 20, 50, 30))
  plan.add(:bank, box(60, 20, 70, 30))
  if each(true, false) { plan.mowers.reverse() }
  expect estimate(plan).work.scraps == 2
}

test "a mower that can't be unloaded doesn't make the scraps into one" {
  var plan = two_mower_lawn()
  for x in [40, 55, 70] { plan.add(:bank, box(x, 20, x + 10, 30)) }
  plan.add(:post, disc(15, 30, 3))
  plan.mowers.push(Mower { ..plan.mowers[0], id: 3, name: "Gang", width: 144 })
  work = estimate(plan).work
  expect work.mown_areas[2] == 0 and work.scraps == 3
}

test "with no mowers, each lawn is a scrap" {
  var plan = Plan { ..two_mower_lawn(), mowers: [] }
  plan.add(:paving, box(40, 0, 42, 60))
  expect estimate(plan).work.scraps == 2
}

fn scraps_and_minutes(plan: Plan) -> (Int, Int) {
  found = estimate(plan)
  (found.work.scraps, found.labor.total())
}

test "a mower that gets only a corner of the site hides no trip" {
  var plan = three_mower_lawn()
  plan.add(:fence, fence(feet(25, 0), feet(25, 25)))
  plan.add(:fence, fence(feet(25, 33), feet(25, 60)))
  corner = plan.add(:lawn, box(7, 7, 17, 17))
  for x in [36, 56, 76] {
    plan.add(:bank, box(x, 10, x + 10, 20))
    plan.items[plan.items.size - 1].slope = 18
  }

  expect scraps_and_minutes(plan) == (3, 122)
  plan.mowers.push(Mower { id: 4, name: "Gang", width: 144, speed: 6.0, slope_limit: 15 })
  expect estimate(plan).work.mown_areas[3] == 100 * 16
  expect scraps_and_minutes(plan) == (4, 150)
  expect scraps_and_minutes(plan.without([corner])) == (3, 121)
}

test "pieces that touch are counted apart if their owners differ" {
  var plan = three_mower_lawn()
  for (x, slope) in [(60, 18), (70, 24), (80, 30)] {
    plan.add(:bank, box(x, 10, x + 10, 50))
    plan.items[plan.items.size - 1].slope = slope
  }

  work = estimate(plan).work
  expect work.mown_areas[1..] == [400 * 16, 400 * 16] and work.hand_area == 400 * 16
  expect scraps_and_minutes(plan) == (3, 340)
}

test "the work is what's counted a patch at a time" (seed: u32) {
  set_time_limit(120s)
  plan = cluttered_site(seed)
  found = estimate(plan)
  Work { trimmed_length, edged_length, .. } = found.work
  expect found.work == Work { ..work_by_patches(plan, found.shares), trimmed_length, edged_length }
}

test "edges along the patches' sides are as long as what's counted a patch at a time" (seed: u32) {
  set_time_limit(120s)
  var plan = cluttered_site(seed)
  for edit item in plan.items {
    Bounds { left, top, right, bottom } = item.shape.bounds()
    near = Point { x: min(left, 237) / 3 * 3, y: min(top, 237) / 3 * 3 }
    far = Point { x: min(right, 237) / 3 * 3 + 3, y: min(bottom, 237) / 3 * 3 + 3 }
    item.shape = rectangle(near, far)
  }

  found = estimate(plan)
  expect found.work == work_by_patches(plan, found.shares)
}

test "a mower that's given no grass makes no difference to the labor" (seed: u32) {
  set_time_limit(120s)
  plan = cluttered_site(seed)
  found = estimate(plan)
  for at, area in found.work.mown_areas {
    if area > 0 { continue }
    var fewer = copy plan, expected = copy found.labor
    _ = fewer.mowers.remove(at)
    _ = expected.mowing.remove(at)
    expect estimate(fewer).labor == expected
  }
}

// The extra mower is of any width. It's chosen for some islands on the pavement, which may add up
// to far more than 5 square feet. The others fit all round the banks, so it takes nothing there.
test "a mower whose pieces are all under 5 square feet adds no trip" (seed: u32) {
  set_time_limit(120s)
  var dice = random.new(seed), plan = three_mower_lawn()
  plan.items[0].cut_with = 1 + dice.below(3)
  for x in [33, 53, 73] {
    plan.add(:bank, box(x, 20, x + 1 + dice.below(12), 21 + dice.below(12)))
    plan.items[plan.items.size - 1].slope = [16, 21, 26][dice.below(3)]
  }

  trips = estimate(plan).work.scraps
  plan.mowers.insert(dice.below(4), Mower { ..plan.mowers[0], id: 4, width: 12 + dice.below(109) })
  for at in 0..1 + dice.below(6) {
    across = 1 + dice.below(16)
    corner = feet(15, 6 + 8 * at)
    far = Point { x: corner.x + 3 * across, y: corner.y + 3 * min(79 / across, 16) }
    plan.add(:lawn, rectangle(corner, far))
    plan.items[plan.items.size - 1].cut_with = 4
  }

  found = estimate(plan)
  extra = plan.mowers.find_where(mower => mower.id == 4) else panic("it's listed")
  expect 0 < (piece_sizes(found.shares.by_mower[extra]).max() else 0) < 5 * 16
  expect found.work.scraps == trips
}

type Stripe = Int where 0 <= it <= 3

// Stripes 10 feet wide lie side by side. Each is level, or else is a bank that goes to the
// walk-behind, the push mower or hand trimming.
test "each change of owner across a slope is a trip, unless it's to the widest at work" (
  stripes: [Stripe; 6],
) {
  set_time_limit(120s)
  var plan = three_mower_lawn(), trips = 0
  for at, stripe in stripes {
    plan.add(:bank, box(30 + 10 * at, 10, 40 + 10 * at, 50))
    plan.items[plan.items.size - 1].slope = [0, 18, 24, 30][stripe]
    is_widest = stripe < 3 and stripes.all(other => other >= stripe)
    if not is_widest and (at == 0 or stripes[at - 1] != stripe) { trips += 1 }
  }

  expect estimate(plan).work.scraps == trips
}
