import random
import ../plan/geometry { overlaps }
import ../plan/item { Item, Kind }
import ../plan/plan { Plan }
import ../plan/shape { Bounds, Point, Shape, rectangle }
import ../plan/sketches { box, disc, feet, fence, three_mower_lawn, two_mower_lawn }
import ./estimate { estimate }

// A bank that's too steep for the rider, with its sides in inches.
fn steep_patch(edit plan: Plan, across: Int, down: Int) {
  plan.add(:bank, rectangle(Point { x: 600, y: 300 }, Point { x: 600 + across, y: 300 + down }))
}

test "a scrap counts from 5 square feet" {
  // The first has 80 patches, and the second has 79.
  (across, down, scraps) = each((30, 24, 1), (237, 3, 0))
  var plan = two_mower_lawn()
  steep_patch(edit plan, across, down)
  expect estimate(plan).work.scraps == scraps
}

test "scraps are what the widest mower leaves, wherever it's listed" {
  var plan = two_mower_lawn()
  plan.add(:bank, box(40, 20, 50, 30))
  plan.add(:bank, box(60, 20, 70, 30))
  if each(true, false) { plan.mowers.reverse() }
  expect estimate(plan).work.scraps == 2
}

test "a mower that can't be unloaded doesn't make the scraps into one" {
  var plan = two_mower_lawn()
  for x in [40, 55, 70] { plan.add(:bank, box(x, 20, x + 10, 30)) }
  plan.add(:post, disc(15, 30, 3))
  plan.mowers.push(Mower { ..plan.mowers[0], id: 3, name: "Gang", width: 144 })
  work = estimate(plan).work
  expect work.mown_areas[2] == 0 and work.scraps == 3
}

test "with no mowers, each lawn is a scrap" {
  var plan = Plan { ..two_mower_lawn(), mowers: [] }
  plan.add(:paving, box(40, 0, 42, 60))
  expect estimate(plan).work.scraps == 2
}

fn scraps_and_minutes(plan: Plan) -> (Int, Int) {
  found = estimate(plan)
  (found.work.scraps, found.labor.total())
}

test "a mower that gets only a corner of the site hides no trip" {
  var plan = three_mower_lawn()
  plan.add(:fence, fence(feet(25, 0), feet(25, 25)))
  plan.add(:fence, fence(feet(25, 33), feet(25, 60)))
  corner = plan.add(:lawn, box(7, 7, 17, 17))
  for x in [36, 56, 76] {
    plan.add(:bank, box(x, 10, x + 10, 20))
    plan.items[plan.items.size - 1].slope = 18
  }

  expect scraps_and_minutes(plan) == (3, 122)
  plan.mowers.push(Mower { id: 4, name: "Gang", width: 144, speed: 6.0, slope_limit: 15 })
  expect estimate(plan).work.mown_areas[3] == 100 * 16
  expect scraps_and_minutes(plan) == (4, 150)
  expect scraps_and_minutes(plan.without([corner])) == (3, 121)
}

test "pieces that touch are counted apart if their owners differ" {
  var plan = three_mower_lawn()
  for (x, slope) in [(60, 18), (70, 24), (80, 30)] {
    plan.add(:bank, box(x, 10, x + 10, 50))
    plan.items[plan.items.size - 1].slope = slope
  }

  work = estimate(plan).work
  expect work.mown_areas[1..] == [400 * 16, 400 * 16] and work.hand_area == 400 * 16
  expect scraps_and_minutes(plan) == (3, 340)
}

// The generated sites are 20 feet square, which is this many patches.
const side = 80

fn cluttered_site(seed: u32) -> Plan {
  var dice = random.new(seed)
  var plan = Plan { name: "", width: 20, depth: 20 }
  plan.add(:lawn, box(dice.below(6), 0, 20, 20 - dice.below(6)))
  plan.add(:trailer, disc(3, 17, 48))
  for _ in 0..dice.below(9) {
    corner = Point { x: dice.below(241), y: dice.below(241) }
    far = Point { x: min(240, corner.x + dice.below(90)), y: max(0, corner.y - dice.below(90)) }
    var shape = if dice.below(3) == 0 {
      Shape { corners: [corner] }
    } else {
      rectangle(corner, far)
    }

    shape.radius = 1 + dice.below(12)
    plan.add(Kind.all[dice.below(Kind.all.size)], shape)
  }

  for id in 0..dice.below(4) {
    plan.mowers.push(Mower {
      id,
      name: "",
      width: 21 + dice.below(3) * 20,
      speed: if dice.below(2) == 0 { 3.0 } else { 5.0 },
      slope_limit: 19 + dice.below(2),
    })
  }

  plan
}

// The same, with more lawns and banks, most of which have a mower chosen.
fn site_with_choices(seed: u32) -> Plan {
  var plan = cluttered_site(seed), dice = random.new(seed +% 1)
  for _ in 0..dice.below(4) {
    (x, y) = (dice.below(200), dice.below(200))
    far = Point { x: min(240, x + 1 + dice.below(150)), y: min(240, y + 1 + dice.below(150)) }
    plan.add(if dice.below(2) == 0 { :lawn } else { :bank }, rectangle(Point { x, y }, far))
  }

  dice.shuffle(edit plan.items)
  for edit item in plan.items {
    item.cut_with = plan.mowers.get(dice.below(plan.mowers.size + 1))?.id
  }

  plan
}

type Cover = pavement | grass | bed | upright

fn cover_of(plan: Plan, patch: Patch) -> Cover {
  kinds = plan.items.filter(item => overlaps(item.shape, patch)).map(item => item.kind)
  if kinds.any(kind => kind is :building | :pond | :fence | :sign | :tree | :post) {
    return :upright
  }

  if kinds.has(:bed) { return :bed }
  top = kinds.last_where(kind => kind is not :trailer) else return :pavement
  if top is :paving { :pavement } else { :grass }
}

fn neighbors(patch: Patch) -> List<Patch> {
  [(1, 0), (-1, 0), (0, 1), (0, -1)].map(((x, y)) => Patch { x: patch.x + x, y: patch.y + y })
}

fn count_big_pieces(patches: [Patch]) -> Int {
  var left = Set.of(patches), count = 0
  for start in patches {
    var waiting: List<Patch> = [start], size = 0
    while waiting.pop() is some(patch) {
      if not left.has(patch) { continue }
      _ = left.swap_remove(patch)
      size += 1
      waiting.extend(neighbors(patch))
    }

    if size >= 5 * 16 { count += 1 }
  }

  count
}

// The model takes the shares as given, since those are proved. Its lengths are right only for edges
// that run along the patches' sides, and edges.tests has the rest.
fn work_by_patches(plan: Plan, shared: Shares) -> Work {
  patches = List.filled_by(side * side, at => Patch { x: at % side, y: at / side })
  covers = Map.of(patches, patch => (patch, cover_of(plan, patch)))
  grass = patches.filter(patch => covers.get(patch) == Cover.grass)
  beside_grass = grass.flat_map(neighbors).filter(patch => covers.get(patch) != Cover.grass)

  // Hand trimming is the owner that's none.
  owned = grass.group_by(patch => shared.by_mower.find_where(share => share.has(patch)))
  widest = owned.keys()
    .filter(owner => count_big_pieces(owned[owner]) > 0)
    .filter_map(owner => owner)
    .min_by(at => (-plan.mowers[at].width, -plan.mowers[at].speed.units, at))
  Work {
    mown_areas: shared.by_mower.map(share => grass.count(patch => share.has(patch))),
    hand_area: grass.count(patch => not shared.by_mower.any(share => share.has(patch))),
    trimmed_length: beside_grass.count(patch => covers.get(patch) == Cover.upright) * 30,
    edged_length: beside_grass.count(patch => covers.get(patch) == Cover.bed) * 30,
    stops: plan.items.count(item => {
      item.kind is not :lawn | :bank | :paving | :trailer
        and beside_grass.any(patch => overlaps(item.shape, patch))
    }),
    scraps: owned.keys()
      .filter(owner => owner is none or owner != widest)
      .sum(owner => count_big_pieces(owned[owner])),
    bed_area: patches.count(patch => covers.get(patch) == Cover.bed),
  }
}

test "the work is what's counted a patch at a time" (seed: u32) {
  set_time_limit(120s)
  plan = cluttered_site(seed)
  found = estimate(plan)
  Work { trimmed_length, edged_length, .. } = found.work
  expect found.work == Work { ..work_by_patches(plan, found.shares), trimmed_length, edged_length }
}

test "edges along the patches' sides are as long as what's counted a patch at a time" (seed: u32) {
  set_time_limit(120s)
  var plan = cluttered_site(seed)
  for edit item in plan.items {
    Bounds { left, top, right, bottom } = item.shape.bounds()
    near = Point { x: min(left, 237) / 3 * 3, y: min(top, 237) / 3 * 3 }
    far = Point { x: min(right, 237) / 3 * 3 + 3, y: min(bottom, 237) / 3 * 3 + 3 }
    item.shape = rectangle(near, far)
  }

  found = estimate(plan)
  expect found.work == work_by_patches(plan, found.shares)
}

test "a mower that's given no grass makes no difference to the labor" (seed: u32) {
  set_time_limit(120s)
  plan = cluttered_site(seed)
  found = estimate(plan)
  for at, area in found.work.mown_areas {
    if area > 0 { continue }
    var fewer = copy plan, expected = copy found.labor
    _ = fewer.mowers.remove(at)
    _ = expected.mowing.remove(at)
    expect estimate(fewer).labor == expected
  }
}

// The extra mower is of any width. It's chosen for some islands on the pavement, which may add up
// to far more than 5 square feet. The others fit all round the banks, so it takes nothing there.
test "a mower whose pieces are all under 5 square feet adds no trip" (seed: u32) {
  set_time_limit(120s)
  var dice = random.new(seed), plan = three_mower_lawn()
  plan.items[0].cut_with = 1 + dice.below(3)
  for x in [33, 53, 73] {
    plan.add(:bank, box(x, 20, x + 1 + dice.below(12), 21 + dice.below(12)))
    plan.items[plan.items.size - 1].slope = [16, 21, 26][dice.below(3)]
  }

  trips = estimate(plan).work.scraps
  plan.mowers.insert(dice.below(4), Mower { ..plan.mowers[0], id: 4, width: 12 + dice.below(109) })
  for at in 0..1 + dice.below(6) {
    across = 1 + dice.below(16)
    corner = feet(15, 6 + 8 * at)
    far = Point { x: corner.x + 3 * across, y: corner.y + 3 * min(79 / across, 16) }
    plan.add(:lawn, rectangle(corner, far))
    plan.items[plan.items.size - 1].cut_with = 4
  }

  found = estimate(plan)
  extra = plan.mowers.find_where(mower => mower.id == 4) else panic("it's listed")
  expect 0 < (piece_sizes(found.shares.by_mower[extra]).max() else 0) < 5 * 16
  expect found.work.scraps == trips
}

type Stripe = Int where 0 <= it <= 3

// Stripes 10 feet wide lie side by side. Each is level, or else is a bank that goes to the
// walk-behind, the push mower or hand trimming.
test "each change of owner across a slope is a trip, unless it's to the widest at work" (
  stripes: [Stripe; 6],
) {
  set_time_limit(120s)
  var plan = three_mower_lawn(), trips = 0
  for at, stripe in stripes {
    plan.add(:bank, box(30 + 10 * at, 10, 40 + 10 * at, 50))
    plan.items[plan.items.size - 1].slope = [0, 18, 24, 30][stripe]
    is_widest = stripe < 3 and stripes.all(other => other >= stripe)
    if not is_widest and (at == 0 or stripes[at - 1] != stripe) { trips += 1 }
  }

  expect estimate(plan).work.scraps == trips
}

// The model finds where each mower can cut by making it the only one, with nothing chosen.
test "each patch goes to its top lawn's mower if that can cut it, and else as if none were chosen" (
  seed: u32,
) {
  set_time_limit(120s)
  plan = site_with_choices(seed)
  plain = Plan { ..plan, items: plan.items.map(item => Item { ..item, cut_with: none }) }
  alone = plan.mowers.map(mower => estimate(Plan { ..plain, mowers: [mower] }).shares.by_mower[0])
  (found, by_width) = (estimate(plan), estimate(plain).shares)
  expect found.shares.by_hand == by_width.by_hand
  for spot in 0..side * side {
    patch = Patch { x: spot % side, y: spot / side }
    top = plan.items.last_where(item => item.kind is :lawn | :bank and overlaps(item.shape, patch))
    chosen = plan.mowers.find_where(mower => top?.cut_with == mower.id)
    for at, share in found.shares.by_mower {
      if chosen is some(first) and alone[first].has(patch) {
        expect share.has(patch) == (at == first)
      } else {
        expect share.has(patch) == by_width.by_mower[at].has(patch)
      }
    }
  }

  Work { trimmed_length, edged_length, .. } = found.work
  expect found.work == Work { ..work_by_patches(plan, found.shares), trimmed_length, edged_length }
}
