import random
import ../labor/estimate { estimate }
import ../plan/item { Kind }
import ../plan/places { Point }
import ../plan/shape { Bounds }
import ../plan/sketches {
  box, disc, feet, outline_in_feet, outline_in_inches, three_mower_lawn, two_mower_lawn,
}
import ../plan/survey { patch_at }
import ../plan/tape { inches_outside }
import ../words

test "the bed goes round the trees, which stay, and can't be made twice" {
  var plan = two_mower_lawn()
  trees = [(40, 20), (50, 20), (45, 22), (45, 30)].map(((x, y)) => plan.add(:tree, disc(x, y, 9)))
  next = joined(plan, trees + [1]) else panic("they can be joined")
  expect next.items[..6] == plan.items
  expect next.items[6].shape
    == Shape { corners: [feet(40, 20), feet(50, 20), feet(45, 30)], radius: 33 }
  expect joined(next, trees) is none and joined(next, trees + [7]) is none
}

test "a bed that's joined with a tree is replaced, and one by itself is left alone" {
  var plan = two_mower_lawn()
  (bed, tree) = (plan.add(:bed, box(40, 20, 50, 30)), plan.add(:tree, disc(60, 25, 9)))
  next = joined(plan, [bed, tree]) else panic("they can be joined")
  expect next.items[2..].map(item => item.name) == ["Tree 1", "Bed 1"]
  expect next.items[3].shape.bounds() == Bounds { left: 480, top: 240, right: 753, bottom: 360 }
  expect joined(plan, [bed]) is none and joined(plan, [1, 2]) is none
}

fn add_bed(edit plan: Plan, name: Str, shape: Shape) -> Int {
  id = plan.add(:bed, shape)
  plan.items[plan.items.size - 1].name = name
  id
}

fn beds_of(plan: Plan) -> List<Item> { plan.items.filter(item => item.kind is :bed) }

test "a bed that's joined with a tree keeps its name, and grows only toward the tree" {
  var plan = three_mower_lawn()
  bed = add_bed(edit plan, "Rose bed", box(50, 20, 70, 40))
  tree = plan.add(:tree, disc(76, 30, 9))
  next = joined(plan, [bed, tree]) else panic("they can be joined")
  found = estimate(next)
  expect 495 * 16 <= found.work.bed_area <= 540 * 16
  expect beds_of(next).map(item => item.name) == ["Rose bed"]
  expect beds_of(next)[0].shape.distance_to(Point { x: 942, y: 360 }) == 0.0
  expect found.shares.by_mower[0].has(patch_at(feet(49, 30)))
  expect joined(next, [beds_of(next)[0].id, tree]) is none
}

test "two beds that are joined keep the name of the larger" {
  var plan = three_mower_lawn()
  small = add_bed(edit plan, "Small", box(40, 20, 50, 30))
  large = add_bed(edit plan, "Large", box(60, 20, 80, 30))
  next = joined(plan, [small, large]) else panic("they can be joined")
  expect beds_of(next).map(item => (item.name, item.shape)) == [("Large", box(40, 20, 80, 30))]
}

test "a tree can be joined with a tree, a post, a sign or a bed, and with nothing else" {
  joinable = Kind.all.filter(kind => {
    var plan = two_mower_lawn()
    ids = [plan.add(:tree, disc(40, 20, 9)), plan.add(kind, disc(60, 20, 9))]
    bed = joined(plan, ids)?.items.last() else panic("the tree can be mulched")
    [40, 60].all(x => bed.shape.distance_to(feet(x, 20)) == 0.0)
  })

  expect joinable == [:bed, :sign, :tree, :post]
}

type Spot = Int where 0 <= it <= 600
type Trunk = Int where 1 <= it <= 48

test "every trunk has two feet of mulch all round it" (
  first: (Spot, Spot, Trunk),
  others: List<(Spot, Spot, Trunk)>,
) {
  var plan = two_mower_lawn()
  trunks = others + [first]
  ids = trunks.map(((x, y, radius)) => plan.add(:tree, Shape { corners: [Point { x, y }], radius }))
  bed = joined(plan, ids)?.items.last()?.shape else panic("they can be joined")
  for (x, y, radius) in trunks {
    expect Shape { corners: bed.corners }.distance_to(Point { x, y }) < 0.000001
    expect bed.radius >= radius + 24
  }
}

// A slow model of the rope. It goes round a circle at each corner of each thing.
data Circle { x: F64, y: F64, radius: F64 }

fn circles_of(items: [Item]) -> List<Circle> {
  items.flat_map(item => {
    radius = F64(item.shape.radius) + if item.kind is :bed { 0.0 } else { 24.0 }
    item.shape.corners.map(corner => Circle { x: F64(corner.x), y: F64(corner.y), radius })
  })
}

// The angle that a rope faces as it runs straight from one circle to another, if it can.
fn facing(a: Circle, b: Circle) -> F64? {
  apart = (b.x - a.x).hypot(b.y - a.y)
  if apart <= (a.radius - b.radius).abs() { return none }
  (b.y - a.y).atan2(b.x - a.x) + ((a.radius - b.radius) / apart).acos()
}

fn Circle.reach(self, angle: F64) -> F64 { @x * angle.cos() + @y * angle.sin() + @radius }

// How far the shape goes beyond the rope. That's furthest at a corner, facing away from a circle or
// from a straight run.
fn inches_beyond(shape: Shape, circles: [Circle]) -> F64? {
  runs = circles.flat_map(a => circles.filter_map(b => facing(a, b)))
  shape.corners
    .flat_map(corner => {
      own = Circle { x: F64(corner.x), y: F64(corner.y), radius: F64(shape.radius) }
      angles = circles.map(circle => (own.y - circle.y).atan2(own.x - circle.x)) + runs
      angles.filter_map(
        angle => circles.map(circle => own.reach(angle) - circle.reach(angle)).min()
      )
    })
    .max()
}

// Places round each circle and along each straight run. One that's off the site is moved to the
// site's edge, which is still inside the rope.
fn places_round(circles: [Circle], plan: Plan) -> List<(F64, F64)> {
  var places = List<(F64, F64)>()
  for a in circles {
    for degrees in 0..360 by 5 { places.push(a.rim(F64(degrees).to_radians())) }
    for b in circles {
      angle = facing(a, b) else continue
      ((x1, y1), (x2, y2)) = (a.rim(angle), b.rim(angle))
      for step in 0..=20 {
        places.push((x1 + (x2 - x1) * F64(step) / 20.0, y1 + (y2 - y1) * F64(step) / 20.0))
      }
    }
  }

  places.map(((x, y)) => (x.clamp(0.0, F64(plan.width * 12)), y.clamp(0.0, F64(plan.depth * 12))))
}

fn Circle.rim(self, angle: F64) -> (F64, F64) {
  (@x + @radius * angle.cos(), @y + @radius * angle.sin())
}

// A bed and up to four other things, which are often by the site's edge.
fn planting(seed: u32) -> Plan {
  var dice = random.new(seed)
  var plan = Plan { name: "", width: [20, 60, 1000][dice.below(3)], depth: 20 + dice.below(40) }
  kinds: List<Kind> = [:bed, :sign, :tree, :post]
  for at in 0..2 + dice.below(4) {
    kind = kinds[if at == 0 { 0 } else { dice.below(4) }]
    count = if kind is :bed { 1 + dice.below(5) } else if kind is :sign { 2 } else { 1 }
    corners = List.filled_by(count, _ => Point {
      x: (dice.below(plan.width * 12 + 80) - 40).clamp(0, plan.width * 12),
      y: (dice.below(plan.depth * 12 + 80) - 40).clamp(0, plan.depth * 12),
    })

    var shape = Shape { corners, radius: [0, 0, dice.below(40), dice.below(601)][dice.below(4)] }
    if not shape.has_area() { shape.radius = 9 }
    plan.add(kind, shape)
  }

  plan
}

fn ids_of(plan: Plan) -> List<Int> { plan.items.map(item => item.id) }

test "a joined bed has all that the rope encloses, and nothing over 3 inches beyond it" (
  seed: u32,
) {
  set_time_limit(120s)
  plan = planting(seed)
  next = joined(plan, ids_of(plan)) else plan
  [bed] = beds_of(next) else panic("one bed is left")
  expect next.can_be_saved()
    and next.without([bed.id]) == plan.without(beds_of(plan).map(it => it.id))
  expect inches_beyond(bed.shape, circles_of(plan.items)) is some(inches) and inches <= 3.0

  // A bed that's left as it was has only to hold each thing's mulch.
  groups = if next == plan { plan.items[1..].chunks(1).map(it => it.list()) } else { [plan.items] }
  for group in groups {
    places = places_round(circles_of(group), plan)
    expect places.filter(((x, y)) => inches_outside(bed.shape, x, y) > 0.00001) == []
  }

  expect joined(next, ids_of(next)) is none
}

type Feet = Int where 1 <= it <= 4

test "the name is the largest bed's, or the earlier of equals'" (sizes: [(Feet, Feet); 4]) {
  var plan = two_mower_lawn(), ids = List<Int>(), largest = 0, name = ""
  for at, (across, down) in sizes {
    ids.insert(0, add_bed(edit plan, "{at}", box(30 + 5 * at, 20, 30 + 5 * at + across, 20 + down)))
    if across * down > largest { (largest, name) = (across * down, "{at}") }
  }

  expect joined(plan, ids)?.items.last()?.name == name
}

test "a bed's size takes in its margin, and leaves out its hollow and what's off the site" {
  ell = [feet(40, 20), feet(70, 20), feet(70, 21), feet(41, 21), feet(41, 50), feet(40, 50)]
  (shape, name) = each(
    (disc(60, 30, 72), "Other"),
    (disc(100, 30, 72), "Square"),
    (Shape { corners: ell }, "Square"),
  )
  var plan = two_mower_lawn()
  ids = [add_bed(edit plan, "Other", shape), add_bed(edit plan, "Square", box(75, 20, 85, 30))]
  expect joined(plan, ids)?.items.last()?.name == name
}

test "a bed's size leaves out a line with no thickness, though that's weeded" {
  spur = outline_in_feet([(40, 20), (50, 20), (50, 45), (50, 30), (40, 30)])
  plain = outline_in_inches([(720, 240), (843, 240), (843, 360), (720, 360)])
  var plan = three_mower_lawn()
  ids = [add_bed(edit plan, "Spur", spur), add_bed(edit plan, "Plain", plain)]
  alone = [ids[1], ids[0]].map(other => words.area(estimate(plan.without([other])).work.bed_area))
  expect alone == ["104 sq ft", "103 sq ft"]
  next = joined(plan, ids) else panic("they can be joined")
  expect beds_of(next).map(item => item.name) == ["Plain"] and estimate(next).labor.total() == 123
}

test "a bed that's inside another, or that's the same, is joined to it" {
  var plan = two_mower_lawn()
  outer = add_bed(edit plan, "Outer", box(40, 20, 60, 40))
  inner = add_bed(edit plan, "Inner", each(box(45, 25, 50, 30), box(40, 20, 60, 40)))
  next = joined(plan, [outer, inner]) else panic("they can be joined")
  expect beds_of(next).map(item => (item.name, item.shape)) == [("Outer", box(40, 20, 60, 40))]
}

test "a hollow bed is left alone if it has a thing's two feet, and filled if it's an inch short" {
  ell = [feet(40, 0), feet(70, 0), feet(70, 10), feet(50, 10), feet(50, 40), feet(40, 40)]
  (margin, kind, corners, radius) = each(
    (0, Kind.tree, [feet(47, 30)].list(), 12),
    (0, Kind.post, [feet(60, 0)].list(), 96),  // Half of its mulch is off the site.
    (0, Kind.sign, [feet(45, 3), feet(60, 7)].list(), 12),
    (12, Kind.tree, [feet(48, 7)].list(), 36),  // Its mulch just reaches the inside corner.
  )
  var plan = two_mower_lawn()
  bed = plan.add(:bed, Shape { corners: ell, radius: margin })
  ids = [bed, plan.add(kind, Shape { corners, radius })]
  expect joined(plan, ids) is none
  plan.items[3].shape.radius += 1
  next = joined(plan, ids) else panic("they can be joined")
  expect beds_of(next)[0].shape.distance_to(feet(55, 20)) == 0.0
}

test "a bed with a small hole round the trunk doesn't have the tree's two feet" {
  ring = box(40, 20, 60, 40).corners + [feet(40, 20)] + box(49, 29, 51, 31).corners + [feet(49, 29)]
  var plan = two_mower_lawn()
  ids = [plan.add(:bed, Shape { corners: ring }), plan.add(:tree, disc(50, 30, 3))]
  expect joined(plan, ids)?.items.last()?.shape == box(40, 20, 60, 40)
}
