import ../labor/estimate { estimate }
import ../plan/item { Kind }
import ../plan/shape { Point }
import ../plan/sketches { box, disc, feet, open_lawn, usual_lawn }
import ../plan/survey { patch_at }

test "the bed goes round the trees, which stay, and can't be made twice" {
  var plan = open_lawn()
  trees = [(40, 20), (50, 20), (45, 22), (45, 30)].map(((x, y)) => plan.add(:tree, disc(x, y, 9)))
  next = joined(plan, trees + [1]) else panic("they can be joined")
  expect next.items[..6] == plan.items
  expect next.items[6].shape
    == Shape { corners: [feet(40, 20), feet(50, 20), feet(45, 30)], radius: 33 }
  expect joined(next, trees) is none and joined(next, trees + [7]) is none
}

test "a bed that's joined with a tree is replaced, and one by itself is left alone" {
  var plan = open_lawn()
  (bed, tree) = (plan.add(:bed, box(40, 20, 50, 30)), plan.add(:tree, disc(60, 25, 9)))
  next = joined(plan, [bed, tree]) else panic("they can be joined")
  expect next.items[2..].map(item => (item.name, item.shape.corners.size))
    == [("Tree 1", 1), ("Bed 1", 5)]
  expect joined(plan, [bed]) is none and joined(plan, [1, 2]) is none
}

fn add_bed(edit plan: Plan, name: Str, shape: Shape) -> Int {
  id = plan.add(:bed, shape)
  plan.items[plan.items.size - 1].name = name
  id
}

fn beds_of(plan: Plan) -> List<Item> { plan.items.filter(item => item.kind is :bed) }

test "a bed that's joined with a tree keeps its name, and grows only toward the tree" {
  var plan = usual_lawn()
  bed = add_bed(edit plan, "Rose bed", box(50, 20, 70, 40))
  tree = plan.add(:tree, disc(76, 30, 9))
  next = joined(plan, [bed, tree]) else panic("they can be joined")
  found = estimate(next)
  expect 495 * 16 <= found.work.bed_area <= 540 * 16
  expect beds_of(next).map(item => item.name) == ["Rose bed"]
  expect beds_of(next)[0].shape.distance_to(Point { x: 942, y: 360 }) == 0.0
  expect found.shares.by_mower[0].has(patch_at(feet(49, 30)))
  expect joined(next, [beds_of(next)[0].id, tree]) is none
}

test "two beds that are joined keep the name of the larger" {
  var plan = usual_lawn()
  small = add_bed(edit plan, "Small", box(40, 20, 50, 30))
  large = add_bed(edit plan, "Large", box(60, 20, 80, 30))
  next = joined(plan, [small, large]) else panic("they can be joined")
  expect beds_of(next).map(item => (item.name, item.shape)) == [("Large", box(40, 20, 80, 30))]
}

test "a tree can be joined with a tree, a post, a sign or a bed, and with nothing else" {
  joinable = Kind.all.filter(kind => {
    var plan = open_lawn()
    ids = [plan.add(:tree, disc(40, 20, 9)), plan.add(kind, disc(60, 20, 9))]
    joined(plan, ids)?.items.last()?.shape.corners.size == 2
  })

  expect joinable == [:bed, :sign, :tree, :post]
}

type Spot = Int where 0 <= it <= 600
type Trunk = Int where 1 <= it <= 48

test "every trunk has two feet of mulch all round it" (
  first: (Spot, Spot, Trunk),
  others: List<(Spot, Spot, Trunk)>,
) {
  var plan = open_lawn()
  trunks = others + [first]
  ids = trunks.map(((x, y, radius)) => plan.add(:tree, Shape { corners: [Point { x, y }], radius }))
  bed = joined(plan, ids)?.items.last()?.shape else panic("they can be joined")
  for (x, y, radius) in trunks {
    expect Shape { corners: bed.corners }.distance_to(Point { x, y }) < 0.000001
    expect bed.radius >= radius + 24
  }
}
