import ../plan/item { Kind }
import ../plan/shape { Point }
import ../plan/sketches { box, disc, feet, open_lawn }

test "the bed goes round the trees, which stay, and can't be made twice" {
  var plan = open_lawn()
  trees = [(40, 20), (50, 20), (45, 22), (45, 30)].map(((x, y)) => plan.add(:tree, disc(x, y, 9)))
  next = joined(plan, trees + [1]) else panic("they can be joined")
  expect next.items[..6] == plan.items
  expect next.items[6].shape
    == Shape { corners: [feet(40, 20), feet(50, 20), feet(45, 30)], radius: 33 }
  expect joined(next, trees) is none and joined(next, trees + [7]) is none
}

test "a bed that's joined with a tree is replaced, and one by itself is left alone" {
  var plan = open_lawn()
  (bed, tree) = (plan.add(:bed, box(40, 20, 50, 30)), plan.add(:tree, disc(60, 25, 9)))
  next = joined(plan, [bed, tree]) else panic("they can be joined")
  expect next.items[2..].map(item => (item.name, item.shape.corners.size))
    == [("Tree 1", 1), ("Bed 1", 5)]
  expect joined(plan, [bed]) is none and joined(plan, [1, 2]) is none
}

test "a tree can be joined with a tree, a post, a sign or a bed, and with nothing else" {
  joinable = Kind.all.filter(kind => {
    var plan = open_lawn()
    ids = [plan.add(:tree, disc(40, 20, 9)), plan.add(kind, disc(60, 20, 9))]
    joined(plan, ids)?.items.last()?.shape.corners.size == 2
  })

  expect joinable == [:bed, :sign, :tree, :post]
}

type Spot = Int where 0 <= it <= 600
type Trunk = Int where 1 <= it <= 48

test "every trunk has two feet of mulch all round it" (
  first: (Spot, Spot, Trunk),
  others: List<(Spot, Spot, Trunk)>,
) {
  var plan = open_lawn()
  trunks = others + [first]
  ids = trunks.map(((x, y, radius)) => plan.add(:tree, Shape { corners: [Point { x, y }], radius }))
  bed = joined(plan, ids)?.items.last()?.shape else panic("they can be joined")
  for (x, y, radius) in trunks {
    expect Shape { corners: bed.corners }.distance_to(Point { x, y }) < 0.000001
    expect bed.radius >= radius + 24
  }
}
