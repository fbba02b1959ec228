import ../plan/sketches { box, disc, feet, open_lawn }

test "the pointer picks what shows on top, and may just miss a small thing" {
  var plan = open_lawn()
  plan.add(:post, disc(45, 25, 3))
  plan.add(:bed, box(40, 20, 50, 30))
  plan.add(:paving, box(35, 15, 55, 35))
  names = [46, 47, 52, 60, 95].map(x => item_at(plan, feet(x, 25), 10.0)?.name else "")
  expect names == ["Post 1", "Bed 1", "Paving 1", "Lawn 1", ""]
  expect items_inside(plan, box(38, 10, 60, 40).bounds()) == [3, 4]
}
