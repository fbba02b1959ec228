import ../plan/sketches { box, disc, feet, two_mower_lawn }

expect [-4, -3, 2, 3, 8].map(snapped) == [-6, 0, 0, 6, 6]

test "things that are moved together stop together at the site's edge" {
  plan = moved(two_mower_lawn(), [1, 2], -500, 500)
  expect plan.items.map(item => item.shape) == [box(20, 20, 80, 60), disc(0, 40, 48)]
}

test "no move takes anything off the site" (right: Int, down: Int) {
  expect moved(two_mower_lawn(), [1], right, down).holds_its_items()
}

test "a sign by the edge keeps its length" {
  expect stamp(two_mower_lawn(), :sign, feet(99, 5)).corners == [feet(94, 5), feet(100, 5)]
}

test "a shape that's off the site is refused, and one on its edge isn't" {
  expect with_new(two_mower_lawn(), :bed, box(90, 50, 100, 60)) is not none
  expect with_new(two_mower_lawn(), :bed, each(box(90, 50, 101, 60), box(90, 50, 100, 61))) is none
  expect with_shape(two_mower_lawn(), 1, box(90, 50, 101, 60)) is none
}

test "a shape with no area is refused, and so is a second copy" {
  expect with_new(two_mower_lawn(), :bed, box(5, 5, 5, 20)) is none
  expect with_new(two_mower_lawn(), :lawn, box(30, 10, 90, 50)) is none
  expect with_new(two_mower_lawn(), :bank, box(30, 10, 90, 50)) is not none
  expect with_shape(two_mower_lawn(), 1, box(5, 5, 5, 20)) is none
}

test "a thing that's brought to the front comes last, and the rest keep their order" {
  var plan = two_mower_lawn()
  for x in [40, 50] { plan.add(:paving, box(x, 0, x + 5, 60)) }
  orders = [1, 3, 4, 9].map(id => brought_to_front(plan, id).items.map(item => item.id))
  expect orders == [[2, 3, 4, 1], [1, 2, 4, 3], [1, 2, 3, 4], [1, 2, 3, 4]]
}

test "a choice stays when its lawn is moved, reshaped or brought to the front" {
  var plan = with_choice(two_mower_lawn(), 1, 2) else panic("it was refused")
  plan = with_shape(moved(plan, [1], 6, 6), 1, box(5, 5, 25, 20)) else panic("it was refused")
  expect brought_to_front(plan, 1).items.map(item => item.cut_with) == [none, 2]
}

test "a choice is refused if its lawn or its mower has gone" {
  expect with_choice(two_mower_lawn(), 9, 2) is none and with_choice(two_mower_lawn(), 1, 9) is none
}
