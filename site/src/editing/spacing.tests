import random
import ../labor/estimate { estimate }
import ../plan/item { Kind }
import ../plan/places { vector_of }
import ../plan/sketches {
  any_shape, box, disc, feet, fence, outline_in_feet, two_mower_lawn, with_things,
}

const wall = box(20, 20, 40, 30)
const end_on = fence(feet(60, 25), feet(50, 25))

fn second_after(plan: Plan, inches: Int) -> Shape? {
  with_gap(plan, 3, 4, inches)?.items.last()?.shape
}

test "a fence's end moves alone, but a sign or a fence that runs alongside moves whole" {
  (kind, shape, expected) = each(
    (Kind.fence, end_on, fence(feet(60, 25), feet(45, 25))),
    (Kind.sign, end_on, fence(feet(55, 25), feet(45, 25))),
    (Kind.fence, fence(feet(50, 25), feet(50, 40)), fence(feet(45, 25), feet(45, 40))),
  )
  plan = with_things(two_mower_lawn(), [(:building, wall), (kind, shape)])
  expect second_after(plan, 57) == expected
}

test "a fence can be cut to an inch, but its ends can't meet or cross" {
  plan = with_things(two_mower_lawn(), [(:building, wall), (:fence, end_on)])
  expect second_after(plan, 236) == fence(feet(60, 25), Point { x: 719, y: 300 })
  expect [237, 238, 300].all(inches => second_after(plan, inches) is none)
}

test "a gap isn't set to nothing, between things that touch, or off the site" {
  plan = with_things(two_mower_lawn(), [(:building, wall), (:tree, disc(50, 25, 12))])
  expect second_after(plan, 708) == disc(100, 25, 12)
  expect [0, -1, 709, Int.max_value()].all(inches => second_after(plan, inches) is none)
  touching = with_things(two_mower_lawn(), [(:building, wall), (:tree, disc(41, 25, 12))])
  expect second_after(touching, 60) is none
}

test "a thing doesn't jump through the far side of a courtyard" {
  court = outline_in_feet([
    (10, 10), (31, 10), (31, 50), (30, 50), (30, 11), (20, 11), (20, 50), (10, 50),
  ])
  plan = with_things(two_mower_lawn(), [(:building, court), (:tree, disc(22, 30, 12))])
  expect second_after(plan, 48) == disc(25, 30, 12)
  expect [49, 60, 240].all(inches => second_after(plan, inches) is none)
}

test "a thing goes on along the line where another wall has become the nearest" {
  corner = outline_in_feet([(10, 10), (40, 10), (40, 20), (20, 20), (20, 50), (10, 50)])
  plan = with_things(two_mower_lawn(), [(:building, corner), (:tree, disc(22, 23, 12))])
  expect second_after(plan, 48)?.corners == [feet(44, 23)]
}

fn far_from_edges(shape: Shape) -> Shape {
  shape.with_moved(_ => true, 1000, 1000) else panic("it's on the largest site")
}

test "a gap reads as typed, and only the second thing moves, within 2 inches of the line" (
  seed: u32,
) {
  set_time_limit(120s)
  var dice = random.new(seed)
  (a, b) = (far_from_edges(any_shape(edit dice)), far_from_edges(any_shape(edit dice)))
  plan = with_things(two_mower_lawn(), [(:building, a), ([Kind.fence, Kind.bed][dice.below(2)], b)])
  large = Plan { ..plan, width: 300, depth: 300 }
  gap = clearance(a, b) else return
  moves_whole = moving_end(plan.items[3], gap) is none
  for inches in [1, 2, 1 + dice.below(60), 1 + dice.below(400)] {
    next = with_gap(large, 3, 4, inches) else {
      // Only a hollow, or a fence that's too short, can stop a gap from being widened.
      is_hollow = [a, b].any(shape => shape.corners.size > 3)
      expect inches > gap.inches() and (is_hollow or not moves_whole)
      continue
    }

    after = next.items[3].shape
    expect next.items[..3] == plan.items[..3] and clearance(a, after)?.inches() == inches
    moves = List.filled_by(b.corners.size, at => (b.corners[at], after.corners[at]))
    for (from, to) in moves {
      expect vector_of(to).beyond(vector_of(from), gap.heading.turned_left()).abs() <= 2.0
      expect moves_whole or from == to or from == gap.only_corner
    }

    expect not moves_whole
      or Set.of(moves.map(((from, to)) => (to.x - from.x, to.y - from.y))).size == 1
  }
}

// The only way to the lawn is between two fences' ends, which face each other at any angle.
test "no mower gets through a gate that's been typed an inch narrower than its deck" (seed: u32) {
  set_time_limit(120s)
  var dice = random.new(seed)
  var plan = two_mower_lawn()
  plan.items[0].shape = box(60, 10, 90, 50)
  (near, far) =
    (Point { x: 420, y: 240 }, Point { x: 320 + dice.below(200), y: 300 + dice.below(60) })
  plan.add(:fence, Shape { corners: [feet(35, 0), near], radius: 1 + dice.below(12) })
  plan.add(:fence, Shape { corners: [far, Point { ..far, y: 720 }], radius: 1 + dice.below(12) })
  inches = 11 + dice.below(100)
  plan.mowers[0].width = inches + 1
  plan.mowers[1].width = max(12, inches - 13)
  mown = estimate(with_gap(plan, 3, 4, inches) else panic("there's room")).work.mown_areas
  expect mown[0] == 0 and (mown[1] > 0 or inches < 25)
}
