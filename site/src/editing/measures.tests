import random
import ../plan/item { Kind }
import ../plan/sketches { box, feet, fence, two_mower_lawn, with_things }

fn shape_after(plan: Plan, measure: Measure, inches: Int) -> Shape? {
  with_measure(plan, 3, measure, inches)?.items.last()?.shape
}

fn measures_of(kind: Kind, corners: List<Point>) -> List<Int> {
  plan = with_things(two_mower_lawn(), [(kind, Shape { corners, radius: 6 })])
  Measure.all.filter_map(measure => measure.of(plan.items[2]))
}

test "each thing has the measures that suit it, which leave out its margin" {
  (a, b, c, d) = (feet(5, 1), feet(5, 4), feet(3, 4), feet(3, 1))
  expect measures_of(:trailer, [a]) == [60, 12]
  expect measures_of(each(Kind.fence, Kind.sign), [a, c]) == [36, 12, 43]
  expect measures_of(:bed, [a, c]) == [36, 12]
  expect measures_of(:lawn, [a, b, c, d]) == [36, 12, 24, 36]
  expect measures_of(:pond, [b, a, d, c]) == [36, 12, 24, 36]
  expect measures_of(:bed, [a, c, b, d]) == [36, 12]
  expect measures_of(:bed, [feet(4, 1), feet(5, 2), feet(4, 3), feet(3, 2)]) == [36, 12]
}

test "a rectangle keeps its top left corner, whichever it was drawn from" {
  plan = with_things(two_mower_lawn(), [(:bed, box(70, 40, 50, 20))])
  expect shape_after(plan, :width, 120) == box(60, 40, 50, 20)
  expect shape_after(plan, :depth, 480) == box(70, 60, 50, 20)
  expect [0, -120, 481, Int.min_value()].all(inches => shape_after(plan, :depth, inches) is none)
  expect shape_after(plan, :length, 120) is none and with_measure(plan, 9, :across, 0) is none
}

fn any_point(edit dice: random.Rng) -> Point { Point { x: dice.below(1201), y: dice.below(721) } }

test "a thing moves whole to where it's typed, just when it fits there" (seed: u32) {
  var dice = random.new(seed)
  shape = Shape { corners: List.filled_by(1 + dice.below(5), _ => any_point(edit dice)), radius: 9 }
  plan = with_things(two_mower_lawn(), [(:bed, shape)])
  inches = dice.below(800)
  (across, down) = (
    inches - (shape.corners.map(it => it.x).min() else 0),
    inches - (shape.corners.map(it => it.y).min() else 0),
  )
  for (measure, x, y) in [(Measure.across, across, 0), (Measure.down, 0, down)] {
    wanted = shape.corners.map(it => (it.x + x, it.y + y))
    found = shape_after(plan, measure, inches)?.corners.map(it => (it.x + 0, it.y + 0))
    expect found == if wanted.all(it => it.0 <= 1200 and it.1 <= 720) { wanted } else { none }
  }
}

// It's compared with every place on whole inches that's the typed length from the first end.
test "a fence takes any length that fits, and turns no more than it must" (seed: u32) {
  var dice = random.new(seed)
  (first, second, inches) = (feet(50, 30), any_point(edit dice), 1 + dice.below(100))
  if first == second { return }
  plan = with_things(two_mower_lawn(), [(:fence, fence(first, second))])
  [start, end] =
    (shape_after(plan, :length, inches) else panic("it fits")).corners else panic("two ends")
  turned = angle_between(first, second, end.x - first.x, end.y - first.y)
  expect start == first and (first.distance_to(end) - F64(inches)).abs() < 0.5
  for x in -inches..=inches {
    for y in -inches..=inches {
      if (2 * inches - 1).pow(2) < 4 * (x * x + y * y) < (2 * inches + 1).pow(2) {
        expect angle_between(first, second, x, y) > turned - 1e-9
      }
    }
  }

  expect with_measure(plan, 3, :length, first.inches_to(second)) == plan
}

fn angle_between(first: Point, second: Point, x: Int, y: Int) -> F64 {
  (across, down) = (second.x - first.x, second.y - first.y)
  F64(across * y - down * x).atan2(F64(across * x + down * y)).abs()
}

expect range_round(5, inches => 3 <= inches <= 900) == (3, 900)
expect range_round(0, inches => inches == 0) == (0, 0)
