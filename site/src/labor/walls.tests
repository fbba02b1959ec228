// Outlines that double back on themselves, and so have lines with no thickness.
import json
import random
import ../grid/region { Patch }
import ../plan/item { Kind }
import ../plan/places { Point }
import ../plan/plan { Plan }
import ../plan/shape { Shape }
import ../plan/sketches { box, disc, outline_in_feet, three_mower_lawn, with_things }
import ../plan/survey { patch_at }
import ../words
import ./estimate { estimate }

test "a wall with no thickness stops every mower, on the patches' sides or off them" {
  feet = each(
    [(25, 0), (25, 60), (25, 30), (28, 30), (25, 30)],
    [(20, 0), (25, 0), (25, 60), (25, 5), (20, 5)],
  )
  inches = each(0, 1)
  var drawn = three_mower_lawn()
  drawn.add(:building, Shape {
    corners: feet.map(((x, y)) => Point { x: x * 12 + inches, y: y * 12 }),
  })

  found = estimate(plan.from_json(json.encode(drawn)) else panic("a saved plan opens"))
  expect found.work.hand_area == 2400 * 16
  expect found.work.scraps == 1 and found.labor.total() == 19 * 60 + 8
}

test "a wall that lies between two rows of patches takes the lower, and is trimmed on both sides" {
  wall = outline_in_feet([(40, 30), (80, 30), (60, 30), (60, 33), (60, 30)])
  found = estimate(with_things(three_mower_lawn(), [(:building, wall)]))
  expect found.shares.by_mower[0].has(patch_at(Point { x: 600, y: 358 }))
  expect not found.ground.grass.has(patch_at(Point { x: 600, y: 361 }))
  expect words.length(found.work.trimmed_length) == "86 ft"
  expect found.work.stops == 1 and found.work.scraps == 0 and found.labor.total() == 90
}

// A line from the top of a site that's 20 feet square to its bottom, in steps across, down and
// aslant. It keeps between 8 and 15 feet across, and its corners are often on the patches' sides.
fn wandering_line(edit dice: random.Rng) -> List<Point> {
  step = [1, 3, 6][dice.below(3)]
  var line: List<Point> = [Point { x: 96 + dice.below(84) / step * step, y: 0 }]
  while line.last() is some(last) and last.y < 240 {
    (x, y) =
      (96 + dice.below(84) / step * step, min(240, last.y + 6 + dice.below(90) / step * step))
    line.push([Point { ..last, x }, Point { ..last, y }, Point { x, y }][dice.below(3)])
  }

  line
}

// The outline goes down the line and back, and part of the way it may enclose some ground.
test "each line of any obstacle's outline stops mowers, and takes only patches that it touches" (
  seed: u32,
) {
  set_time_limit(120s)
  var dice = random.new(seed)
  line = wandering_line(edit dice)
  wall = Shape { corners: line + line.reversed().filter(_ => dice.chance(0.9)) }
  obstacles = Kind.all.filter(kind => kind.is_obstacle())
  var plan = Plan { name: "", width: 20, depth: 20, mowers: three_mower_lawn().mowers }
  plan.add(:lawn, box(0, 0, 20, 20))
  plan.add(:trailer, disc(4, 10, 48))
  plan.add(obstacles[dice.below(obstacles.size)], wall)
  found = estimate(plan)
  expect found.shares.by_mower[0].has(Patch { x: 16, y: 40 })
  for share in found.shares.by_mower { expect share.runs().all(run => run.span.to * 3 <= 180) }

  // On each whole inch of a line across or down, one of the patches round it is taken.
  for (a, b) in wall.edges() {
    if a.x != b.x and a.y != b.y { continue }
    for x in min(a.x, b.x)..=max(a.x, b.x) {
      for y in min(a.y, b.y)..=max(a.y, b.y) {
        round = [(x, y), (x - 1, y), (x, y - 1), (x - 1, y - 1)]
        expect y == 240 or round.any(((left, top)) => found.ground.obstacles.has(Patch {
          x: left / 3,
          y: top / 3,
        }))
      }
    }
  }

  for run in found.ground.obstacles.runs() {
    for x in run.span.from..run.span.to {
      expect wall.distance_to(Point { x: x * 3 + 1, y: run.y * 3 + 1 }) < 3.0
    }
  }
}

test "such a line of a lawn or of paving is still no ground" {
  var plan = three_mower_lawn()
  line = outline_in_feet([(60, 0), (60, 60), (60, 5), (63, 5), (60, 5)])
  plan.add(each(Kind.lawn, Kind.paving), line)
  expect estimate(plan).work == estimate(three_mower_lawn()).work
}
