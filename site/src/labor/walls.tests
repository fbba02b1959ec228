// Outlines that double back on themselves, and so have lines with no thickness.
import json
import ../plan/plan { Plan }
import ../plan/shape { Point, Shape }
import ../plan/sketches { usual_lawn }
import ./estimate { estimate }

test "a wall with no thickness stops every mower, on the patches' sides or off them" {
  feet = each(
    [(25, 0), (25, 60), (25, 30), (28, 30), (25, 30)],
    [(20, 0), (25, 0), (25, 60), (25, 5), (20, 5)],
  )
  inches = each(0, 1)
  var drawn = usual_lawn()
  drawn.add(:building, Shape {
    corners: feet.map(((x, y)) => Point { x: x * 12 + inches, y: y * 12 }),
  })

  found = estimate(plan.from_json(json.encode(drawn)) else panic("a saved plan opens"))
  expect found.work.hand_area == 2400 * 16
  expect found.work.scraps == 1 and found.labor.total() == 19 * 60 + 8
}
