import ../plan/item { Kind }
import ../plan/plan { Plan }
import ../plan/shape { Point, Shape }
import ../plan/sketches { disc, feet, fence, usual_lawn }
import ../plan/starters
import ./estimate { estimate }

// The inches of trimming and of edging. Mowers play no part in those, and take most of the time.
fn inches_of(plan: Plan) -> (F64, F64) {
  work = estimate(Plan { ..plan, mowers: [] }).work
  (F64(work.trimmed_length) * 3.0, F64(work.edged_length) * 3.0)
}

fn lawn_with(things: [(Kind, Shape)]) -> Plan {
  var plan = usual_lawn()
  for (kind, shape) in things { plan.add(kind, shape) }
  plan
}

// The feet of trimming and of edging, to a tenth.
fn feet_round(things: [(Kind, Shape)]) -> (F64, F64) {
  (trimmed, edged) = inches_of(lawn_with(things))
  ((trimmed / 12.0).round_to(1), (edged / 12.0).round_to(1))
}

test "a curved or slanted edge is as long as it's drawn" {
  turned = Shape { corners: [feet(58, 16), feet(74, 28), feet(62, 44), feet(46, 32)] }
  expect feet_round([(:bed, turned)]) == (0.0, 80.0)
  expect feet_round([(:bed, disc(60, 30, 120))]) == (0.0, 62.8)
  expect feet_round([(:tree, disc(60, 30, 9))]) == (4.7, 0.0)
  expect feet_round([(:fence, fence(feet(40, 15), feet(80, 45)))]) == (101.6, 0.0)
}

test "no edge counts on the pavement, or inside another bed" {
  expect feet_round([(:bed, disc(30, 30, 120))]).1.is_near(31.4, 2.0)
  expect feet_round([(:bed, disc(55, 30, 120)), (:bed, disc(65, 30, 120))]).1.is_near(83.8, 2.0)
}

test "the sample has 575 feet of trimming and 31 of edging" {
  work = estimate(starters.sample()).work
  expect work.stops == 28 and work.scraps == 6
  expect work.mown_areas == [237_557, 35_785, 5124]
  (trimmed, edged) = inches_of(starters.sample())
  expect (trimmed / 12.0).is_near(575.0, 15.0) and (edged / 12.0).is_near(31.0, 2.0)
}
