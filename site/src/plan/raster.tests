import random
import ../grid/region { Patch }
import ./geometry { grazes, overlaps }
import ./places { Inches }

type Near = Int where 0 <= it <= 36
type Slim = Int where 0 <= it <= 9

test "a rectangle on the grid's lines has just its own patches" {
  runs = patches_under(shape.rectangle(Point { x: 6, y: 3 }, Point { x: 18, y: 9 }))
  expect runs == [1, 2].map(y => Run { y, span: Span { from: 2, to: 6 } })
}

test "a post that's thinner than a patch still takes up each one that it's in" {
  runs = patches_under(Shape { corners: [Point { x: 6, y: 4 }], radius: 1 })
  expect runs == [Run { y: 1, span: Span { from: 1, to: 3 } }]
}

// This measures from 25 points inside each patch, on a copy that's six times the size.
test "the patches are those that the shape overlaps" (
  first: (Near, Near),
  others: [(Near, Near)?; 4],
  radius: Slim,
) {
  set_time_limit(120s)
  corners =
    ([first] + others.filter_map(other => other)).map(((x, y)) => Point { x: x + 12, y: y + 12 })
  runs = patches_under(Shape { corners, radius })
  large = Shape {
    corners: corners.map(corner => Point { x: corner.x * 6, y: corner.y * 6 }),
    radius: radius * 6,
  }

  for x in 0..20 {
    for y in 0..20 {
      distances = List.filled_by(25, at => large.distance_to(Point {
        x: x * 18 + 1 + at % 5 * 4,
        y: y * 18 + 1 + at / 5 * 4,
      }))

      nearest = distances.min() else 0.0
      if runs.any(run => run.has(Patch { x, y })) {
        expect nearest < 3.0
      } else {
        expect nearest > 0.0
      }
    }
  }
}

// The patches of one row on which the code and the exact model disagree. It tries those round each
// end of a run and round each corner, and one in every `stride` of the rest.
fn mistakes(shape: Shape, runs: [Run], y: Int, stride: Int) -> List<Patch> {
  row = runs.filter(run => run.y == y)
  ends = row.flat_map(run => [run.span.from, run.span.to]) + shape.corners.map(it => it.x / 3)
  var columns = ends.flat_map(end => [end - 2, end - 1, end, end + 1])
  (left, right) = (ends.min() else 0, ends.max() else 0)
  for x in left - shape.radius / 3..=right + shape.radius / 3 by stride { columns.push(x) }
  columns
    .map(x => Patch { x, y })
    .filter(patch => not is_right(shape, patch, row.any(run => run.has(patch))))
}

// Rounding may add a patch that's only grazed. That can narrow a gap, but never widen one.
fn is_right(shape: Shape, patch: Patch, is_taken: Bool) -> Bool {
  is_taken == overlaps(shape, patch) or (is_taken and grazes(shape, patch))
}

test "an edge that grazes a patch leaves out none that it overlaps" {
  drawn = Shape { corners: [Point { x: 5, y: 9 }, Point { x: 1, y: 6 }], radius: 3 }
  expect grazes(drawn, Patch { x: -1, y: 3 }) and not overlaps(drawn, Patch { x: -1, y: 3 })
  for y in 0..5 { expect mistakes(drawn, patches_under(drawn), y, 1) == [] }
}

test "a small shape has just the patches that it overlaps" (
  first: (Near, Near),
  others: [(Near, Near)?; 6],
  radius: Slim,
) {
  corners = ([first] + others.filter_map(other => other)).map(((x, y)) => Point { x, y })
  drawn = Shape { corners, radius }
  runs = patches_under(drawn)
  for y in -4..17 { expect mistakes(drawn, runs, y, 1) == [] }
}

type Patches = Int where 1 <= it <= 12

test "a wall that has an inside along every line takes up no more than it overlaps" (
  corner: (Near, Near),
  across: Patches,
  down: Patches,
) {
  (a, b) =
    (Point { x: corner.0, y: corner.1 }, Point { x: corner.0 + 3 * across, y: corner.1 + 3 * down })
  drawn = each(shape.rectangle(a, b), Shape { corners: [a, b, Point { x: a.x, y: b.y }] })
  expect patches_blocked_by(drawn) == patches_under(drawn)
}

type Margin = Int where 0 <= it <= 600

test "a shape of any size has just the patches that it overlaps, where it turns and in other rows" (
  seed: u32,
  margin: Margin,
) {
  set_time_limit(120s)
  var dice = random.new(seed)
  extent = [240, 2400, 12_000][dice.below(3)]
  step = [1, 6][dice.below(2)]
  radius: Inches = [0, 3, margin][dice.below(3)]
  corners = List.filled_by(1 + dice.below([4, 9, 40][dice.below(3)]), _ => Point {
    x: dice.below(extent / step + 1) * step,
    y: dice.below(extent / step + 1) * step,
  })

  drawn = Shape { corners, radius }
  runs = patches_under(drawn)
  turns = corners.flat_map(corner => [corner.y - radius, corner.y, corner.y + radius])
  rows = turns.flat_map(y => [y.floor_div(3) - 1, y.floor_div(3)])
    + List.filled_by(8, _ => dice.below(extent / 3))
  for y in rows { expect mistakes(drawn, runs, y, 1 + extent / 60) == [] }
}
