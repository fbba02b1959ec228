import ../grid/region { Patch }

type Near = Int where 0 <= it <= 36
type Slim = Int where 0 <= it <= 9

test "a rectangle on the grid's lines has just its own patches" {
  runs = patches_under(shape.rectangle(Point { x: 6, y: 3 }, Point { x: 18, y: 9 }))
  expect runs == [1, 2].map(y => Run { y, span: Span { from: 2, to: 6 } })
}

test "a post that's thinner than a patch still takes up each one that it's in" {
  runs = patches_under(Shape { corners: [Point { x: 6, y: 4 }], radius: 1 })
  expect runs == [Run { y: 1, span: Span { from: 1, to: 3 } }]
}

// This measures from 25 points inside each patch, on a copy that's six times the size.
test "the patches are those that the shape overlaps" (
  first: (Near, Near),
  others: [(Near, Near)?; 4],
  radius: Slim,
) {
  set_time_limit(120s)
  corners =
    ([first] + others.filter_map(other => other)).map(((x, y)) => Point { x: x + 12, y: y + 12 })
  runs = patches_under(Shape { corners, radius })
  large = Shape {
    corners: corners.map(corner => Point { x: corner.x * 6, y: corner.y * 6 }),
    radius: radius * 6,
  }

  for x in 0..20 {
    for y in 0..20 {
      distances = List.filled_by(25, at => large.distance_to(Point {
        x: x * 18 + 1 + at % 5 * 4,
        y: y * 18 + 1 + at / 5 * 4,
      }))

      nearest = distances.min() else 0.0
      if runs.any(run => run.has(Patch { x, y })) {
        expect nearest < 3.0
      } else {
        expect nearest > 0.0
      }
    }
  }
}
