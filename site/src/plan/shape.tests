fn at(x: Inches, y: Inches) -> Point { Point { x, y } }

test "a point's distance is to the nearest part of the shape" {
  ell = Shape { corners: [at(0, 0), at(30, 0), at(30, 10), at(10, 10), at(10, 30), at(0, 30)] }
  expect ell.distance_to(at(5, 20)) == 0.0
  expect ell.distance_to(at(14, 20)) == 4.0
  expect Shape { corners: [at(10, 10)], radius: 2 }.distance_to(at(13, 14)) == 3.0
}

test "a hull leaves out points that are inside, repeated or along an edge" {
  points = [at(5, 2), at(0, 0), at(10, 0), at(5, 0), at(5, 9), at(0, 0)]
  expect hull(points) == [at(0, 0), at(10, 0), at(5, 9)]
  expect not rectangle(at(3, 3), at(3, 90)).has_area()
}

test "a hull holds all of its points" (first: Point, others: List<Point>) {
  points = others + [first]
  around = Shape { corners: hull(points) }
  expect points.all(point => around.distance_to(point) < 0.000001)
}

test "two bounds are within the larger of the ways between them, across and down" {
  square = rectangle(at(10, 10), at(20, 20)).bounds()
  (corner, apart) = each((at(20, 20), 0), (at(23, 21), 3), (at(5, 15), 5), (at(9, 6), 4))
  other = Shape { corners: [corner] }.bounds()
  expect square.is_within(apart, other) and other.is_within(apart, square)
  expect not square.is_within(apart - 1, other) and not other.is_within(apart - 1, square)
}
