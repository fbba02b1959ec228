// What a rope would enclose if it were pulled tight round some shapes. A shape has only one radius,
// so it takes the least of theirs, and goes round the rest of each with a ring of pegs.
import ./places { Peg, Point, direction_of, full_turn, whole }
import ./shape { Shape, hull, hull_of_pegs }

// How many inches a ring stands out from its circle. Moving its pegs to whole inches adds under 1.5
// more, and cutting the rope at the site's edge adds under 1.
const slack = 0.5

// It has all of the site that the rope encloses, and is under 3 inches larger. `site` is the site's
// far corner. Gives none if there are no shapes.
pub fn rope_round(shapes: [Shape], site: Point) -> Shape? {
  claim if result is some(rope) {
    every corner in rope.corners { corner.x <= site.x and corner.y <= site.y }
  }

  radius = try shapes.map(shape => shape.radius).min()
  var pegs = List<Peg>()
  for shape in shapes {
    for offset in ring(shape.radius - radius) {
      for corner in shape.corners {
        pegs.push(Peg { x: corner.x + offset.x, y: corner.y + offset.y })
      }
    }
  }

  Shape { corners: hull(cut_to_site(hull_of_pegs(pegs), site)), radius }
}

// The corners of a polygon that holds a circle, measured from its center.
fn ring(radius: Int) -> List<Peg> {
  if radius == 0 { return [Peg { x: 0, y: 0 }] }
  widest_angle = 2.0 * (F64(radius) / (F64(radius) + slack)).acos()
  in_a_quarter = whole((full_turn / 4.0 / widest_angle).ceil())
  angle = full_turn / 4.0 / F64(in_a_quarter)
  reach = F64(radius) / (angle / 2.0).cos()
  var pegs = List<Peg>()
  for at in 0..in_a_quarter {
    direction = direction_of((F64(at) + 0.5) * angle)

    // The ring just touches the circle at its top and sides, so rounding mustn't move it there.
    x = min(radius, whole((reach * direction.east).ceil()))
    y = min(radius, whole((reach * direction.south).ceil()))
    pegs.extend([Peg { x, y }, Peg { x: -x, y }, Peg { x, y: -y }, Peg { x: -x, y: -y }])
  }

  pegs
}

// Where the rope leaves the site, it's laid along the site's edge. So it needs a peg on each side
// of the place where it crosses that.
fn cut_to_site(rope: [Peg], site: Point) -> List<Point> {
  claim every corner in result { corner.x <= site.x and corner.y <= site.y }

  var pegs = rope.list()
  for at, a in rope {
    b = rope[(at + 1) % rope.size]
    for x in [0, site.x] {
      pegs.extend(crossing(x, a.x, b.x, a.y, b.y).map(y => Peg { x, y }))
    }

    for y in [0, site.y] {
      pegs.extend(crossing(y, a.y, b.y, a.x, b.x).map(x => Peg { x, y }))
    }
  }

  pegs.map(peg => Point { x: peg.x.clamp(0, site.x), y: peg.y.clamp(0, site.y) })
}

// A line goes from `from` to `to` one way, and from `start` to `end` the other. This gives the
// whole inches that it's between, the second way, as it passes `edge`.
fn crossing(edge: Int, from: Int, to: Int, start: Int, end: Int) -> List<Int> {
  if not min(from, to) < edge < max(from, to) { return [] }
  exact = F64(start) + F64((edge - from) * (end - start)) / F64(to - from)
  [whole(exact.floor()), whole(exact.ceil())]
}
