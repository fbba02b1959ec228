import random
import ./sketches { box, disc, feet }
import ./tape { inches_outside, jumble, marks_round }

// The inches of outline that each shape has, on a site that's 1,000 feet square.
fn lengths(shapes: [Shape]) -> List<F64> {
  outline = outline_of(shapes, feet(1000, 1000))
  List.filled_by(shapes.size, at => {
    outline.filter(stretch => stretch.owner == at).sum(stretch => stretch.length()).round_to(1)
  })
}

test "a shape that only touches another, inside or out, takes none of its outline" {
  expect lengths([disc(10, 10, 12), disc(12, 10, 12)]) == [75.4, 75.4]
  expect lengths([disc(11, 10, 12), disc(10, 10, 24)]) == [0.0, 150.8]
  expect lengths([disc(11, 11, 12), box(10, 10, 12, 12)]) == [0.0, 96.0]
}

test "the outline ends at the site's edge" {
  expect lengths([disc(0, 0, 24), box(990, 995, 1000, 1000)]) == [37.7, 180.0]
}

test "a copy adds nothing, however large it is" {
  large = Shape { corners: [feet(60, 61), feet(940, 720), feet(100, 939)], radius: each(0, 600) }
  expect lengths([large, Shape { ..large, corners: large.corners.reversed() }])
    == lengths([large]) + [0.0]
}

// The tape may be out by an eighth of an inch wherever the outline passes from one rim to another.
test "each shape has the outline that a tape finds" (seed: u32) {
  set_time_limit(120s)
  var dice = random.new(seed)
  shapes = jumble(edit dice, 4)
  outline = outline_of(shapes, feet(8, 8))
  marks = marks_round(shapes).filter(mark => 0.0 < mark.x < 96.0 and 0.0 < mark.y < 96.0)
  for owner in 0..shapes.size {
    taped = marks.filter(mark => mark.owner == owner).sum(mark => mark.inches)
    own = outline.filter(stretch => stretch.owner == owner)
    expect own.sum(stretch => stretch.length()).is_near(taped, 1.0 + taped * 0.005)
  }

  for stretch in outline.filter(stretch => stretch.length() > 0.1) {
    (place, outward) = stretch.curve.at((stretch.from + stretch.to) / 2.0)
    beyond = place.moved(outward, 0.0001)
    expect inches_outside(shapes[stretch.owner], place.east, place.south).abs() < 0.0001
    expect shapes.all(shape => inches_outside(shape, beyond.east, beyond.south) > 0.0)
  }
}
