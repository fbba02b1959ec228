// The outline of some shapes taken together, as they were drawn. A shape is its polygon, with a
// disc at each corner and a strip along each edge. The outline is what shows of those parts' rims.
import ./curves { Curve }
import ./places { Point, Vector, vector_of }
import ./shape { Bounds, Shape, rectangle }

// A rim is followed this many inches out. Earlier parts are grown by twice as much and later ones
// by half, so where rims run together only the first shows, and where they abut neither does.
const hair = 0.000001

// A piece of the outline, by how far along its curve it begins and ends. `owner` is the position of
// its shape, or of the first if it's on several.
pub data Stretch { owner: Size, curve: Curve, from: F64, to: F64 }

pub fn Stretch.length(self) -> F64 { @to - @from }

type Core = corner(Vector) | edge(start: Vector, heading: Vector, length: F64)
data Part { core: Core, radius: F64, bounds: Bounds }
data Figure { shape: Shape, parts: List<Part>, bounds: Bounds }

// It leaves out what's off the site, whose far corner is given.
pub fn outline_of(shapes: [Shape], site: Point) -> List<Stretch> {
  figures = shapes.map(shape => Figure { shape, parts: parts_of(shape), bounds: extent_of(shape) })
  site_sides = parts_of(rectangle(Point { x: 0, y: 0 }, site)).map(part => part.rims()[0])
  positions: List<Size> = List.filled_by(figures.size, at => at)
  var found = List<Stretch>()
  for owner, figure in figures {
    near = positions.filter(other => figures[other].bounds.is_within(0, figure.bounds))
    for at, part in figure.parts {
      others = parts_near(figures, near, owner, at)
      for curve in part.grown(hair).rims() {
        var shown = narrowed(curve, [(0.0, curve.length())], site_sides, place => {
          0.0 < place.east < F64(site.x) and 0.0 < place.south < F64(site.y)
        })

        for other in others {
          if shown.is_empty() { break }
          shown = narrowed(curve, shown, other.borders(), place => not other.covers(place))
        }

        // What's left crosses no edge, so each span is wholly inside a polygon or wholly out.
        for (from, to) in shown {
          middle = curve.at((from + to) / 2.0).0
          if near.any(other => shapes[other].encloses(middle)) { continue }
          found.push(Stretch { owner, curve, from, to })
        }
      }
    }
  }

  found
}

// Whether a shape has all of the site that the others have, so that adding them changes no outline.
pub fn covers_all(shape: Shape, others: [Shape], site: Point) -> Bool {
  alone = outline_of([shape], site).sum(stretch => stretch.length())
  together = outline_of([shape] + others, site)
  kept = together.filter(stretch => stretch.owner == 0).sum(stretch => stretch.length())
  added = together.filter(stretch => stretch.owner > 0).sum(stretch => stretch.length())
  alone - kept + added < 0.001
}

// The other parts that may hide some of one part's rim.
fn parts_near(figures: [Figure], near: [Size], owner: Size, at: Size) -> List<Part> {
  var found = List<Part>()
  for other_owner in near {
    for other_at, other in figures[other_owner].parts {
      if not other.bounds.is_within(0, figures[owner].parts[at].bounds) { continue }
      if (other_owner, other_at) < (owner, at) { found.push(other.grown(2.0 * hair)) }
      if (other_owner, other_at) > (owner, at) { found.push(other.grown(hair / 2.0)) }
    }
  }

  found
}

// What shows of some spans of a curve. That can change only where the curve crosses a border.
fn narrowed(
  curve: Curve,
  spans: [(F64, F64)],
  borders: [Curve],
  shows: fn(Vector) -> Bool,
) -> List<(F64, F64)> {
  cuts = borders.flat_map(border => curve.crossings(border)).sorted()
  var left = List<(F64, F64)>()
  for (start, end) in spans {
    var from = start
    for to in cuts.filter(cut => start < cut < end) + [end] {
      if from < to and shows(curve.at((from + to) / 2.0).0) {
        if edit left.last() is some(last) and last.1 == from {
          last.1 = to
        } else {
          left.push((from, to))
        }
      }

      from = to
    }
  }

  left
}

fn parts_of(shape: Shape) -> List<Part> {
  radius = F64(shape.radius)
  var parts = List<Part>()
  for (a, b) in shape.edges() {
    (start, end) = (vector_of(a), vector_of(b))
    if shape.radius > 0 {
      bounds = extent_of(Shape { ..shape, corners: [a] })
      parts.push(Part { core: :corner(start), radius, bounds })
    }

    if a != b {
      core = Core.edge(start, start.direction_to(end), start.distance_to(end))
      parts.push(Part { core, radius, bounds: extent_of(Shape { ..shape, corners: [a, b] }) })
    }
  }

  parts
}

fn Part.grown(self, inches: F64) -> Part { Part { ..self, radius: @radius + inches } }

// A strip's ends are inside the discs at its corners, so only its sides can show.
fn Part.rims(self) -> List<Curve> {
  match @core {
    :corner(center) => [:circle(center, @radius)]
    :edge(start, heading, length) => {
      (left, end) = (heading.turned_left(), start.moved(heading, length))
      [
        :line(start.moved(left, @radius), heading, length),
        :line(end.moved(left, -@radius), heading.reversed(), length),
      ]
    }
  }
}

// The rims, and the lines across a strip's ends.
fn Part.borders(self) -> List<Curve> {
  :edge(start, heading, length) = @core else return @rims()
  ends = [start, start.moved(heading, length)]
  @rims() + ends.map(end => Curve.line(end, heading.turned_left(), @radius))
}

fn Part.covers(self, place: Vector) -> Bool {
  match @core {
    :corner(center) => place.distance_to(center) < @radius
    :edge(start, heading, length) => 0.0 <= place.beyond(start, heading) <= length
      and place.beyond(start, heading.turned_left()).abs() < @radius
  }
}

fn extent_of(shape: Shape) -> Bounds {
  Bounds { left, top, right, bottom } = shape.bounds()
  radius = shape.radius
  Bounds { left: left - radius, top: top - radius, right: right + radius, bottom: bottom + radius }
}
