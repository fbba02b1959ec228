// Turns a shape into the patches that it overlaps. Any overlap counts, however small, so a thin
// fence can't fall between two patches, and a gap is never taken to be wider than it is.
import ../grid/region { Run, patch_inches }
import ../grid/row { Row, Span }
import ./places { Point, Vector, whole }
import ./shape { Bounds, Shape }

const side = F64(patch_inches)

// Its ends aren't named `from` and `to`, as a Span's are, for the reason that's given at Vector.
data Line { start: Vector, end: Vector }

// The patches that the shape overlaps, in the order of their rows.
pub fn patches_under(shape: Shape) -> List<Run> {
  (first_row, last_row) = rows_of(shape)
  edges = shape.edges()
  var runs = List<Run>()
  for y in first_row..=last_row {
    for span in row_under(shape, edges, y).spans { runs.push(Run { y, span }) }
  }

  runs
}

// The patches that an obstacle of this shape closes to mowers, in the order of their rows. They're
// those under it, and one beside any line of its outline that overlaps none.
pub fn patches_blocked_by(shape: Shape) -> List<Run> {
  if shape.radius > 0 { return patches_under(shape) }
  (first_row, last_row) = rows_of(shape)
  edges = shape.edges()
  var runs = List<Run>(), above = Row()
  for y in first_row..=last_row {
    var row = row_under(shape, edges, y)
    for (a, b) in edges { add_beside(edit row, above, a, b, y * patch_inches) }
    for span in row.spans { runs.push(Run { y, span }) }
    above = row
  }

  runs
}

// The last row is the one just below the shape, where a line along its bottom may take patches.
fn rows_of(shape: Shape) -> (Int, Int) {
  Bounds { top, bottom, .. } = shape.bounds()
  ((top - shape.radius).floor_div(patch_inches), (bottom + shape.radius).ceil_div(patch_inches))
}

// A patch is overlapped if the outline passes through it, or else if it's wholly inside. `edges`
// are the shape's, which are too slow to list for each row.
fn row_under(shape: Shape, edges: [(Point, Point)], y: Int) -> Row {
  top = F64(y) * side
  var row = Row()
  for (a, b) in edges {
    row.add(span_over(edge_extremes(a, b, F64(shape.radius), top)))
  }

  for pair in shape.crossings(top + side / 2.0).chunks(2) { row.add(span_over(pair)) }
  row
}

// An edge may lie along the patches' sides, with none of the shape on either hand, as where an
// outline doubles back. It takes the patches to its right or below, where it has none on the other.
fn add_beside(edit row: Row, above: Row, a: Point, b: Point, top: Int) {
  if a.y == top and b.y == top {
    var line = Row()
    line.add(span_over([F64(a.x), F64(b.x)]))
    row.add_all(line.without(above).spans)
  } else if a.x == b.x and a.x % patch_inches == 0 {
    x = a.x / patch_inches
    is_in_row = min(a.y, b.y) < top + patch_inches and max(a.y, b.y) > top
    if is_in_row and not row.has(x - 1) { row.add(Span { from: x, to: x + 1 }) }
  }
}

// The columns from the least of these positions to the greatest.
fn span_over(positions: [F64]) -> Span {
  (some(left), some(right)) = (positions.min(), positions.max()) else return Span { from: 0, to: 0 }
  Span { from: whole((left / side).floor()), to: whole((right / side).ceil()) }
}

// An edge that's grown by a radius is two circles and the two lines that join them. This gives how
// far each of those goes, left and right, in the row of patches that begins at `top`.
fn edge_extremes(a: Point, b: Point, radius: F64, top: F64) -> List<F64> {
  var found = List<F64>()
  if F64(max(a.y, b.y)) + radius <= top or F64(min(a.y, b.y)) - radius >= top + side {
    return found
  }

  add_circle(edit found, a, radius, top)
  if a != b {
    add_circle(edit found, b, radius, top)
    add_line(edit found, beside(a, b, radius), top)
    add_line(edit found, beside(a, b, -radius), top)
  }

  found
}

fn beside(a: Point, b: Point, distance: F64) -> Line {
  length = a.distance_to(b)
  (across, down) = (F64(a.y - b.y) * distance / length, F64(b.x - a.x) * distance / length)
  Line {
    start: Vector { east: F64(a.x) + across, south: F64(a.y) + down },
    end: Vector { east: F64(b.x) + across, south: F64(b.y) + down },
  }
}

fn add_circle(edit found: List<F64>, center: Point, radius: F64, top: F64) {
  down = F64(center.y).clamp(top, top + side) - F64(center.y)
  if down.abs() >= radius { return }
  across = (radius * radius - down * down).sqrt()
  found.extend([F64(center.x) - across, F64(center.x) + across])
}

fn add_line(edit found: List<F64>, line: Line, top: F64) {
  Line { start, end } = line
  if max(start.south, end.south) <= top or min(start.south, end.south) >= top + side { return }
  if start.south == end.south { return found.extend([start.east, end.east]) }
  for south in [start.south, end.south] {
    down = south.clamp(top, top + side) - start.south
    found.push(start.east + down * (end.east - start.east) / (end.south - start.south))
  }
}
