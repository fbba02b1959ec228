// Writes shapes and regions as SVG paths, in inches.
import ../grid/region { Region, patch_inches }
import ../grid/row { Span }
import ../plan/places { Point }
import ../plan/shape { Shape }

// The polygon alone. A round stroke of twice the radius then grows it into the whole shape.
pub fn outline(shape: Shape) -> Text { "{line_through(shape.corners)}Z" }

pub fn line_through(points: [Point]) -> Text {
  "M" + points.map(point => "{point.x} {point.y}").join("L")
}

// A span that's the same for many rows is drawn as one rectangle, which keeps the path short.
pub fn fill(region: Region) -> Text {
  var path = ""
  for y, row in region.rows {
    for span in row.spans {
      if has_span(region, y - 1, span) { continue }
      var end = y + 1
      while has_span(region, end, span) { end += 1 }
      (left, right) = (span.from * patch_inches, span.to * patch_inches)
      path.add("M{left} {y * patch_inches}H{right}V{end * patch_inches}H{left}Z")
    }
  }

  path
}

fn has_span(region: Region, y: Int, span: Span) -> Bool {
  region.rows.get(y) is some(row) and row.spans.has(span)
}
