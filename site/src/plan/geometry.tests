// A slow and exact model of which patches a shape overlaps. It uses whole numbers alone, and none
// of the code in shape.stet or raster.stet.
import ../grid/region { Patch }
import ./shape { Shape }

// In half inches, so that the middle of a patch is at a whole number.
data Place { x: Int, y: Int }

// A shape that only touches a patch's side or corner doesn't overlap it.
pub fn overlaps(shape: Shape, patch: Patch) -> Bool {
  middle = middle_of(patch)
  var is_inside = false
  for (a, b) in edges_of(shape) {
    if cuts_patch(a, b, middle) or comes_near(a, b, middle, 2 * shape.radius) { return true }
    if (a.y < middle.y) != (b.y < middle.y) and (side(a, b, middle) > 0) == (a.y < b.y) {
      is_inside = not is_inside
    }
  }

  is_inside
}

// Whether the rim of a thick, slanted edge passes exactly through a corner of the patch.
pub fn grazes(shape: Shape, patch: Patch) -> Bool {
  shape.radius > 0 and edges_of(shape).any(((a, b)) => {
    a.x != b.x and a.y != b.y and corners_round(middle_of(patch)).any(corner => {
      0 <= along(a, b, corner) <= along(a, b, b)
        and side(a, b, corner).pow(2) == (2 * shape.radius).pow(2) * along(a, b, b)
    })
  })
}

fn edges_of(shape: Shape) -> List<(Place, Place)> {
  corners = shape.corners.map(corner => Place { x: 2 * corner.x, y: 2 * corner.y })
  List.filled_by(corners.size, at => (corners[at], corners[(at + 1) % corners.size]))
}

fn middle_of(patch: Patch) -> Place { Place { x: 6 * patch.x + 3, y: 6 * patch.y + 3 } }

fn corners_round(middle: Place) -> List<Place> {
  [(-3, -3), (3, -3), (3, 3), (-3, 3)].map(((x, y)) => Place { x: middle.x + x, y: middle.y + y })
}

// How far a place is to one side of the line from `a` to `b`, times the line's length.
fn side(a: Place, b: Place, place: Place) -> Int {
  (b.x - a.x) * (place.y - a.y) - (b.y - a.y) * (place.x - a.x)
}

// How far a place is along that line, times its length.
fn along(a: Place, b: Place, place: Place) -> Int {
  (b.x - a.x) * (place.x - a.x) + (b.y - a.y) * (place.y - a.y)
}

fn cuts_patch(a: Place, b: Place, middle: Place) -> Bool {
  if max(a.x, b.x) <= middle.x - 3 or min(a.x, b.x) >= middle.x + 3 { return false }
  if max(a.y, b.y) <= middle.y - 3 or min(a.y, b.y) >= middle.y + 3 { return false }
  sides = corners_round(middle).map(corner => side(a, b, corner))
  sides.any(it => it < 0) and sides.any(it => it > 0)
}

// An edge that misses a patch is nearest to it at an end of the one, or at a corner of the other.
fn comes_near(a: Place, b: Place, middle: Place, radius: Int) -> Bool {
  for end in [a, b] {
    (across, down) = (max(0, (end.x - middle.x).abs() - 3), max(0, (end.y - middle.y).abs() - 3))
    if across * across + down * down < radius * radius { return true }
  }

  corners_round(middle).any(corner => {
    0 < along(a, b, corner) < along(a, b, b)
      and side(a, b, corner).pow(2) < radius * radius * along(a, b, b)
  })
}
