// Changes to a plan's picture. Each gives a new plan, in which all that's drawn has stayed put.
import ../plan/picture { Offset, Picture, Pixels, Thousandths }
import ../plan/places { Point, whole }
import ../plan/plan { Plan, Side, side_limits }
import ./edits { snap_inches }

// The picture lies at the site's top left corner, as large as fits.
pub fn with_picture(plan: Plan, file: Str, columns: Pixels, rows: Pixels) -> Plan {
  claim result == Plan { ..plan, picture: result.picture }

  inches_a_pixel = min(F64(plan.width * 12) / F64(columns), F64(plan.depth * 12) / F64(rows))
  longer_side = whole((inches_a_pixel * F64(max(columns, rows)) * 1000.0).round())
  Plan { ..plan, picture: Picture { file, columns, rows, longer_side } }
}

pub fn moved(plan: Plan, right: Int, down: Int) -> Plan? {
  claim if result is some(next) { next == Plan { ..plan, picture: next.picture } }

  picture = try plan.picture
  (left, top) = (try Offset.of(picture.left + right), try Offset.of(picture.top + down))
  Plan { ..plan, picture: Picture { ..picture, left, top } }
}

pub table BadMark | text: Str {
  off_picture     | "That point isn't on the picture. Mark one that is."
  same_point      | "That's the same point twice. Mark another, as far from the first as you can."
}

// A third mark starts a new pair.
pub fn with_mark(picture: Picture, marks: [Point], at: Point) -> List<Point> {
  // Snapping may have taken a mark just past the picture's edge.
  leeway = snap_inches / 2
  if not (picture.left - leeway <= at.x <= picture.right() + leeway
      and picture.top - leeway <= at.y <= picture.bottom() + leeway) {
    fail BadMark.off_picture
  }

  [first] = marks else return [at]
  if first == at { fail BadMark.same_point }
  [first, at]
}

// Resizes the picture about its top left corner, so that what's under the marks is that far apart.
pub fn scaled(plan: Plan, first: Point, second: Point, inches: Int) -> Plan? {
  claim if result is some(next) { next == Plan { ..plan, picture: next.picture } }

  picture = try plan.picture
  if first == second { return none }
  exact = F64(picture.longer_side) * F64(inches) / first.distance_to(second)
  longer_side = try Thousandths.of(try exact.round().to_int())
  Plan { ..plan, picture: Picture { ..picture, longer_side } }
}

// Puts the site's far edges on the picture's. Gives none if that would leave something off it.
pub fn fitted(plan: Plan) -> Plan? {
  claim if result is some(next) {
    next == Plan { ..plan, width: next.width, depth: next.depth }
  }

  claim if plan.is_sound() and result is some(next) { next.is_sound() }

  picture = try plan.picture
  next = Plan { ..plan, width: side_to(picture.right()), depth: side_to(picture.bottom()) }
  if next.holds_its_items() { next } else { none }
}

fn side_to(inches: Int) -> Side {
  inches.ceil_div(12).clamp(side_limits.least, side_limits.most)
}
