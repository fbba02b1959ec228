// What each typed field takes, and what it says to the rest. They don't all read alike. A length
// may have units, a count may be in any keypad's digits, and a mower's figures take neither.
import ../limits { Limits }
import ../mowing/deck { Width, width_limits }
import ../mowing/ground { Degrees, slope_limits }
import ../mowing/mower { Mph, Tenths, fastest_mph, slowest_mph }
import ../plan/clearance { clearance }
import ../plan/picture { longest_picture_feet }
import ../plan/places { Point }
import ../plan/plan { Plan, Side, side_limits }
import ../plan/shape { Shape }
import ./counts
import ./lengths { Unit }
import ./measures { Measure, range_round, with_measure }
import ./placing
import ./spacing { with_gap }

const most_margin = 600
const thickness_limits = Limits { least: 2, most: 600 }

// `advice` is a whole sentence, which the page shows after the field's name.
pub data Refusal { advice: Text }

fn asking_for(wanted: Str) -> Refusal { Refusal { advice: "Enter {wanted}." } }

pub fn mower_width(typed: Str) -> Width {
  if typed.trim().to_int() is some(inches) and Width.of(inches) is some(width) { return width }
  fail asking_for("a width in whole inches, {width_limits.phrase()}")
}

// Some phones' keypads have a decimal comma, and no point.
pub fn mower_speed(typed: Str) -> Mph {
  if Tenths.read(typed.trim().replace(",", ".")) is some(mph) and Mph.of(mph) is some(speed) {
    return speed
  }

  range = "from {slowest_mph} to {fastest_mph}".replace(".0", "")
  fail asking_for("a speed {range} mph, to a tenth at most")
}

pub fn mower_slope_limit(typed: Str) -> Degrees {
  if typed.trim().to_int() is some(degrees) and Degrees.of(degrees) is some(limit) { return limit }
  fail asking_for("a slope limit in whole degrees, {slope_limits.phrase()}")
}

pub fn bank_slope(typed: Str) -> Degrees {
  if counts.from_text(typed) is some(degrees) and Degrees.of(degrees) is some(slope) {
    return slope
  }

  fail asking_for("whole degrees, {slope_limits.phrase()}")
}

pub fn rate(typed: Str, limits: Limits) -> Int {
  if counts.from_text(typed) is some(number) and limits.has(number) { return number }
  fail asking_for("a whole number {limits.phrase()}")
}

pub fn side(typed: Str) -> Side {
  if lengths.from_text(typed, :foot) is some(inches)
      and inches % 12 == 0
      and Side.of(inches / 12) is some(feet) {
    return feet
  }

  fail asking_for("whole feet, {side_limits.phrase()}")
}

// A shape that's only a point or a line needs a margin, or it would have no area.
pub fn margin(typed: Str, shape: Shape) -> Int {
  least = if Shape { ..shape, radius: 0 }.has_area() { 0 } else { 1 }
  limits = Limits { least, most: most_margin }
  if lengths.from_text(typed, :inch) is some(inches) and limits.has(inches) { return inches }
  fail asking_for("{limits.phrase()} inches")
}

// A radius is in whole inches, so an odd thickness wouldn't read back as it was typed.
pub fn thickness(typed: Str) -> Int {
  if lengths.from_text(typed, :inch) is some(inches)
      and thickness_limits.has(inches)
      and inches % 2 == 0 {
    return inches
  }

  fail asking_for("an even number of inches, {thickness_limits.phrase()}")
}

// This gives the plan with its picture resized, so that the marks are that far apart.
pub fn real_distance(typed: Str, plan: Plan, first: Point, second: Point) -> Plan {
  if lengths.from_text(typed, :foot) is some(inches) and inches > 0 {
    return placing.scaled(plan, first, second, inches) else fail asking_for(
      "a length that keeps the picture under {longest_picture_feet.with_commas()} ft"
    )
  }

  fail asking_for("a length of 1 in or more, written like {Unit.foot.examples}")
}

// This gives the plan with that measure, or as it was if the thing has gone or no longer has one.
pub fn measure(typed: Str, plan: Plan, id: Int, which: Measure) -> Plan {
  now = which.of(plan.item(id) else return plan) else return plan
  tried(typed, :foot, now, inches => with_measure(plan, id, which, inches)) catch unmet {
    range = "from {lengths.to_text(unmet.least)} to {lengths.to_text(unmet.most)}"
    fail asking_for("a length {range}, {unmet.how_to_write else "which fits on the site"}")
  }
}

// This gives the plan with that gap, or as it was if either thing has gone or they now touch.
pub fn gap(typed: Str, plan: Plan, first_id: Int, second_id: Int) -> Plan {
  (some(first), some(second)) = (plan.item(first_id), plan.item(second_id)) else return plan
  now = (clearance(first.shape, second.shape) else return plan).inches()
  tried(typed, :inch, now, inches => with_gap(plan, first_id, second_id, inches)) catch unmet {
    if unmet.most == 0 {
      fail Refusal { advice: "{second.name} has no room to move." }
    }

    reason = unmet.how_to_write else "which is as far as {second.name} can go on the site"
    fail asking_for("from {max(unmet.least, 1)} to {unmet.most} inches, {reason}")
  }
}

// The inches that could have been met, and how to write a length if the entry wasn't one.
data Unmet { least: Int, most: Int, how_to_write: Text? }

// A measure or a gap has no fixed limits. They're found by trying others, outward from `now`.
fn tried(typed: Str, bare: Unit, now: Int, attempt: fn(Int) -> Plan?) -> Plan {
  entry = lengths.from_text(typed, bare)
  if entry is some(inches) and attempt(inches) is some(next) { return next }
  (least, most) = range_round(now, inches => attempt(inches) is not none)
  how_to_write: Text? = if entry is none { "written like {bare.examples}" } else { none }
  fail Unmet { least, most, how_to_write }
}
