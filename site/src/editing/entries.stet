// What each typed field takes, and what it says to the rest. They don't all read alike. A length
// may have units, a count may be in any keypad's digits, and a mower's figures take neither.
import ../limits { Limits }
import ../mowing/deck { Width, width_limits }
import ../mowing/ground { Degrees, slope_limits }
import ../mowing/mower { Mph, Tenths, fastest_mph, slowest_mph }
import ../plan/plan { Side, side_limits }
import ../plan/shape { Shape }
import ./counts
import ./lengths

const most_margin = 600
const thickness_limits = Limits { least: 2, most: 600 }

// `advice` is a whole sentence, which the page shows after the field's name.
pub data Refusal { advice: Text }

fn asking_for(wanted: Str) -> Refusal { Refusal { advice: "Enter {wanted}." } }

pub fn mower_width(typed: Str) -> Width {
  if typed.trim().to_int() is some(inches) and Width.of(inches) is some(width) { return width }
  fail asking_for("a width in whole inches, {width_limits.phrase()}")
}

// Some phones' keypads have a decimal comma, and no point.
pub fn mower_speed(typed: Str) -> Mph {
  if Tenths.read(typed.trim().replace(",", ".")) is some(mph) and Mph.of(mph) is some(speed) {
    return speed
  }

  range = "from {slowest_mph} to {fastest_mph}".replace(".0", "")
  fail asking_for("a speed {range} mph, to a tenth at most")
}

pub fn mower_slope_limit(typed: Str) -> Degrees {
  if typed.trim().to_int() is some(degrees) and Degrees.of(degrees) is some(limit) { return limit }
  fail asking_for("a slope limit in whole degrees, {slope_limits.phrase()}")
}

pub fn bank_slope(typed: Str) -> Degrees {
  if counts.from_text(typed) is some(degrees) and Degrees.of(degrees) is some(slope) {
    return slope
  }

  fail asking_for("whole degrees, {slope_limits.phrase()}")
}

pub fn rate(typed: Str, limits: Limits) -> Int {
  if counts.from_text(typed) is some(number) and limits.has(number) { return number }
  fail asking_for("a whole number {limits.phrase()}")
}

pub fn side(typed: Str) -> Side {
  if lengths.from_text(typed, :foot) is some(inches)
      and inches % 12 == 0
      and Side.of(inches / 12) is some(feet) {
    return feet
  }

  fail asking_for("whole feet, {side_limits.phrase()}")
}

// A shape that's only a point or a line needs a margin, or it would have no area.
pub fn margin(typed: Str, shape: Shape) -> Int {
  least = if Shape { ..shape, radius: 0 }.has_area() { 0 } else { 1 }
  limits = Limits { least, most: most_margin }
  if lengths.from_text(typed, :inch) is some(inches) and limits.has(inches) { return inches }
  fail asking_for("{limits.phrase()} inches")
}

// A radius is in whole inches, so an odd thickness wouldn't read back as it was typed.
pub fn thickness(typed: Str) -> Int {
  if lengths.from_text(typed, :inch) is some(inches)
      and thickness_limits.has(inches)
      and inches % 2 == 0 {
    return inches
  }

  fail asking_for("an even number of inches, {thickness_limits.phrase()}")
}
