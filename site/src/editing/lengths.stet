// Lengths as they're typed and read back. They're kept in whole inches.
import ./counts { whole_number }

// `examples` are for a field in which a bare number has that unit.
pub table Unit | inches: Int | examples: Str {
  inch         | 1           | "63, 5 ft 3 in or 5.25 ft"
  foot         | 12          | "63 in, 5 ft 3 in or 5.25 ft"
}

// Reads "63 in", "5 ft 3 in" or "5.25 ft" to the nearest inch. `bare` is the unit of "5.25".
pub fn from_text(typed: Str, bare: Unit) -> Int? {
  text = typed.trim().lower_ascii()
  if text.cut_text("ft") is (feet, some(rest)) {
    if rest.is_empty() { return inches_in(feet, :foot) }

    // With a fraction in each part, the sum would be rounded twice.
    if feet.has('.') { return none }
    inches = try inches_in(rest.strip_suffix("in") else rest, :inch)
    return (try inches_in(feet, :foot)).checked_add(inches)
  }

  if text.strip_suffix("in") is some(inches) {
    inches_in(inches, :inch)
  } else {
    inches_in(text, bare)
  }
}

// A half goes up. The fraction is multiplied a digit at a time, so that it's exact at any length.
fn inches_in(number: Str, unit: Unit) -> Int? {
  (whole, after_point) = number.trim().cut('.')
  fraction = after_point else ""
  if whole.is_empty() and fraction.is_empty() { return none }
  var half_inches = 0
  for digit in reverse fraction.bytes {
    half_inches = (Int(try digit.to_digit(10)) * 2 * unit.inches + half_inches) / 10
  }

  (try (try whole_number(whole)).checked_mul(unit.inches)).checked_add((half_inches + 1) / 2)
}

pub fn to_text(inches: Int) -> Text {
  require inches >= 0

  match (inches / 12, inches % 12) {
    (feet, 0) => "{feet.with_commas()} ft"
    (0, rest) => "{rest} in"
    (feet, rest) => "{feet.with_commas()} ft {rest} in"
  }
}
