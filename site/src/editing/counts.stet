// Whole numbers as they're typed.
import unicode

// Reads a whole number that has no unit, such as "1,000", in the digits of any keypad.
pub fn from_text(typed: Str) -> Int? {
  var text = ""
  for letter in typed.trim().chars {
    if unicode.digit_value(letter) is some(digit) {
      text.add("{digit}")
    } else {
      text.push_char(letter)
    }
  }

  if text.has(',') { whole_number(text) } else { text.to_int() }
}

// A comma has to be between thousands, since "5,25" may have been meant as a fraction.
pub fn whole_number(digits: Str) -> Int? {
  if digits.is_empty() { return 0 }
  number = try digits.replace(",", "").parse_digits(10)
  if digits.has(',') and digits != number.with_commas() { none } else { number }
}
