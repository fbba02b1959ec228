test "each way to write a length gives the same inches" {
  for typed in ["63 in", "5 ft 3 in", "5.25 ft", "5.25", " 5FT3IN ", "5 ft 3", "4 ft 15 in"] {
    expect from_text(typed, :foot) == 63
  }

  for typed in ["61 ft 7 in", "739 in", "61.58 ft", "61.58"] {
    expect from_text(typed, :foot) == 739
  }

  expect ["71", "6 ft", "71 in"].map(typed => from_text(typed, :inch)) == [71, 72, 71]
  expect [".5", "5.", "1,200"].map(typed => from_text(typed, :foot)) == [6, 60, 14_400]
}

// A 24th of a foot is half an inch, and no float can tell the last two apart.
expect from_text("62.5 in", :foot) == 63 and from_text("5 ft 2.49 in", :foot) == 62
expect from_text("5.125", :foot) == 62 and from_text("5.124", :foot) == 61
expect from_text("0.04166666666666666666666667", :foot) == 1
expect from_text("0.04166666666666666666666666", :foot) == 0

test "what isn't a length isn't read" {
  typed = each(
    "",
    " ",
    ".",
    "abc",
    "-3",
    "5 ft -3 in",
    "ft",
    "in",
    "5 ft in",
    "3 in 5 ft",
    "5 3",
    "5 m",
    "1e3",
    "5,25",
    "1.2.3",
    "5.5 ft 3 in",
    "5 ft 3 ft",
    "9223372036854775807",
    "99999999999999999999 in",
  )
  expect from_text(typed, :foot) is none
}

test "thousandths go to the nearest inch, and a half goes up" (thousandths: u32, unit: Unit) {
  exact = Int(thousandths) * unit.inches
  inches = from_text("{thousandths / 1000}.{(thousandths % 1000).zero_pad(3)}", unit) else -1
  expect -500 < inches * 1000 - exact <= 500
}

expect [0, 7, 600, 739, 14_401].map(to_text)
  == ["0 ft", "7 in", "50 ft", "61 ft 7 in", "1,200 ft 1 in"]

test "each length that fits on the largest site can be typed as it's written" {
  bare = each(Unit.all)
  for inches in 0..=17_000 { expect from_text(to_text(inches), bare) == inches }
}
