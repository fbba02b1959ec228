// How the page writes its figures.
import ./labor/edges { tenths_per_foot }
import ./labor/labor { rounded }
import ./labor/work { patches_per_square_foot }
import ./plan/picture { Picture }

pub fn time(minutes: Int) -> Text {
  if minutes < 60 { return "{minutes} min" }
  "{(minutes / 60).with_commas()} h {(minutes % 60).zero_pad(2)} min"
}

pub fn time_change(minutes: Int) -> Text {
  sign = if minutes > 0 { "+" } else if minutes < 0 { "−" } else { "" }
  sign + time(minutes.abs())
}

pub fn area(patches: Int) -> Text {
  square_feet = rounded(patches, patches_per_square_foot)
  if square_feet == 0 and patches > 0 {
    "under 1 sq ft"
  } else {
    "{square_feet.with_commas()} sq ft"
  }
}

pub fn length(tenths: Int) -> Text { "{rounded(tenths, tenths_per_foot).with_commas()} ft" }

// To a tenth of a foot, with no unit.
pub fn feet(inches: Int) -> Text {
  tenths = rounded(inches.abs() * 10, 12)
  sign = if inches < 0 { "−" } else { "" }
  sign + (tenths / 10).with_commas() + if tenths % 10 == 0 { "" } else { ".{tenths % 10}" }
}

pub fn size(picture: Picture) -> Text {
  "{feet(picture.right() - picture.left)} by {feet(picture.bottom() - picture.top)} ft"
}

expect [0, 59, 60, 60_125].map(time) == ["0 min", "59 min", "1 h 00 min", "1,002 h 05 min"]
expect [-61, 0, 5].map(time_change) == ["−1 h 01 min", "0 min", "+5 min"]
expect [0, 7, 8, 16_000].map(area) == ["0 sq ft", "under 1 sq ft", "1 sq ft", "1,000 sq ft"]
expect [59, 60, 120_000].map(length) == ["0 ft", "1 ft", "1,000 ft"]
expect [120, 42, -6, 14_401].map(feet) == ["10", "3.5", "−0.5", "1,200.1"]
