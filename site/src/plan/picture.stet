// A picture to trace, and where it lies. Its file is kept apart, since a plan is copied at each
// edit.
import ./places { whole }

// No photo comes near this, but the sums need some limit.
pub const longest_picture_feet = 1_000_000

pub type Pixels = Int where it >= 1
pub type Thousandths = Int where 1 <= it <= longest_picture_feet * 12_000
pub type Offset = Int where -longest_picture_feet * 12 <= it <= longest_picture_feet * 12

// It has one length, in thousandths of an inch, so it can't be stretched. Its top left corner is in
// inches from the site's, and may be off the site. `file` is a hash of the file's contents.
pub data Picture {
  file: Text,
  columns: Pixels,
  rows: Pixels,
  longer_side: Thousandths,
  left: Offset = 0,
  top: Offset = 0,
}

pub fn Picture.inches_a_pixel(self) -> F64 {
  F64(@longer_side) / 1000.0 / F64(max(@columns, @rows))
}

pub fn Picture.width(self) -> F64 { F64(@columns) * @inches_a_pixel() }

pub fn Picture.depth(self) -> F64 { F64(@rows) * @inches_a_pixel() }

// These two are to the nearest inch.
pub fn Picture.right(self) -> Int { @left + whole(@width().round()) }

pub fn Picture.bottom(self) -> Int { @top + whole(@depth().round()) }
