// Lets a test write a region as a picture, in which each # is a patch.
import ./region { Region, Run }
import ./row { Span }

pub fn region_of(picture: [Str], marks: Str = "#") -> Region {
  var region = Region(picture.size)
  for y, line in picture {
    for x, mark in line.bytes {
      if marks.has(mark) { region.add(Run { y, span: Span { from: x, to: x + 1 } }) }
    }
  }

  region
}
