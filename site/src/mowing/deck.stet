// The ground under a mower. A mower is taken to be a disc as wide as its deck, and it covers every
// patch that the disc overlaps at all. Where it stands is called a spot.
//
// Lengths here are in half inches, so that a deck's radius is the same number as its width in
// inches.
import ../grid/region { Patch, Run, patch_inches }
import ../grid/row { Row, Span }
import ../grid/sweep { paints }
import ../limits { Limits }

pub const width_limits = Limits { least: 12, most: 192 }
pub type Width = Int where width_limits.least <= it <= width_limits.most

const patch_side = 2 * patch_inches

pub fn patches_across(width: Width) -> Int { (width + patch_inches - 1) / patch_inches }

// How many patches the deck sticks out to the left of its spot and to the right. It's the same
// above and below.
pub fn overhang(width: Width) -> (Int, Int) {
  (patches_across(width) / 2, (patches_across(width) - 1) / 2)
}

// How far the disc's center is from the top left corner of its spot, both across and down. It's
// placed so that a mower fits a gap of exactly its own number of patches.
fn center(width: Width) -> Int {
  if patches_across(width) % 2 == 0 { 0 } else { patch_side / 2 }
}

// The distance, across or down, from the disc's center to the patch that's `offset` from its spot.
spec fn distance_to(width: Width, offset: Int) -> Int {
  max(0, max(offset * patch_side - center(width), center(width) - (offset + 1) * patch_side))
}

spec fn is_in_disc(width: Width, across: Int, down: Int) -> Bool {
  opaque

  claim if result { -width < across < width and -width < down < width }
  claim if across == 0 { result == (-width < down < width) }
  claim if down == 0 { result == (-width < across < width) }

  across * across + down * down < width * width
}

pub spec fn covers(width: Width, spot: Patch, patch: Patch) -> Bool {
  is_in_disc(width, distance_to(width, patch.x - spot.x), distance_to(width, patch.y - spot.y))
}

// Whether the brush paints just what the mower covers.
pub spec fn is_footprint(width: Width, brush: [Run]) -> Bool {
  (every stroke in brush { stroke.span.from < stroke.span.to }) and every spot: Patch {
    every patch: Patch {
      covers(width, spot, patch) == any stroke in brush { paints(stroke, spot, patch) }
    }
  }
}

pub fn footprint(width: Width) -> List<Run> {
  claim is_footprint(width, result)

  half = patches_across(width) / 2
  var strokes = List<Run>()
  for y in -half..=half {
    invariant every spot: Patch {
      every patch: Patch {
        (patch.y - spot.y < y and covers(width, spot, patch))
          == any stroke in strokes { paints(stroke, spot, patch) }
      }
    }

    strokes.extend(footprint_row(width, y).spans.map(span => Run { y, span }))
  }

  strokes
}

fn footprint_row(width: Width, y: Int) -> Row {
  claim every x: Int {
    result.has(x) == is_in_disc(width, distance_to(width, x), distance_to(width, y))
  }

  half = patches_across(width) / 2
  var row = Row()
  for next in -half..=half {
    if overlaps(width, next, y) { row.add(Span { from: next, to: next + 1 }) }
  }

  row
}

fn overlaps(width: Width, x: Int, y: Int) -> Bool {
  claim result == is_in_disc(width, distance_to(width, x), distance_to(width, y))

  middle = center(width)
  across = (middle.clamp(x * patch_side, (x + 1) * patch_side) - middle).abs()
  down = (middle.clamp(y * patch_side, (y + 1) * patch_side) - middle).abs()
  across * across + down * down < width * width
}

pub proof fn stays_within(width: Width, spot: Patch, columns: Size, rows: Size) {
  spec before = overhang(width).0
  spec after = overhang(width).1
  claim (before <= spot.x < columns - after and before <= spot.y < rows - after)
    == every patch: Patch {
      if covers(width, spot, patch) { 0 <= patch.x < columns and 0 <= patch.y < rows }
    }

  // A deck that's too near an edge covers the patch that's just beyond it.
  prove covers(width, spot, spot)
  prove if 0 <= spot.x < before { covers(width, spot, Patch { ..spot, x: -1 }) }
  prove if 0 <= spot.y < before { covers(width, spot, Patch { ..spot, y: -1 }) }
  prove if columns - after <= spot.x < columns { covers(width, spot, Patch { ..spot, x: columns }) }
  prove if rows - after <= spot.y < rows { covers(width, spot, Patch { ..spot, y: rows }) }
}

// Where the disc's center is, across or down, when its spot is in this column or row.
pub spec fn center_at(width: Width, line: Int) -> Int { line * patch_side + center(width) }

// Whether a position is in this column or row, or on its edge.
pub spec fn is_within(position: Int, line: Int) -> Bool {
  line * patch_side <= position <= (line + 1) * patch_side
}

pub proof fn covers_its_disc(width: Width, spot: Patch, patch: Patch, x: Int, y: Int) {
  require is_within(x, patch.x) and is_within(y, patch.y)

  spec across = x - center_at(width, spot.x)
  spec down = y - center_at(width, spot.y)
  claim if across * across + down * down < width * width { covers(width, spot, patch) }

  squares_grow(distance_to(width, patch.x - spot.x), across)
  squares_grow(distance_to(width, patch.y - spot.y), down)
}

// A deck that covers a patch also covers those between it and the spot.
pub proof fn has_no_hollow(width: Width, spot: Patch, patch: Patch, nearer: Patch) {
  require covers(width, spot, patch)
  require min(spot.x, patch.x) <= nearer.x <= max(spot.x, patch.x)
  require min(spot.y, patch.y) <= nearer.y <= max(spot.y, patch.y)
  claim covers(width, spot, nearer)
}

proof fn squares_grow(near: Int, far: Int) {
  require 0 <= near <= far or 0 <= near <= -far
  claim near * near <= far * far
}
