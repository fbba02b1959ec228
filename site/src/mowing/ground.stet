// The site as a mower sees it.
import ../grid/region { Patch, Region, Run }
import ../grid/row { Span }
import ../limits { Limits }

pub const slope_limits = Limits { least: 0, most: 60 }
pub type Degrees = Int where slope_limits.least <= it <= slope_limits.most

pub data Bank { slope: Degrees, region: Region }

// The slope of a wall, which is beyond any mower's limit.
pub const sheer = 90

// A way between two things. Its width is rounded down, `slope` is that of its gentler side, and
// `line` has the patches that lie across it.
pub data Gap { inches: Int, slope: Int, line: List<Run> }

pub data Ground {
  columns: Size,
  rows: Size,
  grass: Region,
  obstacles: Region,
  banks: List<Bank> = [],      // They may overlap, and the rest of the ground is level.
  trailers: List<Patch> = [],  // The spots where mowers are unloaded.
  gaps: List<Gap> = [],
}

pub fn Ground.is_on_site(self, patch: Patch) -> Bool {
  0 <= patch.x < @columns and 0 <= patch.y < @rows
}

pub fn Ground.is_too_steep(self, patch: Patch, slope_limit: Degrees) -> Bool {
  @banks.any(bank => bank.slope > slope_limit and bank.region.has(patch))
}

pub fn Ground.is_passable(self, patch: Patch, slope_limit: Degrees) -> Bool {
  @is_on_site(patch) and not @obstacles.has(patch) and not @is_too_steep(patch, slope_limit)
}

pub fn Ground.whole(self) -> Region {
  Region.rectangle(@rows, Span { from: 0, to: @columns }, Span { from: 0, to: @rows })
}

// The parts of the site that a mower with this limit has to stay off.
pub fn Ground.barriers(self, slope_limit: Degrees) -> Region {
  claim result.rows.size == @rows
  claim every patch: Patch {
    result.has(patch) == (@is_on_site(patch) and not @is_passable(patch, slope_limit))
  }

  var passable = @whole().without(@obstacles)
  for at, bank in @banks {
    invariant every patch: Patch {
      is_steep = @banks[..at].any(done => done.slope > slope_limit and done.region.has(patch))
      passable.has(patch) == (@is_on_site(patch) and not @obstacles.has(patch) and not is_steep)
    }

    if bank.slope > slope_limit { passable = passable.without(bank.region) }
  }

  @whole().without(passable)
}
