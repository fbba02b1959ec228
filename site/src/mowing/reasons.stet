// Why a patch went to the mower that it did, or to none.
import ../grid/region { Patch, Run }
import ../grid/row { Span }
import ./deck { footprint }
import ./ground { Ground }
import ./mower { Mower }
import ./shares { Shares, outranks }

pub table Hindrance | phrase: Str {
  too_steep         | "too steep"
  too_tight         | "no room"
  cut_off           | "no way in"
}

// `owner` is a position in the list of mowers, or none for hand trimming. `passed_over` has each
// mower that would have had the patch first.
pub data Verdict { owner: Size?, passed_over: List<(Mower, Hindrance)> }

// Gives none if the patch isn't grass.
pub fn explain(ground: Ground, mowers: [Mower], shared: Shares, patch: Patch) -> Verdict? {
  if not ground.grass.has(patch) { return none }
  owner = shared.by_mower.find_where(share => share.has(patch))
  var passed_over = List<(Mower, Hindrance)>()
  for at, mower in mowers {
    if owner is some(chosen) and not outranks(mowers, at, chosen) { continue }
    passed_over.push((mower, hindrance(ground, mower, patch)))
  }

  Verdict { owner, passed_over }
}

// What keeps a mower from a patch that it can't cut.
fn hindrance(ground: Ground, mower: Mower, patch: Patch) -> Hindrance {
  if ground.is_too_steep(patch, mower.slope_limit) { return :too_steep }
  strokes = footprint(mower.width)
  for stroke in strokes {
    for x in stroke.span.from..stroke.span.to {
      if has_room(ground, mower, strokes, Patch { x: patch.x - x, y: patch.y - stroke.y }) {
        return :cut_off
      }
    }
  }

  :too_tight
}

pub fn can_unload(ground: Ground, mower: Mower) -> Bool {
  strokes = footprint(mower.width)
  ground.trailers.any(spot => has_room(ground, mower, strokes, spot))
}

// This asks about one spot, which is much quicker than finding all of a mower's room.
fn has_room(ground: Ground, mower: Mower, strokes: [Run], spot: Patch) -> Bool {
  strokes.all(stroke => {
    span = Span { from: spot.x + stroke.span.from, to: spot.x + stroke.span.to }
    is_clear(ground, mower, Run { y: spot.y + stroke.y, span })
  })
}

fn is_clear(ground: Ground, mower: Mower, run: Run) -> Bool {
  0 <= run.y < ground.rows
    and run.span.from >= 0
    and run.span.to <= ground.columns
    and not ground.obstacles.meets(run)
    and ground.banks.all(bank => bank.slope <= mower.slope_limit or not bank.region.meets(run))
}
